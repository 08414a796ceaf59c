// What a search for references is after, and how it ranks what it finds. ring.stet has how it
// moves.
import ./archive { Archive, Timeline, any_filter }
import ./frame { Frame }
import ./kind { Matching }
import ./matcher { Period, accepts }
import ./suitability { is_alike, is_usable }

// Longer than the time between any two Moments. `forever` is only 31 years.
pub const all_time = 1us * (1 << 60)

// A search for the references of one kind that could calibrate `target`.
pub data Search {
  target: read Frame,
  kind: Str,
  matching: Matching,
  period: Period,
  exclude: read Set<Text>,
}

// Whether the frame would suit, if it hasn't been withdrawn or excluded.
pub inline fn Search.admits(self, frame: Frame) -> Bool {
  claim result
    == (is_alike(@matching, @target, frame)
      and frame.instrument == @target.instrument
      and frame.kind == @kind
      and @period.holds(@target)
      and @period.holds(frame))

  // A long search is mostly of frames that fail the first test.
  accepts(@matching, @target, frame)
    and frame.instrument == @target.instrument
    and frame.kind == @kind
    and @period.holds(@target)
    and @period.holds(frame)
}

// The frames that started no earlier than `first`, and no later than `last`.
pub data Window { timeline: Timeline, first: Moment, last: Moment }

pub spec fn Window.has_id(self, archive: Archive, id: Text) -> Bool {
  archive.frames.row(id) is some(frame) and @has(frame)
}

spec fn Window.has(self, frame: Frame) -> Bool {
  @timeline.has(frame) and @first <= frame.start <= @last
}

// Leaves out the frames that the index can tell won't suit, so that they cost nothing.
pub fn Search.window(self) -> Window {
  claim every frame: Frame {
    if @admits(frame) { result.has(frame) }
  }

  reach = @matching.time_apart() else all_time
  var first = @target.start - reach, last = @target.start + reach
  if @period.last_change is some(at) { first = max(first, at) }
  if @period.next_change is some(at) { last = min(last, at) }
  filter: Str = if @matching.same_filter { @target.filter } else { any_filter }
  Window { timeline: Timeline { instrument: @target.instrument, kind: @kind, filter }, first, last }
}

// A nearer frame has a lower rank, and so has the earlier of two that are as near.
pub fn rank(target: Frame, frame: Frame) -> Int {
  gap = frame.start.micros() - target.start.micros()
  if gap > 0 { 2 * gap + 1 } else { -2 * gap }
}

// The rank of the frame with this id.
pub spec fn Search.rank_of(self, archive: Archive, id: Text) -> Int {
  if archive.frames.row(id) is some(frame) { rank(@target, frame) } else { 0 }
}

pub inline fn is_ruled_out(archive: Archive, exclude: Set<Text>, id: Str) -> Bool {
  claim result == not is_usable(archive, exclude, id)

  archive.withdrawals.has(id) or exclude.has(id)
}

// The search admits the frame with this id, and it hasn't been withdrawn or excluded.
pub spec fn Search.may_choose(self, archive: Archive, id: Text) -> Bool {
  archive.frames.row(id) is some(frame) and @admits(frame) and is_usable(archive, @exclude, id)
}

// Each of these may be chosen and comes once, in order of rank.
pub spec fn Search.are_in_order(self, archive: Archive, ids: [Text]) -> Bool {
  (every id in ids { @may_choose(archive, id) }) and every i in 0..ids.size {
    every j in 0..i {
      ids[j] != ids[i] and @rank_of(archive, ids[j]) <= @rank_of(archive, ids[i])
    }
  }
}

// The frame is among those that were chosen, unless they're full and none has a higher rank.
pub spec fn Search.has_weighed(
  self,
  archive: Archive,
  chosen: [Text],
  most: Int,
  id: Text,
) -> Bool {
  chosen.has(id)
    or (chosen.size == most
      and every each in chosen { @rank_of(archive, each) <= @rank_of(archive, id) })
}
