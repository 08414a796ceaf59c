// Looks through the frames around a target a ring at a time, so that a search can stop once it has
// enough. The prover knows which frames a range of the index has, but not the order that a walk
// gives them in, so each ring is sorted.
import ./archive { Archive, Timeline, Walk, any_filter }
import ./frame { Frame }
import ./kind { FrameCount, Matching }
import ./matcher { Period, accepts }
import ./suitability { distance, is_alike }

// Longer than the time between any two Moments. `forever` is only 31 years.
pub const all_time = 1us * (1 << 60)

// A search for the references of one kind that could calibrate `target`.
pub data Search {
  target: read Frame,
  kind: Str,
  matching: Matching,
  period: Period,
  exclude: read Set<Text>,
}

// Whether the frame would suit, if it hasn't been withdrawn or excluded.
pub inline fn Search.admits(self, frame: Frame) -> Bool {
  claim result
    == (is_alike(@matching, @target, frame)
      and frame.instrument == @target.instrument
      and frame.kind == @kind
      and @period.holds(@target)
      and @period.holds(frame))

  // A long search is mostly of frames that fail the first test.
  accepts(@matching, @target, frame)
    and frame.instrument == @target.instrument
    and frame.kind == @kind
    and @period.holds(@target)
    and @period.holds(frame)
}

// The frames that started no earlier than `first`, and no later than `last`.
pub data Window { timeline: Timeline, first: Moment, last: Moment }

pub spec fn Window.has_id(self, archive: Archive, id: Text) -> Bool {
  archive.frames.row(id) is some(frame) and @has(frame)
}

spec fn Window.has(self, frame: Frame) -> Bool {
  @timeline.has(frame) and @first <= frame.start <= @last
}

// Leaves out the frames that the index can tell won't suit, so that they cost nothing.
pub fn Search.window(self) -> Window {
  claim every frame: Frame {
    if @admits(frame) { result.has(frame) }
  }

  reach = @matching.time_apart() else all_time
  var first = @target.start - reach, last = @target.start + reach
  if @period.last_change is some(at) { first = max(first, at) }
  if @period.next_change is some(at) { last = min(last, at) }
  filter: Str = if @matching.same_filter { @target.filter } else { any_filter }
  Window { timeline: Timeline { instrument: @target.instrument, kind: @kind, filter }, first, last }
}

// The frames that started at least `near` from the target, and at most `far`.
pub data Ring { near: Duration, far: Duration }

fn Ring.has(self, target: Frame, frame: Frame) -> Bool {
  claim result == (@near.micros() <= distance(target, frame) <= @far.micros())

  @near <= (frame.start - target.start).abs() <= @far
}

// A ring with `count` frames on one side, and about as many or fewer on the other. If neither side
// has so many, it has all that are left. Its width only decides how fast the search is.
fn Search.ring_from(self, archive: Archive, near: Duration, count: Int) -> Ring {
  claim result.near == near and near <= result.far

  Window { timeline, first, last } = @window()
  middle = @target.start
  var far = all_time
  earlier = archive.walk(timeline, first, middle - near).reversed()
  if nth_start(archive, earlier, count) is some(start) { far = middle - start }
  later = archive.walk(timeline, middle + near, min(last, middle + far))
  if nth_start(archive, later, count) is some(start) { far = start - middle }
  Ring { near, far: max(near, far) }
}

pub fn nth_start(archive: Archive, take walk: Walk, n: Int) -> Moment? {
  require not walk.has_started

  if (copy walk).count() < n { return none }
  ids = walk.limit(n).keys()
  archive.frame(try ids.last()).start
}

// A nearer frame has a lower rank, and so has the earlier of two that are as near.
pub fn rank(target: Frame, frame: Frame) -> Int {
  gap = frame.start.micros() - target.start.micros()
  if gap > 0 { 2 * gap + 1 } else { -2 * gap }
}

// The rank of the frame with this id.
pub spec fn Search.rank_of(self, archive: Archive, id: Text) -> Int {
  if archive.frames.row(id) is some(frame) { rank(@target, frame) } else { 0 }
}

// The search admits the frame with this id, and it's in the ring.
pub spec fn Search.finds(self, archive: Archive, ring: Ring, id: Text) -> Bool {
  archive.frames.row(id) is some(frame) and @admits(frame) and ring.has(@target, frame)
}

pub data Candidate { id: Text, rank: Int }

// The frames in the ring that the search admits, in order of rank.
fn Search.candidates(self, archive: Archive, ring: Ring) -> List<Candidate> {
  claim every each in result {
    @finds(archive, ring, each.id) and each.rank == @rank_of(archive, each.id)
  }

  claim every id: Text {
    if @finds(archive, ring, id) {
      any each in result { each.id == id }
    }
  }

  claim every j in 0..result.size {
    every i in 0..j { result[i].rank <= result[j].rank }
  }

  Window { timeline, first, last } = @window()
  (middle, near, far) = (@target.start, ring.near, ring.far)
  earlier = Window { timeline, first: max(first, middle - far), last: middle - near }
  later = Window { timeline, first: middle + max(near, 1us), last: min(last, middle + far) }
  var found = @sift(archive, earlier, ring)
  found.reverse()
  found.append(@sift(archive, later, ring))
  found.sort_by_int(each => each.rank)
  found
}

fn Search.sift(self, archive: Archive, window: Window, ring: Ring) -> List<Candidate> {
  claim every each in result {
    @finds(archive, ring, each.id) and each.rank == @rank_of(archive, each.id)
  }

  claim every id: Text {
    if @finds(archive, ring, id) and window.has_id(archive, id) {
      any each in result { each.id == id }
    }
  }

  var found = List<Candidate>()
  for row in archive.walk(window.timeline, window.first, window.last) {
    invariant every id: Text {
      if @finds(archive, ring, id) and window.has_id(archive, id) {
        _rest.rows_left().has(id) or any each in found { each.id == id }
      }
    }

    if row.read(frame => @admits(frame) and ring.has(@target, frame)) {
      found.push(Candidate { id: row.key(), rank: row.read(frame => rank(@target, frame)) })
    }
  }

  found
}

// The search admits the frame with this id, and it hasn't been withdrawn or excluded.
pub spec fn Search.may_choose(self, archive: Archive, id: Text) -> Bool {
  archive.frames.row(id) is some(frame)
    and @admits(frame)
    and archive.withdrawals.row(id) is none
    and not @exclude.has(id)
}

// Each of these may be chosen and comes once, in order of rank.
pub spec fn Search.are_in_order(self, archive: Archive, ids: [Text]) -> Bool {
  (every id in ids { @may_choose(archive, id) }) and every i in 0..ids.size {
    every j in 0..i {
      ids[j] != ids[i] and @rank_of(archive, ids[j]) <= @rank_of(archive, ids[i])
    }
  }
}

// The frame is among those that were chosen, unless they're full and none has a higher rank.
pub spec fn Search.has_weighed(
  self,
  archive: Archive,
  chosen: [Text],
  most: Int,
  id: Text,
) -> Bool {
  chosen.has(id)
    or (chosen.size == most
      and every each in chosen { @rank_of(archive, each) <= @rank_of(archive, id) })
}

// The ids of the nearest frames that may be chosen, nearest first.
pub fn Search.nearest(self, archive: Archive, most: FrameCount) -> List<Text> {
  claim result.size <= most and @are_in_order(archive, result)
  claim every id: Text {
    if @may_choose(archive, id) { @has_weighed(archive, result, most, id) }
  }

  var chosen = List<Text>(), near = 0s, count: Int = most
  while chosen.size < most {
    invariant chosen.size <= most and @are_in_order(archive, chosen)
    invariant every id in chosen { @rank_of(archive, id) < 2 * near.micros() }
    invariant every id: Text {
      if @may_choose(archive, id) and @rank_of(archive, id) < 2 * near.micros() {
        @has_weighed(archive, chosen, most, id)
      }
    }

    ring = @ring_from(archive, near, count)
    candidates = @candidates(archive, ring)
    for at, candidate in candidates {
      invariant chosen.size <= most and @are_in_order(archive, chosen)
      invariant every id in chosen {
        @rank_of(archive, id) <= 2 * ring.far.micros() + 1
          and every i in at..candidates.size { @rank_of(archive, id) <= candidates[i].rank }
      }

      invariant every id: Text {
        if @may_choose(archive, id) and @rank_of(archive, id) < 2 * near.micros() { chosen.has(id) }
      }

      invariant every i in 0..at {
        if @may_choose(archive, candidates[i].id) { chosen.has(candidates[i].id) }
      }

      if chosen.size == most { break }
      if not (archive.withdrawals.has(candidate.id) or @exclude.has(candidate.id)) {
        chosen.push_unique(candidate.id)
      }
    }

    if ring.far == all_time { break }
    near = ring.far + 1us
    count *= 4
  }

  chosen
}
