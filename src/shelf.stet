// Copies of the frames that searches have come near. Rating a frame can mean a look at all that are
// near it, and that's far quicker in a list than in the store's index.
import ./archive { Archive, Timeline }
import ./frame { Frame }
import ./readiness { is_ready }
import ./ring { Candidate, Frontier, Ring, Side, growth, merge }
import ./search { Search, Window, all_time, is_ruled_out, rank }
import ./steering { Steering }
import ./suitability { is_usable }

// `is_unready` stays false until that's been found out.
data Shelved { id: Text, frame: Frame, is_unready: Bool = false }

spec fn Shelved.is_true_of(self, archive: Archive, steering: Steering) -> Bool {
  archive.frames.row(@id) == @frame
    and is_usable(archive, steering.exclude, @id)
    and if @is_unready { not is_ready(archive, steering, @id) }
}

// The frames of one timeline that started no earlier than `first` and no later than `last`. It
// leaves out those that are withdrawn or excluded.
data Shelf { first: Moment, last: Moment, frames: List<Shelved> }

// Each comes once, in order of their starts.
spec fn are_in_order(frames: [Shelved]) -> Bool {
  every j in 0..frames.size {
    every i in 0..j {
      frames[i].frame.start <= frames[j].frame.start and frames[i].id != frames[j].id
    }
  }
}

spec fn belongs(archive: Archive, steering: Steering, window: Window, id: Text) -> Bool {
  window.has_id(archive, id) and is_usable(archive, steering.exclude, id)
}

spec fn Shelf.is_true_of(self, archive: Archive, steering: Steering, timeline: Timeline) -> Bool {
  are_in_order(@frames)
    and (every each in @frames { each.is_true_of(archive, steering) })
    and every id: Text {
      if belongs(archive, steering, Window { timeline, first: @first, last: @last }, id) {
        any each in @frames { each.id == id }
      }
    }
}

// The prover doesn't know that a walk gives each frame once, in order. So this sees to that itself.
fn Shelf.of(archive: Archive, steering: Steering, window: Window) -> Shelf {
  claim result.first == window.first and result.last == window.last
  claim result.is_true_of(archive, steering, window.timeline)

  var frames = List<Shelved>(), seen = Set<Text>()
  for row in archive.walk(window.timeline, window.first, window.last) {
    invariant every each in frames { each.is_true_of(archive, steering) and seen.has(each.id) }
    invariant every id in seen {
      any each in frames { each.id == id }
    }

    invariant every j in 0..frames.size {
      every i in 0..j { frames[i].id != frames[j].id }
    }

    invariant every id: Text {
      if belongs(archive, steering, window, id) { _rest.rows_left().has(id) or seen.has(id) }
    }

    id = row.key()
    if is_ruled_out(archive, steering.exclude, id) or seen.has(id) { continue }
    seen.add(id)
    frames.push(Shelved { id, frame: row.value() })
  }

  frames.sort_by_int(each => each.frame.start.micros())
  Shelf { first: window.first, last: window.last, frames }
}

// The frames on that side that the search admits.
fn Shelf.sift(self, search: Search, side: Side, skips_unready: Bool) -> List<Candidate> {
  proved require are_in_order(@frames)
  claim every found in result {
    any each in @frames {
      each.id == found.id
        and found.rank == rank(search.target, each.frame)
        and search.admits(each.frame)
        and side.has(search.target, each.frame)
    }
  }

  claim every each in @frames {
    if search.admits(each.frame) and side.has(search.target, each.frame) {
      (skips_unready and each.is_unready) or any found in result { found.id == each.id }
    }
  }

  claim every j in 0..result.size {
    every i in 0..j { result[i].id != result[j].id }
  }

  (frames, target) = (@frames[..], search.target)
  low = frames.partition_point(each => each.frame.start - target.start < side.from)
  high = frames.partition_point(each => each.frame.start - target.start <= side.to)
  var found = List<Candidate>()
  for at in low..high {
    invariant every one in found {
      any i in low..at { frames[i].id == one.id }
    }

    each = frames[at]
    if not (skips_unready and each.is_unready) and search.admits(each.frame) {
      found.push(Candidate { id: each.id, rank: rank(target, each.frame) })
    }
  }

  found
}

// How far back from `at` it takes to reach `count` frames, or else the shelf's beginning.
fn Shelf.back_from(self, at: Moment, count: Int) -> Moment {
  @frames.get(@frames.partition_point(each => each.frame.start <= at) - count)?.frame.start
    else @first
}

// The same, going forward.
fn Shelf.on_from(self, at: Moment, count: Int) -> Moment {
  @frames.get(@frames.partition_point(each => each.frame.start < at) + count - 1)?.frame.start
    else @last
}

// One timeline's shelves, in order of time. No search has come near the stretches between them.
data Rack { shelves: List<Shelf> = [] }

spec fn Rack.is_true_of(self, archive: Archive, steering: Steering, timeline: Timeline) -> Bool {
  every shelf in @shelves { shelf.is_true_of(archive, steering, timeline) }
}

fn Rack.place_of(self, at: Moment) -> Size { @shelves.partition_point(shelf => shelf.last < at) }

fn Rack.shelf_at(self, at: Moment) -> read Shelf? {
  shelf = try @shelves.get(@place_of(at))
  if shelf.first <= at <= shelf.last { shelf } else { none }
}

// Unless it has a shelf for this moment, adds one with up to `count` frames on each side. Returns
// how many frames it added.
fn Rack.stock(
  edit self,
  archive: Archive,
  steering: Steering,
  timeline: Timeline,
  at: Moment,
  count: Int,
) -> Size {
  proved require @is_true_of(archive, steering, timeline)
  claim @is_true_of(archive, steering, timeline)

  if @shelf_at(at) is not none { return 0 }

  place = @place_of(at)
  var first = at - all_time, last = at + all_time
  if @shelves.get(place - 1) is some(earlier) { first = earlier.last + 1us }
  if @shelves.get(place) is some(later) { last = later.first - 1us }
  first = archive.nth_start(archive.walk(timeline, first, at).reversed(), count) else first
  last = archive.nth_start(archive.walk(timeline, at, last), count) else last
  @shelves.insert(place, Shelf.of(archive, steering, Window { timeline, first, last }))
  @shelves[place].frames.size
}

// Where the next ring's earlier and later sides begin, or else the ends of the search's window.
fn edges_of(search: Search, frontier: Frontier) -> (Moment, Moment) {
  Window { first, last, .. } = search.window()
  middle = search.target.start
  (max(first, middle - frontier.near), min(middle + frontier.near, last))
}

// Sees that there's a shelf at each edge of the next ring. Returns how many frames it added.
fn Rack.stock_for(
  edit self,
  archive: Archive,
  steering: Steering,
  search: Search,
  frontier: Frontier,
) -> Int {
  proved require @is_true_of(archive, steering, search.window().timeline)
  claim @is_true_of(archive, steering, search.window().timeline)

  // A new shelf is as wide as the ring after this one, so that one copy serves more than one ring.
  count = growth * frontier.count
  timeline = search.window().timeline
  (before, after) = edges_of(search, frontier)
  added = @stock(archive, steering, timeline, before, count)
  added + @stock(archive, steering, timeline, after, count)
}

fn Rack.pair_for(self, search: Search, frontier: Frontier) -> Pair {
  from self
  claim result.has_edges(search, frontier)

  (before, after) = edges_of(search, frontier)
  Pair {
    earlier: @shelf_at(before) else panic("it was just stocked"),
    later: @shelf_at(after) else panic("it was just stocked"),
  }
}

// The shelves that a ring's two sides are on, which may be the same one.
data Pair { earlier: read Shelf, later: read Shelf }

spec fn Pair.is_true_of(self, archive: Archive, steering: Steering, search: Search) -> Bool {
  timeline = search.window().timeline
  @earlier.is_true_of(archive, steering, timeline)
    and @later.is_true_of(archive, steering, timeline)
}

spec fn Pair.has_edges(self, search: Search, frontier: Frontier) -> Bool {
  (before, after) = edges_of(search, frontier)
  @earlier.first <= before <= @earlier.last and @later.first <= after <= @later.last
}

// Each frame in the ring that the search admits started within its side's shelf.
spec fn Pair.spans(self, search: Search, ring: Ring) -> Bool {
  every frame: Frame {
    if search.admits(frame) and ring.has(search.target, frame) {
      if frame.start <= search.target.start {
        @earlier.first <= frame.start <= @earlier.last
      } else {
        @later.first <= frame.start <= @later.last
      }
    }
  }
}

// A ring with up to about `count` frames on each side. It ends where either shelf does, unless
// that's as far as the search goes.
fn Pair.ring_at(self, search: Search, frontier: Frontier) -> Ring {
  proved require 0s <= frontier.near <= all_time and @has_edges(search, frontier)
  claim result.near == frontier.near and result.near <= result.far <= all_time
  claim @spans(search, result)

  Frontier { near, count } = frontier
  Window { first, last, .. } = search.window()
  middle = search.target.start
  back = max(@earlier.first, @earlier.back_from(middle - near, count))
  on = min(@later.on_from(middle + near, count), @later.last)
  var far = all_time
  if first < back { far = middle - back }
  if on < last { far = min(far, on - middle) }
  Ring { near, far: max(near, far) }
}

// These are the frames in the ring that may be chosen, once each, in order of rank. With
// `skips_unready`, some that aren't ready may be missing.
spec fn are_candidates(
  archive: Archive,
  steering: Steering,
  search: Search,
  ring: Ring,
  skips_unready: Bool,
  found: [Candidate],
) -> Bool {
  (every each in found {
    search.may_choose(archive, each.id)
      and ring.finds(archive, search, each.id)
      and each.rank == search.rank_of(archive, each.id)
  })
    and (every id: Text {
      if search.may_choose(archive, id) and ring.finds(archive, search, id) {
        (skips_unready and not is_ready(archive, steering, id))
          or any each in found { each.id == id }
      }
    })
    and every j in 0..found.size {
      every i in 0..j {
        found[i].rank <= found[j].rank and found[i].id != found[j].id
      }
    }
}

fn Pair.candidates(
  self,
  archive: Archive,
  steering: Steering,
  search: Search,
  ring: Ring,
  skips_unready: Bool,
) -> List<Candidate> {
  proved require @is_true_of(archive, steering, search) and search.exclude == steering.exclude
  proved require 0s <= ring.near and @spans(search, ring)
  claim are_candidates(archive, steering, search, ring, skips_unready, result)

  (before, after) = ring.sides(search)
  merge(@earlier.sift(search, before, skips_unready), @later.sift(search, after, skips_unready))
}

// Once they hold this many frames, the shelves are emptied, and filled again as they're needed.
const max_shelved = 500_000

// The racks by instrument, kind and filter.
pub type Shelves { racks: Map<(Text, Text, Text), Rack> = Map(), frame_count: Int = 0 }

fn key_of(timeline: Timeline) -> (Text, Text, Text) {
  (timeline.instrument, timeline.kind, timeline.filter)
}

pub spec fn Shelves.is_true_of(self, archive: Archive, steering: Steering) -> Bool {
  every key, rack in @racks {
    rack.is_true_of(archive, steering, Timeline { instrument: key.0, kind: key.1, filter: key.2 })
  }
}

pub fn Shelves.new() -> Shelves {
  claim every archive: Archive {
    every steering: Steering { result.is_true_of(archive, steering) }
  }

  Shelves {}
}

// The next ring of a search, and the frames in it that may be chosen, in order of rank. If asked,
// it skips those that are known not to be ready.
pub fn Shelves.next_ring(
  edit self,
  archive: Archive,
  steering: Steering,
  search: Search,
  frontier: Frontier,
  skips_unready: Bool,
) -> (Ring, List<Candidate>) {
  proved require @is_true_of(archive, steering) and search.exclude == steering.exclude
  proved require 0s <= frontier.near <= all_time
  claim @is_true_of(archive, steering)
    and result.0.near == frontier.near
    and frontier.near <= result.0.far <= all_time
  claim are_candidates(archive, steering, search, result.0, skips_unready, result.1)

  @empty_if_full()
  edit rack = @racks.get_or_insert(key_of(search.window().timeline), Rack {})
  @frame_count += rack.stock_for(archive, steering, search, frontier)
  pair = rack.pair_for(search, frontier)
  ring = pair.ring_at(search, frontier)
  (ring, pair.candidates(archive, steering, search, ring, skips_unready))
}

fn Shelves.empty_if_full(edit self) {
  if @frame_count >= max_shelved { self = Shelves.new() }
}

// Lets later searches of this timeline skip the frame.
pub fn Shelves.mark_unready(
  edit self,
  archive: Archive,
  steering: Steering,
  timeline: Timeline,
  id: Str,
) {
  proved require @is_true_of(archive, steering) and not is_ready(archive, steering, id)
  claim @is_true_of(archive, steering)

  start = archive.frame(id).start
  edit rack = @racks.get(key_of(timeline)) else return
  edit shelf = rack.shelves.get(rack.place_of(start)) else return
  from = shelf.frames.partition_point(each => each.frame.start < start)
  at = shelf.frames[from..].find_where(each => each.id == id) else return
  shelf.frames[from + at].is_unready = true
}
