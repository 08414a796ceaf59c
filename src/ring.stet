// A search moves outward from its target a ring at a time, so that it can stop once it has enough.
// It sizes a ring, sifts the ring's two sides, merges what they hold, and goes through that.
//
// There are two such searches, which differ in where they read frames and in when they have enough:
// - nearby.stet takes the first frames that suit. It runs once for each need of a set, so it reads
//   the store's index, and keeps nothing.
// - survey.stet takes the first that are ready, and finds that out by more searches. Those cover
//   the same frames again and again, so it reads copies of them, which shelf.stet keeps.
import ./archive { Archive }
import ./frame { Frame }
import ./search { Search, Window, all_time }
import ./suitability { distance }

// The frames that started at least `near` from the target, and at most `far`.
pub data Ring { near: Duration, far: Duration }

pub spec fn Ring.has(self, target: Frame, frame: Frame) -> Bool {
  @near.micros() <= distance(target, frame) <= @far.micros()
}

// The search admits the frame with this id, and it's in the ring.
pub spec fn Ring.finds(self, archive: Archive, search: Search, id: Text) -> Bool {
  archive.frames.row(id) is some(frame) and search.admits(frame) and @has(search.target, frame)
}

// The frame with this id is in this ring or an earlier one.
pub spec fn Ring.encloses(self, archive: Archive, search: Search, id: Text) -> Bool {
  archive.frames.row(id) is some(frame) and distance(search.target, frame) <= @far.micros()
}

// Each ring has this many times the frames of the last, so that even a long search takes few rings.
pub const growth = 4

// How far a search has got. Its next ring begins at `near`, and should have about `count` frames on
// each side. That number only decides how fast the search is.
pub data Frontier { near: Duration = 0s, count: Int }

// The frame with this id was in one of the rings so far.
pub spec fn Frontier.has_passed(self, archive: Archive, search: Search, id: Text) -> Bool {
  archive.frames.row(id) is some(frame) and distance(search.target, frame) < @near.micros()
}

// Returns none if that was the last ring.
pub fn Frontier.beyond(self, ring: Ring) -> Frontier? {
  if ring.far == all_time { return none }
  Frontier { near: ring.far + 1us, count: growth * @count }
}

// The frames that started `from` to `to` after the target. Both are negative if that's before it.
pub data Side { from: Duration, to: Duration }

pub inline fn Side.has(self, target: Frame, frame: Frame) -> Bool {
  @from <= frame.start - target.start <= @to
}

// The earlier side and the later, within the search's window. A frame that started with the target
// is on the earlier one.
pub fn Ring.sides(self, search: Search) -> (Side, Side) {
  Window { first, last, .. } = search.window()
  middle = search.target.start
  earlier = Side { from: max(first - middle, -@far), to: -@near }
  later = Side { from: max(@near, 1us), to: min(@far, last - middle) }
  (earlier, later)
}

pub data Candidate { id: Text, rank: Int }

// Puts the two sides' candidates in order of rank. The prover knows which frames a range of the
// index has, but not the order that a walk gives them in, so this sorts them.
pub inline fn merge(take earlier: List<Candidate>, take later: List<Candidate>) -> List<Candidate> {
  var found = earlier
  found.reverse()
  found.append(later)
  found.sort_by_int(each => each.rank)
  found
}
