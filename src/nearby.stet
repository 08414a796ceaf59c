// The search for the nearest frames that suit, which reads the store's index. ring.stet says how it
// compares with the other.
import ./archive { Archive }
import ./kind { FrameCount }
import ./ring { Candidate, Frontier, Ring, Side, merge }
import ./search { Search, Window, all_time, is_ruled_out, rank }

// The ids of the nearest frames that may be chosen, nearest first.
pub fn nearest(archive: Archive, search: Search, most: FrameCount) -> List<Text> {
  claim result.size <= most and search.are_in_order(archive, result)
  claim every id: Text {
    if search.may_choose(archive, id) { search.has_weighed(archive, result, most, id) }
  }

  var chosen = List<Text>(), frontier = Frontier { count: most }
  while chosen.size < most {
    invariant 0s <= frontier.near and chosen.size <= most and search.are_in_order(archive, chosen)
    invariant every id in chosen { frontier.has_passed(archive, search, id) }
    invariant every id: Text {
      if search.may_choose(archive, id) and frontier.has_passed(archive, search, id) {
        search.has_weighed(archive, chosen, most, id)
      }
    }

    ring = ring_in_index(archive, search, frontier)
    candidates = candidates_in_index(archive, search, ring)
    for at, candidate in candidates {
      invariant chosen.size <= most and search.are_in_order(archive, chosen)
      invariant every id in chosen {
        ring.encloses(archive, search, id)
          and every i in at..candidates.size { search.rank_of(archive, id) <= candidates[i].rank }
      }

      invariant every id: Text {
        if search.may_choose(archive, id) and frontier.has_passed(archive, search, id) {
          chosen.has(id)
        }
      }

      invariant every i in 0..at {
        if search.may_choose(archive, candidates[i].id) { chosen.has(candidates[i].id) }
      }

      if chosen.size == most { break }
      if not is_ruled_out(archive, search.exclude, candidate.id) {
        chosen.push_unique(candidate.id)
      }
    }

    frontier = frontier.beyond(ring) else break
  }

  chosen
}

// A ring with `count` frames on one side, and about as many or fewer on the other. If neither side
// has so many, it has all that are left.
fn ring_in_index(archive: Archive, search: Search, frontier: Frontier) -> Ring {
  claim result.near == frontier.near and result.near <= result.far

  Frontier { near, count } = frontier
  Window { timeline, first, last } = search.window()
  middle = search.target.start
  var far = all_time
  earlier = archive.walk(timeline, first, middle - near).reversed()
  if archive.nth_start(earlier, count) is some(start) { far = middle - start }
  later = archive.walk(timeline, middle + near, min(last, middle + far))
  if archive.nth_start(later, count) is some(start) { far = start - middle }
  Ring { near, far: max(near, far) }
}

// The frames in the ring that the search admits, in order of rank. Unlike a shelf's, they include
// those that are withdrawn or excluded, so that only the ones that are reached are looked up.
fn candidates_in_index(archive: Archive, search: Search, ring: Ring) -> List<Candidate> {
  proved require 0s <= ring.near
  claim every each in result {
    ring.finds(archive, search, each.id) and each.rank == search.rank_of(archive, each.id)
  }

  claim every id: Text {
    if ring.finds(archive, search, id) {
      any each in result { each.id == id }
    }
  }

  claim every j in 0..result.size {
    every i in 0..j { result[i].rank <= result[j].rank }
  }

  (earlier, later) = ring.sides(search)
  merge(sift_index(archive, search, earlier), sift_index(archive, search, later))
}

// The search admits the frame with this id, and it's on that side.
spec fn is_on_side(archive: Archive, search: Search, side: Side, id: Text) -> Bool {
  archive.frames.row(id) is some(frame) and search.admits(frame) and side.has(search.target, frame)
}

fn sift_index(archive: Archive, search: Search, side: Side) -> List<Candidate> {
  claim every each in result {
    is_on_side(archive, search, side, each.id) and each.rank == search.rank_of(archive, each.id)
  }

  claim every id: Text {
    if is_on_side(archive, search, side, id) {
      any each in result { each.id == id }
    }
  }

  (timeline, target) = (search.window().timeline, search.target)
  var found = List<Candidate>()
  for row in archive.walk(timeline, target.start + side.from, target.start + side.to) {
    invariant every id: Text {
      if is_on_side(archive, search, side, id) {
        _rest.rows_left().has(id) or any each in found { each.id == id }
      }
    }

    if row.read(frame => search.admits(frame) and side.has(target, frame)) {
      found.push(Candidate { id: row.key(), rank: row.read(frame => rank(target, frame)) })
    }
  }

  found
}
