// Works out which frames are ready. A search rates the frames that suit, nearest first, and stops
// once enough are ready. So if the nearest set is complete, no frame outside it is rated. ring.stet
// says how this search compares with the other.
import ./archive { Archive }
import ./frame { Frame }
import ./kind { FrameCount, Kind }
import ./logbook { Logbook }
import ./matcher { Need, PassedOver }
import ./readiness { are_lacks, has_enough_ready, is_ready, ready_means_enough_are, would_fill }
import ./ring { Frontier }
import ./search { Search, all_time, rank }
import ./shelf { Shelves }
import ./steering { Steering }
import ./suitability {
  has_no_repeats, is_nearer, is_nearest_first, is_period, leaves_out_none_better, suits,
  tells_what_it_passed,
}

// How many frames a ring may have on each side. A ring in the index has no such limit, but here
// each frame is copied to a shelf, whether or not the search gets as far as rating it.
const widest_ring = 1_024

// Once it has this many ratings, a survey forgets them before it fills the next need.
const max_ratings = 200_000

// `ratings` has what each frame that's been rated lacks, by its id. Like a Logbook, a Survey is
// only true of what it was filled from, so it lasts for one manifest.
pub type Survey { ratings: Map<Text, List<Text>>, shelves: Shelves }

pub spec fn Survey.is_true_of(self, archive: Archive, steering: Steering) -> Bool {
  @shelves.is_true_of(archive, steering)
    and every id, lacks in @ratings { is_rating(archive, steering, id, lacks) }
}

spec fn is_rating(archive: Archive, steering: Steering, id: Text, lacks: [Text]) -> Bool {
  are_lacks(archive, steering, id, lacks) and lacks.is_empty() == is_ready(archive, steering, id)
}

pub fn Survey.new() -> Survey {
  claim every archive: Archive {
    every steering: Steering { result.is_true_of(archive, steering) }
  }

  Survey { ratings: Map(), shelves: Shelves.new() }
}

// Fills a need with the nearest ready frames, and then with the nearest others.
pub fn Survey.fill(
  edit self,
  archive: Archive,
  steering: Steering,
  edit logbook: Logbook,
  search: Search,
  required: FrameCount,
) -> Need {
  proved require @is_true_of(archive, steering) and logbook.is_true_of(archive)
  proved require is_period(archive, search.target, search.kind, search.period)
    and search.exclude == steering.exclude
    and steering.prefer is :complete
  claim @is_true_of(archive, steering) and logbook.is_true_of(archive)
  claim result.kind == search.kind and result.required == required
  claim result.matching == search.matching and result.period == search.period
  claim result.chosen.size <= required and has_no_repeats(result.chosen)
  claim every id in result.chosen {
    suits(archive, steering, search.target, search.kind, search.matching, id)
  }

  claim leaves_out_none_better(archive, steering, search.target, result)
  claim is_nearest_first(archive, search.target, result.chosen)
  claim tells_what_it_passed(archive, steering, search.target, result)

  if @ratings.size >= max_ratings { @ratings = Map() }

  // Of the others, only the one after those that there's room for could be named as passed over.
  nearest =
    @nearest_ready(archive, steering, edit logbook, search, required, most_others: required + 1)
  (chosen, passed) = nearest.pick(archive, steering, search, required)
  var passed_over: PassedOver? = none
  if passed is some(reference) {
    passed_over = PassedOver { reference, lacks: @rate(archive, steering, edit logbook, reference) }
  }

  prove every id: Text {
    search.may_choose(archive, id)
      == suits(archive, steering, search.target, search.kind, search.matching, id)
  }

  prove every one: Text {
    every other: Text {
      if search.may_choose(archive, one) and search.may_choose(archive, other) {
        is_nearer(archive, search.target, one, other)
          == (search.rank_of(archive, one) < search.rank_of(archive, other))
      }
    }
  }

  Search { kind, matching, period, .. } = search
  Need { kind, required, matching, period, chosen, passed_over }
}

// The nearest frames that suit and are ready, and the nearest that aren't, of those that were
// reached before there were enough.
data Nearest { ready: List<Text>, others: List<Text> }

spec fn Nearest.is_sound(
  self,
  archive: Archive,
  steering: Steering,
  search: Search,
  required: Int,
  most_others: Int,
) -> Bool {
  @ready.size <= required
    and @others.size <= most_others
    and search.are_in_order(archive, @ready)
    and search.are_in_order(archive, @others)
    and (every id in @ready { is_ready(archive, steering, id) })
    and every id in @others { not is_ready(archive, steering, id) }
}

// The frame is in its list, or else that or `ready` is full of frames that are no farther.
spec fn Nearest.has_weighed(
  self,
  archive: Archive,
  steering: Steering,
  search: Search,
  required: Int,
  most_others: Int,
  id: Text,
) -> Bool {
  search.has_weighed(archive, @ready, required, id)
    or (not is_ready(archive, steering, id)
      and search.has_weighed(archive, @others, most_others, id))
}

// allow(may-not-terminate): each level is a kind that the last one needs, and none needs itself.
fn Survey.nearest_ready(
  edit self,
  archive: Archive,
  steering: Steering,
  edit logbook: Logbook,
  search: Search,
  required: FrameCount,
  most_others: Size,
) -> Nearest {
  proved require @is_true_of(archive, steering) and logbook.is_true_of(archive)
  proved require search.exclude == steering.exclude
  claim @is_true_of(archive, steering) and logbook.is_true_of(archive)
  claim result.is_sound(archive, steering, search, required, most_others)
  claim every id: Text {
    if search.may_choose(archive, id) {
      result.has_weighed(archive, steering, search, required, most_others, id)
    }
  }

  var found = Nearest { ready: [], others: [] }, frontier = Frontier { count: required }
  while found.ready.size < required {
    invariant @is_true_of(archive, steering) and logbook.is_true_of(archive)
    invariant 0s <= frontier.near <= all_time
      and found.is_sound(archive, steering, search, required, most_others)
    invariant every id: Text {
      if found.ready.has(id) or found.others.has(id) { frontier.has_passed(archive, search, id) }
    }

    invariant every id: Text {
      if search.may_choose(archive, id) and frontier.has_passed(archive, search, id) {
        found.has_weighed(archive, steering, search, required, most_others, id)
      }
    }

    skips_unready = found.others.size == most_others
    (ring, candidates) = @shelves.next_ring(archive, steering, search, frontier, skips_unready)
    spec earlier = found
    for at, candidate in candidates {
      invariant @is_true_of(archive, steering) and logbook.is_true_of(archive)
      invariant found.is_sound(archive, steering, search, required, most_others)
      invariant if skips_unready { found.others == earlier.others }
      invariant every id: Text {
        if found.ready.has(id) or found.others.has(id) {
          ring.encloses(archive, search, id) and every i in at..candidates.size {
            candidates[i].id != id and search.rank_of(archive, id) <= candidates[i].rank
          }
        }
      }

      invariant every id: Text {
        if search.may_choose(archive, id) and frontier.has_passed(archive, search, id) {
          found.has_weighed(archive, steering, search, required, most_others, id)
        }
      }

      invariant every i in 0..at {
        found.has_weighed(archive, steering, search, required, most_others, candidates[i].id)
      }

      if found.ready.size == required { break }
      if @rate(archive, steering, edit logbook, candidate.id).is_empty() {
        found.ready.push(candidate.id)
      } else {
        @shelves.mark_unready(archive, steering, search.window().timeline, candidate.id)
        if found.others.size < most_others { found.others.push(candidate.id) }
      }
    }

    frontier = frontier.beyond(ring) else break
    frontier.count = min(frontier.count, widest_ring)
  }

  found
}

// The frame suits and wasn't taken, though it's nearer than one that was.
spec fn passes(archive: Archive, search: Search, taken: [Text], id: Text) -> Bool {
  search.may_choose(archive, id)
    and not taken.has(id)
    and any each in taken { search.rank_of(archive, id) < search.rank_of(archive, each) }
}

spec fn is_best_pick(
  archive: Archive,
  steering: Steering,
  search: Search,
  required: Int,
  taken: [Text],
  passed: Text?,
) -> Bool {
  taken.size <= required
    and search.are_in_order(archive, taken)
    and (every id: Text {
      if search.may_choose(archive, id) and not taken.has(id) {
        taken.size == required and every each in taken {
          if is_ready(archive, steering, id) == is_ready(archive, steering, each) {
            search.rank_of(archive, each) <= search.rank_of(archive, id)
          } else {
            is_ready(archive, steering, each)
          }
        }
      }
    })
    and (if passed is some(named) { passes(archive, search, taken, named) })
    and every id: Text {
      if passes(archive, search, taken, id) {
        passed is some(named) and search.rank_of(archive, named) <= search.rank_of(archive, id)
      }
    }
}

// The frames that fill a need, nearest first, and the nearest that they pass over.
fn Nearest.pick(
  self,
  archive: Archive,
  steering: Steering,
  search: Search,
  required: FrameCount,
) -> (List<Text>, Text?) {
  proved require @is_sound(archive, steering, search, required, required + 1)
  proved require every id: Text {
    if search.may_choose(archive, id) {
      @has_weighed(archive, steering, search, required, required + 1, id)
    }
  }

  claim is_best_pick(archive, steering, search, required, result.0, result.1)

  room = Size(required - @ready.size)
  var taken = @ready + @others.first_items(room)
  taken.sort_by_int(id => rank_at(archive, search, id))
  prove search.are_in_order(archive, taken)
  prove every id: Text {
    taken.has(id) == (@ready.has(id) or @others.first_items(room).has(id))
  }

  prove every id: Text {
    if passes(archive, search, taken, id) {
      @others.size > room and search.rank_of(archive, @others[room]) <= search.rank_of(archive, id)
    }
  }

  if @others.get(room) is some(next)
      and taken.any(id => rank_at(archive, search, next) < rank_at(archive, search, id)) {
    return (taken, next)
  }

  (taken, none)
}

fn rank_at(archive: Archive, search: Search, id: Str) -> Int {
  claim result == search.rank_of(archive, id)

  rank(search.target, archive.frame(id))
}

// The kinds of which too few ready frames suit the frame.
fn Survey.rate(
  edit self,
  archive: Archive,
  steering: Steering,
  edit logbook: Logbook,
  id: Str,
) -> List<Text> {
  proved require @is_true_of(archive, steering) and logbook.is_true_of(archive)
  claim @is_true_of(archive, steering) and logbook.is_true_of(archive)
  claim is_rating(archive, steering, id, result)

  if @ratings.get(id) is some(known) { return known }

  frame = archive.frame(id)
  own = archive.kind(frame.instrument, frame.kind)
  var lacks = List<Text>()
  for at, kind in own.needs {
    invariant lacks
      == own.needs[..at].filter(each => not has_enough_ready(archive, steering, frame, each))

    if not @has_enough(archive, steering, edit logbook, frame, kind) { lacks.push(kind) }
  }

  proof ready_means_enough_are(archive, steering, id, frame, own)
  @ratings[id] = lacks
  lacks
}

fn Survey.has_enough(
  edit self,
  archive: Archive,
  steering: Steering,
  edit logbook: Logbook,
  target: Frame,
  kind: Str,
) -> Bool {
  proved require @is_true_of(archive, steering) and logbook.is_true_of(archive)
  claim @is_true_of(archive, steering) and logbook.is_true_of(archive)
  claim result == has_enough_ready(archive, steering, target, kind)

  Kind { frames: required, matching, .. } = archive.kind(target.instrument, kind)
  period = logbook.period_around(archive, target, kind)
  search = Search { target, kind, matching, period, exclude: steering.exclude }
  ids = @nearest_ready(archive, steering, edit logbook, search, required, most_others: 0).ready

  prove every others: [Text] {
    if would_fill(archive, steering, target, kind, others) and every id in others { ids.has(id) } {
      others.size <= ids.size
    }
  } by {
    pigeonhole(others, id => id, ids)
  }

  ids.size == required
}
