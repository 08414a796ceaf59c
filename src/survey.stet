// Works out which frames are ready. Each is rated once, when a search first comes near it.
import ./archive { Archive, Timeline, any_filter }
import ./frame { Frame }
import ./kind { FrameCount, Kind }
import ./logbook { Logbook }
import ./matcher { Need, PassedOver }
import ./nearby { Search, Window }
import ./readiness { are_lacks, has_enough_ready, is_ready, ready_means_enough_are, would_fill }
import ./shelf { Picked, Rated, Shelf, are_in_order }
import ./steering { Steering }
import ./suitability {
  has_no_repeats, is_nearer, is_nearest_first, is_period, leaves_out_none_better, suits,
  tells_what_it_passed,
}

// The shelves by instrument and kind. Like a Logbook, it's only true of what it was filled from, so
// it lasts for one manifest.
pub type Survey { shelves: Map<(Text, Text), Shelf> = Map() }

pub spec fn Survey.is_true_of(self, archive: Archive, steering: Steering) -> Bool {
  every key, shelf in @shelves {
    shelf.first <= shelf.last
      and are_rated(archive, steering, key.0, key.1, shelf.first, shelf.last, shelf.frames)
  }
}

// The frame is of this kind, started from `first` to `last`, and is neither withdrawn nor excluded.
spec fn belongs(
  archive: Archive,
  steering: Steering,
  instrument: Str,
  kind: Str,
  first: Moment,
  last: Moment,
  id: Text,
) -> Bool {
  archive.frames.row(id) is some(frame)
    and frame.instrument == instrument
    and frame.kind == kind
    and first <= frame.start <= last
    and archive.withdrawals.row(id) is none
    and not steering.exclude.has(id)
}

// These are all the frames that belong on such a shelf, and each is rated rightly.
spec fn are_rated(
  archive: Archive,
  steering: Steering,
  instrument: Str,
  kind: Str,
  first: Moment,
  last: Moment,
  frames: [Rated],
) -> Bool {
  are_in_order(frames)
    and (every each in frames {
      each.is_true_of(archive, steering) and first <= each.frame.start <= last
    })
    and every id: Text {
      if belongs(archive, steering, instrument, kind, first, last, id) {
        any each in frames { each.id == id }
      }
    }
}

pub fn Survey.new() -> Survey {
  claim every archive: Archive {
    every steering: Steering { result.is_true_of(archive, steering) }
  }

  Survey {}
}

// Fills a need with the nearest ready frames, and then with the nearest others.
pub fn Survey.fill(
  edit self,
  archive: Archive,
  steering: Steering,
  edit logbook: Logbook,
  search: Search,
  required: FrameCount,
) -> Need {
  proved require @is_true_of(archive, steering) and logbook.is_true_of(archive)
  proved require is_period(archive, search.target, search.kind, search.period)
    and steering.prefer is :complete
  claim @is_true_of(archive, steering) and logbook.is_true_of(archive)
  claim result.kind == search.kind and result.required == required
  claim result.matching == search.matching and result.period == search.period
  claim result.chosen.size <= required and has_no_repeats(result.chosen)
  claim every id in result.chosen {
    suits(archive, steering, search.target, search.kind, search.matching, id)
  }

  claim leaves_out_none_better(archive, steering, search.target, result)
  claim is_nearest_first(archive, search.target, result.chosen)
  claim tells_what_it_passed(archive, steering, search.target, result)

  @cover(archive, steering, edit logbook, search)
  shelf = @shelf(search)
  frames = shelf.frames
  Picked { taken, passed } = shelf.pick(search, required)
  chosen = taken.map(at => copy frames[at].id)
  prove every i in 0..frames.size {
    every j in 0..frames.size {
      is_nearer(archive, search.target, frames[i].id, frames[j].id)
        == (shelf.rank_of(search, i) < shelf.rank_of(search, j))
    }
  }

  prove every at in 0..frames.size { chosen.has(frames[at].id) == taken.has(at) }
  Need {
    kind: search.kind,
    required,
    matching: search.matching,
    period: search.period,
    chosen,
    passed_over: passed.map(at => PassedOver { reference: frames[at].id, lacks: frames[at].lacks }),
  }
}

// Widens the kind's shelf until it has every frame that the search could choose.
// allow(may-not-terminate): each level is a kind that the last one needs, and none needs itself.
fn Survey.cover(
  edit self,
  archive: Archive,
  steering: Steering,
  edit logbook: Logbook,
  search: Search,
) {
  proved require @is_true_of(archive, steering) and logbook.is_true_of(archive)
  proved require is_period(archive, search.target, search.kind, search.period)
  claim @is_true_of(archive, steering) and logbook.is_true_of(archive)
  claim @shelves.get((search.target.instrument, search.kind)) is some(shelf)
    and shelf.serves(archive, steering, search)

  (instrument, kind, window) = (search.target.instrument, search.kind, search.window())
  (first, last) = (window.first, window.last)
  key = (Text(instrument), Text(kind))
  var shelf = @shelves.swap_remove(key) else Shelf {
    first,
    last,
    frames: @rate(archive, steering, edit logbook, instrument, kind, first, last),
  }

  prove shelf.first <= shelf.last
    and are_rated(archive, steering, instrument, kind, shelf.first, shelf.last, shelf.frames)
  if first < shelf.first {
    var frames = @rate(archive, steering, edit logbook, instrument, kind, first, shelf.first - 1us)
    proof stretches_join(
      archive,
      steering,
      instrument,
      kind,
      first,
      shelf.first - 1us,
      shelf.first,
      shelf.last,
      frames,
      shelf.frames,
    )
    frames.append(take shelf.frames)
    shelf = Shelf { first, last: shelf.last, frames }
  }

  if shelf.last < last {
    later = @rate(archive, steering, edit logbook, instrument, kind, shelf.last + 1us, last)
    proof stretches_join(
      archive,
      steering,
      instrument,
      kind,
      shelf.first,
      shelf.last,
      shelf.last + 1us,
      last,
      shelf.frames,
      later,
    )
    shelf.frames.append(later)
    shelf.last = last
  }

  prove shelf.first <= shelf.last
    and are_rated(archive, steering, instrument, kind, shelf.first, shelf.last, shelf.frames)
  @shelves[key] = shelf
}

// For a search that it has covered.
fn Survey.shelf(self, search: Search) -> read Shelf {
  @shelves[(Text(search.target.instrument), Text(search.kind))]
}

// The frames of a shelf from `first` to `last`.
fn Survey.rate(
  edit self,
  archive: Archive,
  steering: Steering,
  edit logbook: Logbook,
  instrument: Str,
  kind: Str,
  first: Moment,
  last: Moment,
) -> List<Rated> {
  proved require @is_true_of(archive, steering) and logbook.is_true_of(archive)
  claim @is_true_of(archive, steering) and logbook.is_true_of(archive)
  claim are_rated(archive, steering, instrument, kind, first, last, result)

  ids = usable_ids(archive, steering, instrument, kind, first, last)
  var rated = List<Rated>()
  for at, id in ids {
    invariant rated.size == at
    invariant every i in 0..at {
      rated[i].id == ids[i] and rated[i].is_true_of(archive, steering)
    }

    rated.push(@rate_one(archive, steering, edit logbook, id))
  }

  rated
}

// The prover doesn't know that a walk gives each frame once, in order, and none from outside its
// range. So this sees to those itself.
fn usable_ids(
  archive: Archive,
  steering: Steering,
  instrument: Str,
  kind: Str,
  first: Moment,
  last: Moment,
) -> List<Text> {
  claim every id: Text {
    result.has(id) == belongs(archive, steering, instrument, kind, first, last, id)
  }

  claim every j in 0..result.size {
    every i in 0..j {
      result[i] != result[j] and start_of(archive, result[i]) <= start_of(archive, result[j])
    }
  }

  var starts = Map<Text, Int>()
  for row in archive.walk(Timeline { instrument, kind, filter: any_filter }, first, last) {
    invariant every id, start in starts {
      belongs(archive, steering, instrument, kind, first, last, id)
        and start == start_of(archive, id)
    }

    invariant every id: Text {
      if belongs(archive, steering, instrument, kind, first, last, id) {
        _rest.rows_left().has(id) or starts.has(id)
      }
    }

    (id, frame) = (row.key(), row.value())
    if archive.withdrawals.has(id) or steering.exclude.has(id) { continue }
    if frame.instrument == instrument and frame.kind == kind and first <= frame.start <= last {
      starts[id] = frame.start.micros()
    }
  }

  var entries = starts.entry_list()
  entries.sort_by_int(entry => entry.value)
  entries.map(entry => copy entry.key)
}

spec fn start_of(archive: Archive, id: Text) -> Int {
  if archive.frames.row(id) is some(frame) { frame.start.micros() } else { 0 }
}

fn Survey.rate_one(
  edit self,
  archive: Archive,
  steering: Steering,
  edit logbook: Logbook,
  id: Str,
) -> Rated {
  proved require @is_true_of(archive, steering) and logbook.is_true_of(archive)
  proved require archive.withdrawals.row(id) is none and not steering.exclude.has(id)
  claim @is_true_of(archive, steering) and logbook.is_true_of(archive)
  claim result.id == id and result.is_true_of(archive, steering)

  frame = archive.frame(id)
  own = archive.kind(frame.instrument, frame.kind)
  var lacks = List<Text>()
  for at, kind in own.needs {
    invariant lacks
      == own.needs[..at].filter(each => not has_enough_ready(archive, steering, frame, each))

    if not @has_enough(archive, steering, edit logbook, frame, kind) { lacks.push(kind) }
  }

  proof ready_means_enough_are(archive, steering, id, frame, own)
  Rated { id, frame, lacks }
}

fn Survey.has_enough(
  edit self,
  archive: Archive,
  steering: Steering,
  edit logbook: Logbook,
  target: Frame,
  kind: Str,
) -> Bool {
  proved require @is_true_of(archive, steering) and logbook.is_true_of(archive)
  claim @is_true_of(archive, steering) and logbook.is_true_of(archive)
  claim result == has_enough_ready(archive, steering, target, kind)

  Kind { frames: required, matching, .. } = archive.kind(target.instrument, kind)
  period = logbook.period_around(archive, target, kind)
  search = Search { target, kind, matching, period, exclude: steering.exclude }
  @cover(archive, steering, edit logbook, search)
  shelf = @shelf(search)
  found = shelf.nearest(search, are_ready: true, most: required)

  spec ids = found.map(at => shelf.frames[at].id)
  prove has_no_repeats(ids)

  prove if found.size < required {
    every id: Text {
      if suits(archive, steering, target, kind, matching, id) and is_ready(archive, steering, id) {
        ids.has(id)
      }
    }
  }

  prove every others: [Text] {
    if would_fill(archive, steering, target, kind, others) and every id in others { ids.has(id) } {
      others.size <= ids.size
    }
  } by {
    pigeonhole(others, id => id, ids)
  }

  found.size == required
}

proof fn stretches_join(
  archive: Archive,
  steering: Steering,
  instrument: Str,
  kind: Str,
  first: Moment,
  before: Moment,
  after: Moment,
  last: Moment,
  earlier: [Rated],
  later: [Rated],
) {
  require first <= before, after <= last, after.micros() == before.micros() + 1
  require are_rated(archive, steering, instrument, kind, first, before, earlier)
  require are_rated(archive, steering, instrument, kind, after, last, later)
  claim are_rated(archive, steering, instrument, kind, first, last, earlier + later)
}
