// Works out which frames are ready. Each is rated once, when a search first comes near it.
import ./archive { Archive, Timeline, any_filter }
import ./frame { Frame }
import ./kind { Kind }
import ./logbook { Logbook }
import ./nearby { Search }
import ./shelf { Rated, Shelf }
import ./steering { Steering }

// The shelves by instrument and kind. Like a Logbook, it's only true of what it was filled from, so
// it lasts for one manifest.
pub type Survey { shelves: Map<(Text, Text), Shelf> = Map() }

pub fn Survey.new() -> Survey { Survey {} }

// Widens the kind's shelf until it has every frame that the search could choose.
// allow(may-not-terminate): each level is a kind that the last one needs, and none needs itself.
pub fn Survey.cover(
  edit self,
  archive: Archive,
  steering: Steering,
  edit logbook: Logbook,
  search: Search,
) {
  (instrument, kind, window) = (search.target.instrument, search.kind, search.window())
  (first, last) = (window.first, window.last)
  timeline = Timeline { instrument, kind, filter: any_filter }
  key = (Text(instrument), Text(kind))
  var shelf = @shelves.swap_remove(key) else Shelf {
    first,
    last,
    frames: @rate(archive, steering, edit logbook, timeline, first, last),
  }

  if first < shelf.first {
    var frames = @rate(archive, steering, edit logbook, timeline, first, shelf.first - 1us)
    frames.append(take shelf.frames)
    shelf = Shelf { first, last: shelf.last, frames }
  }

  if shelf.last < last {
    shelf.frames.append(@rate(archive, steering, edit logbook, timeline, shelf.last + 1us, last))
    shelf.last = last
  }

  @shelves[key] = shelf
}

// For a search that it has covered.
pub fn Survey.shelf(self, search: Search) -> read Shelf {
  @shelves[(Text(search.target.instrument), Text(search.kind))]
}

// The frames of a shelf from `first` to `last`.
fn Survey.rate(
  edit self,
  archive: Archive,
  steering: Steering,
  edit logbook: Logbook,
  timeline: Timeline,
  first: Moment,
  last: Moment,
) -> List<Rated> {
  var rated = List<Rated>()
  for id in archive.walk(timeline, first, last).keys() {
    if archive.withdrawals.has(id) or steering.exclude.has(id) { continue }
    frame = archive.frame(id)
    rated.push(Rated { id, frame, lacks: @lacks_of(archive, steering, edit logbook, frame) })
  }

  rated
}

fn Survey.lacks_of(
  edit self,
  archive: Archive,
  steering: Steering,
  edit logbook: Logbook,
  target: Frame,
) -> List<Text> {
  var lacks = List<Text>()
  for kind in archive.kind(target.instrument, target.kind).needs {
    Kind { frames: required, matching, .. } = archive.kind(target.instrument, kind)
    period = logbook.period_around(archive, target, kind)
    search = Search { target, kind, matching, period, exclude: steering.exclude }
    @cover(archive, steering, edit logbook, search)
    if not @shelf(search).has_enough_ready(search, required) { lacks.push(kind) }
  }

  lacks
}
