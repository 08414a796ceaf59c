import ./world { Camera, Event, Tick, log, moment }

// A bound may fall on a change's time, or a microsecond to either side of it.
type Nudge = Int where -1 <= it <= 1

test "changes_between finds just the instrument's changes in that time" (
  events: List<Event>,
  camera: Camera,
  from: (Tick, Nudge),
  to: (Tick, Nudge),
) {
  var archive = Archive {}, expected = Set<Text>()

  // The ticks fall on both sides of 1970, where a time's sign changes.
  (began, ended) = (moment(from.0) + 1us * from.1, moment(to.0) + 1us * to.1)
  for at, event in events {
    log(edit archive, "{at}", event)
    if event.camera == camera and began < moment(event.at) <= ended { expected.add("{at}") }
  }

  found = archive.changes_between(camera.name, began, ended).map(((key, _)) => key.2)
  expect Set.of(found) == expected and found.size == expected.size
}
