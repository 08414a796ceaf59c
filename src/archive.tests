import ./world { Camera, Event, Tick, log, moment }

test "changes_between finds just the instrument's changes in that time" (
  events: List<Event>,
  camera: Camera,
  began: Tick,
  ended: Tick,
) {
  var archive = Archive {}
  for at, event in events { log(edit archive, "{at}", event) }

  // The ticks fall on both sides of 1970, where a time's sign changes.
  expected = events.count(event => event.camera == camera and began < event.at <= ended)
  expect archive.changes_between(camera.name, moment(began), moment(ended)).size == expected
}
