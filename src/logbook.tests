import ./samples { plain_frame }
import ./world { Camera, Event, Sort, Tick, log, moment }

// A frame may start at a change's time, or a microsecond to either side of it.
type Nudge = Int where -1 <= it <= 1

test "one logbook finds the changes around each frame, for any instrument and kind" (
  events: List<Event>,
  questions: List<(Camera, Sort, Tick, Nudge)>,
) {
  var archive = Archive {}, logbook = Logbook.new()
  for at, event in events { log(edit archive, "{at}", event) }

  for (camera, sort, tick, nudge) in questions {
    // The ticks fall on both sides of 1970, where a time's sign changes.
    start = moment(tick) + 1us * nudge
    target = Frame { ..plain_frame("science", start), instrument: camera.name }
    times = events
      .filter(event => event.camera == camera and (event.only is none or event.only == sort))
      .map(event => moment(event.at))
    period = logbook.period_around(archive, target, sort.name)
    expect period.last_change == times.filter(at => at <= start).max()
    expect period.next_change == times.filter(at => at > start).min()
  }
}
