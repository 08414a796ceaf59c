import ./samples { plain_frame, withdraw }
import ./world { Event, Sort, World, log, moment }

test "every choice agrees with the model" (world: World) {
  archive = world.archive()
  var logbook = Logbook.new(), survey = Survey.new()
  for at, taken in world.frames {
    target = archive.frames.get("{at}") else panic("it was added")
    for sort in world.needs(taken.sort) {
      definition = archive.kinds.get((target.instrument, sort.name)) else panic("it was added")
      chosen = choose(
        archive,
        world.steering(),
        edit logbook,
        edit survey,
        target,
        sort.name,
        definition,
      ).chosen
      expect chosen.all(id => world.suits(taken, sort, world.taken(id)))
      expect chosen.map(id => Int(world.taken(id).start)) == world.best_starts(taken, sort)
      expect Set.of(chosen).size == chosen.size
    }
  }
}

// Each dark's id is the tick at which it started.
fn darks_at(ticks: [Int]) -> Archive {
  var archive = Archive {}
  for at in ticks { archive.frames.put("{at}", plain_frame("dark", moment(at))) }
  archive
}

fn three_darks(archive: Archive, target: Frame, matching: Matching = Matching {}) -> List<Text> {
  var logbook = Logbook.new(), survey = Survey.new()
  choose(archive, Steering {}, edit logbook, edit survey, target, "dark", Kind {
    needs: [],
    frames: 3,
    matching,
  }).chosen
}

test "the nearest come first, and the earlier wins a tie" {
  expect three_darks(darks_at([1, 3, 6, 7, 12]), plain_frame("science", moment(5)))
    == ["6", "3", "7"]
  expect three_darks(darks_at([]), plain_frame("science", moment(5))).is_empty()
}

test "the next nearest takes a withdrawn frame's place" {
  var archive = darks_at([1, 3, 6, 7, 12])
  withdraw(edit archive, "6")
  expect three_darks(archive, plain_frame("science", moment(5))) == ["3", "7", "1"]
}

test "a change only parts the kinds and the instrument that it's about" {
  var archive = darks_at([1, 3, 6, 7, 12])
  log(edit archive, "a", Event { camera: :ccd, at: 6, only: :flat })
  log(edit archive, "b", Event { camera: :ccd2, at: 6, only: none })
  expect three_darks(archive, plain_frame("science", moment(5))) == ["6", "3", "7"]

  // A frame that starts at the moment of a change comes after it.
  log(edit archive, "c", Event { camera: :ccd, at: 6, only: :dark })
  expect three_darks(archive, plain_frame("science", moment(5))) == ["3", "1"]
  expect three_darks(archive, plain_frame("science", moment(6))) == ["6", "7", "12"]
}

test "a frame that was being exposed during a change matches nothing" {
  var archive = darks_at([1, 7])
  archive.frames.put("long", plain_frame("dark", moment(6) - 1s, 2))
  log(edit archive, "a", Event { camera: :ccd, at: 6, only: none })
  expect three_darks(archive, plain_frame("science", moment(5))) == ["1"]
  expect three_darks(archive, plain_frame("science", moment(6) - 1s, 2)).is_empty()
}

test "a limit includes its end, to the microsecond" {
  (archive, a_day) = (darks_at([0]), Matching { days_apart: 1 })
  expect three_darks(archive, plain_frame("science", moment(8)), a_day) == ["0"]
  expect three_darks(archive, plain_frame("science", moment(8) + 1us), a_day).is_empty()
}

test "with no limit on age, thousands of years don't matter" {
  archive = darks_at([-5_000_000, 23_000_000])
  expect three_darks(archive, plain_frame("science", moment(0))) == ["-5000000", "23000000"]
}

test "the search goes on past any number of frames that don't suit" {
  var archive = darks_at(List.filled_by(400, i => i - 200))
  for at in -150..150 {
    if at % 2 == 0 {
      withdraw(edit archive, "{at}")
    } else {
      archive.frames.put("{at}", plain_frame("dark", moment(at), 60))
    }
  }

  same_length = Matching { exposure_seconds_apart: 0 }
  expect three_darks(archive, plain_frame("science", moment(0)), same_length)
    == ["150", "-151", "151"]
}

test "frames that started together each count once" {
  var archive = darks_at([4])
  for id in ["a", "b", "c", "d"] { archive.frames.put(id, plain_frame("dark", moment(5))) }
  for at in [5, 6] {
    chosen = three_darks(archive, plain_frame("science", moment(at)))
    expect Set.of(chosen).size == 3 and not chosen.has("4")
  }

  for id in ["a", "c"] { withdraw(edit archive, id) }
  chosen = three_darks(archive, plain_frame("science", moment(5)))
  expect chosen[..2].sorted() == ["b", "d"] and chosen[2] == "4"
}
