// What it costs to prefer a complete set. A test's CPU time is a count of steps, so none of this
// depends on the machine. slow/decade.py tries the built server on ten years of frames.
import tasks
import ./manifest { Manifest, assemble }
import ./kind { DaysApart, ExposureLength, Matching }
import ./samples { on_day, plain_frame, roomy }
import ./world { World }

// These limits are far too low for a look at each frame of the archives below.
fn cheaply(archive: Archive, steering: Steering, selected: [Text]) -> Manifest {
  tasks.isolated(limits: tasks.Limits { cpu: :total(100ms), memory: 1 << 20 }, () => {
    assemble(archive, Steering { ..steering, prefer: :complete }, selected, roomy)
  })
}

// The frame's id is its kind, its day and its minute.
fn add(edit archive: Archive, kind: Str, day: Int, minute: Int, seconds: ExposureLength) {
  archive.frames.put("{kind} {day} {minute}", plain_frame(kind, on_day(day) + 1m * minute, seconds))
}

// Each of 100 days has 100 biases, 100 darks, 100 flats and a science frame.
fn busy_archive(days_apart: DaysApart?) -> Archive {
  var archive = Archive {}
  near = Matching { days_apart }
  (same_length, same_filter) =
    (Matching { ..near, exposure_seconds_apart: 0 }, Matching { ..near, same_filter: true })
  archive.kinds.put(("ccd", "bias"), Kind { needs: [], frames: 5, matching: near })
  archive.kinds.put(("ccd", "dark"), Kind { needs: ["bias"], frames: 3, matching: same_length })
  archive.kinds.put(("ccd", "flat"), Kind {
    needs: ["dark", "bias"],
    frames: 3,
    matching: same_filter,
  })

  archive.kinds.put(("ccd", "science"), Kind { needs: ["flat", "dark", "bias"] })
  for day in 0..100 {
    for n in 0..100 {
      add(edit archive, "bias", day, n, 0)
      add(edit archive, "dark", day, 100 + n, 5)
      add(edit archive, "flat", day, 200 + n, 5)
    }

    add(edit archive, "science", day, 400, 5)
  }

  archive
}

const first_and_last: List<Text> = ["science 0 400", "science 99 400"]

test "the first and last exposures of a busy archive get their nearest set, which is complete" {
  archive = busy_archive(each<DaysApart?>(7, none))
  made = cheaply(archive, Steering {}, first_and_last)
  expect made.frames.size == 24 and made.account(archive).is_complete()
  expect made.frames == assemble(archive, Steering {}, first_and_last, roomy).frames
}

test "passing over a flat that has no dark is cheap in a busy archive, and changes no file" {
  var archive = busy_archive(days_apart: 7)
  before = assemble(archive, Steering {}, first_and_last, roomy)
  add(edit archive, "flat", 0, 399, 9)
  made = cheaply(archive, Steering {}, first_and_last)
  expect made.frames.keys() == before.frames.keys() and made.account(archive).is_complete()

  passed = made.frames.values().flat_map(needs => needs.filter_map(need => copy need.passed_over))
  expect passed == [PassedOver { reference: "flat 0 399", lacks: ["dark"] }]
}

// Puts a copy of each of the world's frames this many days later.
fn repeat_night(edit archive: Archive, world: World, days: Int) {
  for at in 0..world.frames.size {
    frame = archive.frame("{at}")
    archive.frames.put("{at} + {days}", Frame { ..frame, start: frame.start + 24h * days })
  }
}

fn usable(world: World) -> List<Text> {
  List.filled_by(world.frames.size, at => "{at}").filter(id => world.taken(id).is_usable())
}

test "with a days_apart on each kind, the years between exposures cost nothing" (drawn: World) {
  var world = World { ..drawn.on_one_camera(), prefer: :complete }
  for edit rule in world.rules { rule.age = rule.age else 12 }

  var archive = world.archive()
  repeat_night(edit archive, world, days: 2_000)
  selected = usable(world).flat_map(id => [id, "{id} + 2000"])
  plain = assemble(archive, world.steering(), selected, roomy)
  for n in 1..200 { repeat_night(edit archive, world, days: 10 * n) }
  expect cheaply(archive, world.steering(), selected) == plain
}

test "a nearest set that's complete costs as little when that's preferred" (drawn: World) {
  world = World { ..drawn.on_one_camera(), prefer: :nearest }
  var archive = world.archive()
  steering = world.steering()
  selected = usable(world).filter(id => {
    assemble(archive, steering, [id], roomy).account(archive).is_complete()
  })

  for n in 1..200 { repeat_night(edit archive, world, days: 10 * n) }
  nearest = assemble(archive, steering, selected, roomy)
  expect cheaply(archive, steering, selected).frames == nearest.frames
}
