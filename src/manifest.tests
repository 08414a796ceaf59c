import tasks
import ./change { Change }
import ./frame { Frame }
import ./kind { Kind, Matching, Name, Needs }
import ./samples { on_day, plain_frame, roomy, withdraw }
import ./world { Camera, Event, Sort, Taken, World, moment, nearness }

// Selects a few of the world's frames, and perhaps one of them twice.
fn selection(world: World, picks: [u8]) -> List<Text> {
  positions = picks.map(pick => Int(pick) % world.frames.size)
  positions.filter(at => world.frames[at].is_usable()).map(at => "{at}")
}

// Of two frames with the same start either may be named, so this compares their nearness.
fn expect_passed_over(world: World, target: Taken, sort: Sort, need: Need) {
  passed = List.filled_by(world.frames.size, at => "{at}").filter(id => {
    world.suits(target, sort, world.taken(id))
      and not need.chosen.has(id)
      and need.chosen.any(
        each => nearness(target, world.taken(id)) < nearness(target, world.taken(each))
      )
  })

  expect (need.passed_over is none) == passed.is_empty()
  named = need.passed_over else return
  reference = world.taken(named.reference)
  expect world.prefer is :complete and passed.has(named.reference)
  expect passed.all(id => nearness(target, reference) <= nearness(target, world.taken(id)))
  expect named.lacks == world.lacks(reference).map(each => Text(each.name))
}

// Follows the manifest down from one frame, checking each choice against the model. Returns whether
// every level is full.
fn is_calibrated(world: World, manifest: Manifest, id: Str, edit reached: Set<Text>) -> Bool {
  reached.add(id)
  (taken, needs) = (world.taken(id), manifest.frames[id])
  sorts = world.needs(taken.sort)
  expect needs.map(need => Text(need.kind)) == sorts.map(sort => Text(sort.name))

  var is_full = true
  for at, sort in sorts {
    chosen = needs[at].chosen
    expect chosen.map(each => Int(world.taken(each).start)) == world.best_starts(taken, sort)
    expect_passed_over(world, taken, sort, needs[at])
    if Set.of(chosen).size < world.required(sort) { is_full = false }
    for each in chosen {
      expect world.suits(taken, sort, world.taken(each))
      if not is_calibrated(world, manifest, each, edit reached) { is_full = false }
    }
  }

  is_full
}

test "a manifest has all that the model asks for, and no more" (world: World, picks: [u8; 3]) {
  selected = selection(world, picks)
  archive = world.archive()
  manifest = assemble(archive, world.steering(), selected, roomy)
  var reached = Set<Text>(), is_full = true
  for id in selected {
    if not is_calibrated(world, manifest, id, edit reached) { is_full = false }
  }

  expect Set.of(manifest.frames.keys()) == reached
  expect manifest.account(archive).is_complete() == is_full
  expect not manifest.account(archive).is_outdated()
  expect Set.of(manifest.exposures) == Set.of(selected)
  expect manifest.exposures.size == Set.of(selected).size
}

// The frames that should be delivered, in order: those of the set that were selected or aren't
// held. `plain` is the manifest that's made without `have`.
fn missing(world: World, plain: Manifest) -> List<Text> {
  plain.frames.keys().filter(id => plain.exposures.has(id) or not world.taken(id).is_held())
}

test "what an astronomer has changes what's delivered, and nothing else" (
  drawn: World,
  picks: [u8; 3],
) {
  world = drawn.on_one_camera()
  (archive, selected) = (world.archive(), selection(world, picks))
  steering = world.steering()
  plain = assemble(archive, Steering { ..steering, have: Set() }, selected, roomy)
  manifest = assemble(archive, steering, selected, roomy)
  delivered = manifest.frames.keys().filter(id => not manifest.left_out.has(id))
  expect delivered == missing(world, plain) and manifest.file_count() == delivered.size
  expect manifest.frames == plain.frames and plain.left_out.is_empty()
  expect manifest.size == plain.size + steering.have.size
}

test "preferring a complete set gets one just when some choice would" (drawn: World) {
  world = World { ..drawn.on_one_camera(), prefer: :complete }
  archive = world.archive()
  for at, taken in world.frames {
    if not taken.is_usable() { continue }
    manifest = assemble(archive, world.steering(), ["{at}"], roomy)
    var reached = Set<Text>()
    expect is_calibrated(world, manifest, "{at}", edit reached) == world.is_ready(taken)
    expect manifest.account(archive).is_complete() == world.is_ready(taken)
  }
}

test "readiness is followed down a chain of 1,000 kinds" {
  var archive = Archive {}
  for n in 0..1_000 {
    needs: Needs = if n == 0 { [] } else { [Name("k{n - 1}")] }
    archive.kinds.put(("ccd", "k{n}"), Kind { needs })
    if n > 0 {
      for day in 1..=3 {
        archive.frames.put("k{n} day {day}", plain_frame("k{n}", on_day(day)))
      }
    }
  }

  steering = Steering { prefer: :complete }
  short = assemble(archive, steering, ["k999 day 2"], roomy)
  expect short.frames.keys() == List.filled_by(999, n => "k{999 - n} day 2")
  expect short.account(archive).lacking.map(each => copy each.frame) == ["k1 day 2"]
  expect short.frames.all((_, needs) => needs[0].passed_over is none)

  archive.frames.put("k0 day 1", plain_frame("k0", on_day(1)))
  full = assemble(archive, steering, ["k999 day 2"], roomy)
  expect full.frames.size == 1_000 and full.account(archive).is_complete()
}

test "a manifest may be just as large as its limit" (world: World, picks: [u8; 3]) {
  (archive, selected) = (world.archive(), selection(world, picks))
  steering = Steering { ..world.steering(), have: Set() }
  size = assemble(archive, steering, selected, roomy).size
  expect assemble(archive, steering, selected, size).size == size
  if size > 0 {
    expect assemble(archive, steering, selected, size - 1) fails :too_large
  }
}

test "the limit is on what's delivered, and with the rest a manifest may be twice as large" (
  drawn: World,
  picks: [u8; 3],
) {
  world = drawn.on_one_camera()
  (archive, selected) = (world.archive(), selection(world, picks))
  steering = world.steering()
  plain = assemble(archive, Steering { ..steering, have: Set() }, selected, roomy)
  delivered = missing(world, plain).sum(id => 1 + plain.frames[id].sum(need => need.size()))
  whole = plain.size + steering.have.size
  limit = Size(max(delivered + steering.exclude.size + steering.have.size, whole.ceil_div(2)))
  expect assemble(archive, steering, selected, limit).size == whole
  if limit > 0 {
    expect assemble(archive, steering, selected, limit - 1) fails :too_large
  }
}

test "having a reference makes room, but what's left out has a limit too" {
  var archive = Archive {}
  archive.kinds.put(("ccd", "dark"), Kind { needs: [] })
  archive.kinds.put(("ccd", "flat"), Kind { needs: ["dark"] })
  archive.kinds.put(("ccd", "science"), Kind { needs: ["flat"] })
  for kind in ["science", "flat", "dark"] { archive.frames.put(kind, plain_frame(kind, on_day(0))) }

  // Two files, one need, its reference and the id in `have`. The flat would add 3.
  steering = Steering { have: Set.of(["flat"]) }
  expect assemble(archive, steering, ["science"], 5).size == 8
  expect assemble(archive, steering, ["science"], 4) fails :too_large

  // With four kinds to seek, still just 5 is delivered, but 6 is left out.
  for kind in ["a", "b", "c"] { archive.kinds.put(("ccd", kind), Kind { needs: [] }) }
  archive.kinds.put(("ccd", "flat"), Kind { needs: ["dark", "a", "b", "c"] })
  expect assemble(archive, steering, ["science"], 6).size == 11
  expect assemble(archive, steering, ["science"], 5) fails :too_large
}

test "each frame that's excluded or held adds 1 to the size, and has to be known first" (
  world: World,
) {
  (archive, steering) = (world.archive(), world.steering())
  expect assemble(archive, steering, [], roomy).size
    == world.frames.count(each => each.is_excluded()) + world.frames.count(each => each.is_held())
  expect assemble(archive, Steering { exclude: Set.of(["x"]) }, [], 0) fails :unknown("x")
  expect assemble(archive, Steering { have: Set.of(["x"]) }, [], 0) fails :unknown("x")
}

test "a frame that's passed over adds 1 to the size, and those only considered add nothing" {
  var archive = Archive {}
  archive.kinds.put(("ccd", "dark"), Kind { needs: [], matching: Matching { days_apart: 0 } })
  archive.kinds.put(("ccd", "flat"), Kind { needs: ["dark"] })
  archive.kinds.put(("ccd", "science"), Kind { needs: ["flat"] })
  archive.frames.put("science", plain_frame("science", on_day(0)))
  archive.frames.put("dark", plain_frame("dark", on_day(50)))
  for day in 1..=99 {
    archive.frames.put("flat {day}", plain_frame("flat", on_day(day)))
  }

  // Three files, two needs and two references, and then one excluded and one passed over.
  steering = Steering { prefer: :complete, exclude: Set.of(["flat 1"]) }
  expect assemble(archive, steering, ["science"], 9).size == 9
  expect assemble(archive, steering, ["science"], 8) fails :too_large
}

test "an unknown or withdrawn exposure can't be selected" (world: World) {
  archive = world.archive()
  expect assemble(archive, Steering {}, ["nothing"], roomy) fails :unknown("nothing")
  for at, taken in world.frames {
    if taken.is_withdrawn() {
      expect assemble(archive, Steering {}, ["{at}"], roomy) fails :withdrawn(_)
    }
  }
}

test "a change that's logged late shows in just the matches that it parts" (
  world: World,
  picks: [u8; 3],
  late: Event,
) {
  var later = world
  later.events[0] = late
  steering = Steering { have: world.steering().have }
  manifest = assemble(world.archive(), steering, selection(world, picks), roomy)

  var parted = List<BrokenMatch>()
  for frame, needs in manifest.frames {
    for reference in needs.flat_map(need => copy need.chosen) {
      if later.is_parted(world.taken(frame), world.taken(reference)) {
        parted.push(BrokenMatch { frame, reference })
      }
    }
  }

  account = manifest.account(later.archive())
  expect account.invalidated == parted
  expect account.is_complete() == (parted.is_empty() and account.lacking.is_empty())
}

test "a withdrawal at any level spoils a manifest" (world: World, picks: [u8; 3]) {
  archive = world.archive()
  steering = Steering { have: world.steering().have }
  manifest = assemble(archive, steering, selection(world, picks), roomy)
  for id in manifest.frames.keys() {
    var later = copy archive
    withdraw(edit later, id)
    expect manifest.account(later).withdrawn == [id] and not manifest.account(later).is_complete()
  }
}

// Rows that an archive gathers over the years, and that have no bearing on a world's manifests.
type Clutter =
  | log_entries
  | changes_to_another_kind
  | changes_to_another_instrument
  | frames_of_another_kind
  | frames_of_another_instrument

fn add_clutter(edit archive: Archive, clutter: Clutter, id: Str, camera: Camera, at: Moment) {
  change = Change { description: "Refilled the dewar", invalidates: some([]), logged_by: "olu" }
  frame = Frame { ..archive.frame("0"), instrument: camera.name, start: at }
  arcs: List<Name> = ["arc"]
  match clutter {
    :log_entries => archive.changes.put((camera.name, at, id), change)
    :changes_to_another_kind =>
      archive.changes.put((camera.name, at, id), Change { ..change, invalidates: arcs })
    :changes_to_another_instrument =>
      archive.changes.put(("ccd1", at, id), Change { ..change, invalidates: none })
    :frames_of_another_kind => archive.frames.put(id, Frame { ..frame, kind: "arc" })
    :frames_of_another_instrument => archive.frames.put(id, Frame { ..frame, instrument: "ccd1" })
  }
}

// A test's CPU time is a count of steps, so this doesn't depend on the machine. The limit allows a
// few looks at each row for the whole manifest, and not one for each of its frames.
test "rows that don't concern a manifest neither change it nor slow each frame" (
  world: World,
  clutter: Clutter,
) {
  var archive = world.archive()
  selected = List.filled_by(400, n => "exposure {n}")
  for n, id in selected {
    archive.frames.put(id, Frame { ..archive.frame("{n % world.frames.size}"), kind: "science" })
  }

  plain = assemble(archive, Steering {}, selected, roomy)
  plain_account = plain.account(archive)
  for n in 0..4_000 {
    add_clutter(edit archive, clutter, "clutter {n}", Camera.all[n % 2], moment(0) + 40s * n)
  }

  (manifest, account) = tasks.isolated(limits: tasks.Limits { cpu: :total(200ms) }, () => {
    found = assemble(archive, Steering {}, selected, roomy)
    (found, found.account(archive))
  })

  expect manifest == plain and account == plain_account
}
