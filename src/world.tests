// Small generated archives, and a slow model of matching that calls none of the real code.
import ./archive { Archive }
import ./change { Change }
import ./frame { Celsius, Frame }
import ./kind { DaysApart, DegreesApart, ExposureLength, Kind, Matching, Name }
import ./samples { withdraw }
import ./steering { Preference, Steering }

// Time goes in steps of three hours. There are few values of everything, so that ties are common.
pub type Tick = Int where 0 <= it <= 12
pub type Few = Int where 0 <= it <= 2

pub const tick = 3h

pub fn moment(ticks: Int) -> Moment { Moment.epoch() + tick * (ticks - 4) }

// A kind may only need those that come before it.
pub type Sort = bias | dark | flat | science
pub type Camera = ccd | ccd2

pub data Rule {
  frames: Few,
  same_filter: Bool,
  degrees: Few?,
  length: Few?,
  age: Tick?,
  skips: Sort?,
}

pub data Taken {
  camera: Camera,
  sort: Sort,
  start: Tick,
  length: Few,
  is_red: Bool,
  degrees: Few,
  fate: Few,
  trust: Tick,
  copies: Few,
}

pub data Event { camera: Camera, at: Tick, only: Sort? }

// `rules` has one for each Sort. A frame's id is its position in `frames`.
pub data World { rules: [Rule; 4], frames: [Taken; 40], events: [Event?; 3], prefer: Preference }

pub fn Taken.is_withdrawn(self) -> Bool { @fate == 1 }

pub fn Taken.is_excluded(self) -> Bool { @trust % 6 == 5 }

pub fn Taken.is_held(self) -> Bool { @copies == 2 }

pub fn Taken.is_usable(self) -> Bool { not (@is_withdrawn() or @is_excluded()) }

// On one camera, frames have more to choose from.
pub fn World.on_one_camera(self) -> World {
  var world = self
  for edit taken in world.frames { taken.camera = :ccd }
  world
}

pub fn World.steering(self) -> Steering {
  var exclude = Set<Text>(), have = Set<Text>()
  for at, taken in @frames {
    if taken.is_excluded() { exclude.add("{at}") }
    if taken.is_held() { have.add("{at}") }
  }

  Steering { prefer: @prefer, exclude, have }
}

pub fn World.needs(self, sort: Sort) -> List<Sort> {
  Sort.all.filter(other => Int(other) < Int(sort) and @rules[Int(sort)].skips != other)
}

pub fn World.required(self, sort: Sort) -> Int { @rules[Int(sort)].frames + 1 }

// Whether the instrument changed at any time from the start of the first to the end of the last.
pub fn World.is_parted(self, target: Taken, reference: Taken) -> Bool {
  began = min(target.start, reference.start)
  ended = max(target.start + target.length, reference.start + reference.length)
  @events.any(slot => {
    slot is some(event)
      and event.camera == target.camera
      and began < event.at <= ended
      and (event.only is none or event.only == reference.sort)
  })
}

pub fn World.suits(self, target: Taken, sort: Sort, reference: Taken) -> Bool {
  rule = @rules[Int(sort)]
  reference.camera == target.camera
    and reference.sort == sort
    and reference.is_usable()
    and not @is_parted(target, reference)
    and (reference.is_red == target.is_red or not rule.same_filter)
    and is_within(reference.degrees - target.degrees, rule.degrees)
    and is_within(reference.length - target.length, rule.length)
    and is_within(reference.start - target.start, rule.age)
}

fn is_within(difference: Int, limit: Int?) -> Bool {
  most = limit else return true
  -most <= difference <= most
}

// The sorts of which too few ready frames suit `target`.
pub fn World.lacks(self, target: Taken) -> List<Sort> {
  @needs(target.sort).filter(sort => {
    @frames.count(each => @suits(target, sort, each) and @is_ready(each)) < @required(sort)
  })
}

pub fn World.is_ready(self, taken: Taken) -> Bool { @lacks(taken).is_empty() }

pub fn nearness(target: Taken, reference: Taken) -> (Int, Int) {
  ((reference.start - target.start).abs(), reference.start)
}

// The references that `target` should get, nearest first.
pub fn World.best(self, target: Taken, sort: Sort) -> List<Taken> {
  @frames
    .filter(each => @suits(target, sort, each))
    .sorted_by(each => (@prefer is :complete and not @is_ready(each), nearness(target, each)))
    .first_items(Size(@required(sort)))
    .sorted_by(each => nearness(target, each))
}

pub fn World.best_starts(self, target: Taken, sort: Sort) -> List<Int> {
  @best(target, sort).map(each => Int(each.start))
}

pub fn World.taken(self, id: Str) -> Taken { @frames[id.to_int() else panic("ids are positions")] }

fn seconds(ticks: Few) -> ExposureLength { ExposureLength.units(ticks * tick.micros()) }

pub fn World.archive(self) -> Archive {
  var archive = Archive {}
  for camera in Camera.all {
    for sort in Sort.all { archive.kinds.put((camera.name, sort.name), @kind(sort)) }
  }

  for at, taken in @frames {
    archive.frames.put("{at}", Frame {
      instrument: taken.camera.name,
      kind: taken.sort.name,
      start: moment(taken.start),
      exposure_seconds: seconds(taken.length),
      filter: if taken.is_red { "R" } else { "r" },
      temperature: Celsius.units((taken.degrees - 1) * 1_000),
    })

    if taken.is_withdrawn() { withdraw(edit archive, "{at}") }
  }

  for at, slot in @events {
    if slot is some(event) { log(edit archive, "{at}", event) }
  }

  archive
}

fn World.kind(self, sort: Sort) -> Kind {
  rule = @rules[Int(sort)]
  matching = Matching {
    same_filter: rule.same_filter,
    degrees_apart: rule.degrees.map(n => DegreesApart.units(n * 1_000)),
    exposure_seconds_apart: rule.length.map(n => seconds(n)),
    days_apart: rule.age.map(n => DaysApart.units(n * 125)),
  }

  Kind { needs: @needs(sort).map(need => Name(need.name)), frames: @required(sort), matching }
}

pub fn log(edit archive: Archive, id: Str, event: Event) {
  invalidates: List<Name>? = if event.only is some(sort) { some([Name(sort.name)]) } else { none }
  change = Change { description: "Rewired", invalidates, logged_by: "olu" }
  archive.changes.put((event.camera.name, moment(event.at), id), change)
}
