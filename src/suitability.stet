// What it means for a reference to suit a frame. These definitions are only for claims. They follow
// the spec's words, so don't merge them with the code that they judge.
import ./archive { Archive, ChangeKey }
import ./change { Change }
import ./frame { Frame }
import ./kind { Matching }
import ./matcher { Need, Period }
import ./readiness { are_lacks, is_ready }
import ./steering { Steering }

spec fn invalidates(change: Change, kind: Str) -> Bool {
  if change.invalidates is some(names) {
    any name in names { name == kind }
  } else {
    true
  }
}

pub spec fn end_of(frame: Frame) -> Moment { frame.start + 1us * frame.exposure_seconds.units }

// The log has a change under this key, which invalidates that instrument's references of that kind.
pub spec fn is_break(archive: Archive, instrument: Str, kind: Str, key: ChangeKey) -> Bool {
  key.0 == instrument and archive.changes.row(key) is some(change) and invalidates(change, kind)
}

// Nothing invalidated `kind` from the time that either frame started until both had ended.
pub spec fn is_unchanged(archive: Archive, kind: Str, target: Frame, reference: Frame) -> Bool {
  began = min(target.start, reference.start)
  ended = max(end_of(target), end_of(reference))
  every key: ChangeKey {
    if is_break(archive, target.instrument, kind, key) { not (began < key.1 <= ended) }
  }
}

// `found` is the time of the latest break up to the frame's start, or none if there's been none.
pub spec fn is_last_change(archive: Archive, target: Frame, kind: Str, found: Moment?) -> Bool {
  (if found is some(at) {
    at <= target.start and has_break_at(archive, target, kind, at)
  })
    and every key: ChangeKey {
      if is_break(archive, target.instrument, kind, key) and key.1 <= target.start {
        found is some(at) and key.1 <= at
      }
    }
}

// `found` is the time of the earliest break after the frame's start, or none if there's been none.
pub spec fn is_next_change(archive: Archive, target: Frame, kind: Str, found: Moment?) -> Bool {
  (if found is some(at) {
    target.start < at and has_break_at(archive, target, kind, at)
  })
    and every key: ChangeKey {
      if is_break(archive, target.instrument, kind, key) and target.start < key.1 {
        found is some(at) and at <= key.1
      }
    }
}

spec fn has_break_at(archive: Archive, target: Frame, kind: Str, at: Moment) -> Bool {
  any key: ChangeKey {
    is_break(archive, target.instrument, kind, key) and key.1 == at
  }
}

pub spec fn is_period(archive: Archive, target: Frame, kind: Str, period: Period) -> Bool {
  is_last_change(archive, target, kind, period.last_change)
    and is_next_change(archive, target, kind, period.next_change)
}

spec fn is_within(a: Int, b: Int, most: Int) -> Bool { a - most <= b <= a + most }

pub spec fn is_alike(matching: Matching, target: Frame, reference: Frame) -> Bool {
  (target.filter == reference.filter or not matching.same_filter)
    and (if matching.degrees_apart is some(most) {
      is_within(target.temperature.units, reference.temperature.units, most.units)
    })
    and (if matching.exposure_seconds_apart is some(most) {
      is_within(target.exposure_seconds.units, reference.exposure_seconds.units, most.units)
    })
    and (if matching.days_apart is some(most) {
      is_within(target.start.micros(), reference.start.micros(), most.units * 86_400_000)
    })
}

// The frame is neither withdrawn nor excluded.
pub spec fn is_usable(archive: Archive, exclude: Set<Text>, id: Text) -> Bool {
  archive.withdrawals.row(id) is none and not exclude.has(id)
}

pub spec fn suits(
  archive: Archive,
  steering: Steering,
  target: Frame,
  kind: Str,
  matching: Matching,
  id: Text,
) -> Bool {
  archive.frames.row(id) is some(reference)
    and is_usable(archive, steering.exclude, id)
    and reference.instrument == target.instrument
    and reference.kind == kind
    and is_alike(matching, target, reference)
    and is_unchanged(archive, kind, target, reference)
}

// The time between two frames' starts, in microseconds.
pub spec fn distance(target: Frame, frame: Frame) -> Int {
  (frame.start.micros() - target.start.micros()).abs()
}

// The first frame started nearer to the target than the second did, or as near and earlier.
pub spec fn is_nearer(archive: Archive, target: Frame, first_id: Text, second_id: Text) -> Bool {
  archive.frames.row(first_id) is some(first)
    and archive.frames.row(second_id) is some(second)
    and (distance(target, first) < distance(target, second)
      or (distance(target, first) == distance(target, second) and first.start < second.start))
}

// The nearer of two frames is the better, unless a complete set is preferred and just one is ready.
spec fn is_better(
  archive: Archive,
  steering: Steering,
  target: Frame,
  first: Text,
  second: Text,
) -> Bool {
  if steering.prefer is :complete
      and is_ready(archive, steering, first) != is_ready(archive, steering, second) {
    is_ready(archive, steering, first)
  } else {
    is_nearer(archive, target, first, second)
  }
}

// A frame that suits is only left out if the need is full without it, of frames that are no
// worse. So a need that's short has every frame that suits it.
pub spec fn leaves_out_none_better(
  archive: Archive,
  steering: Steering,
  target: Frame,
  need: Need,
) -> Bool {
  every id: Text {
    if suits(archive, steering, target, need.kind, need.matching, id) and not need.chosen.has(id) {
      need.chosen.size == need.required
        and every each in need.chosen { not is_better(archive, steering, target, id, each) }
    }
  }
}

pub spec fn is_nearest_first(archive: Archive, target: Frame, ids: [Text]) -> Bool {
  every i in 0..ids.size {
    every j in 0..i { not is_nearer(archive, target, ids[i], ids[j]) }
  }
}

// The frame suits, and was left out though it's nearer than one that was chosen.
spec fn is_passed_over(
  archive: Archive,
  steering: Steering,
  target: Frame,
  need: Need,
  id: Text,
) -> Bool {
  suits(archive, steering, target, need.kind, need.matching, id)
    and not need.chosen.has(id)
    and any each in need.chosen { is_nearer(archive, target, id, each) }
}

// If any frame was passed over, the need names the nearest, and what that one lacks.
pub spec fn tells_what_it_passed(
  archive: Archive,
  steering: Steering,
  target: Frame,
  need: Need,
) -> Bool {
  (if need.passed_over is some(named) {
    is_passed_over(archive, steering, target, need, named.reference)
      and are_lacks(archive, steering, named.reference, named.lacks)
  })
    and every id: Text {
      if is_passed_over(archive, steering, target, need, id) {
        need.passed_over is some(named) and not is_nearer(archive, target, id, named.reference)
      }
    }
}

// The need asks for what the curator does, and lists the best frames that suit it, each once.
pub spec fn follows_rule(
  archive: Archive,
  steering: Steering,
  target: Frame,
  kind: Str,
  need: Need,
) -> Bool {
  archive.kinds.row((target.instrument, kind)) is some(rule)
    and need.kind == kind
    and need.required == rule.frames
    and need.matching == rule.matching
    and is_period(archive, target, kind, need.period)
    and need.chosen.size <= need.required
    and (every id in need.chosen { suits(archive, steering, target, kind, rule.matching, id) })
    and has_no_repeats(need.chosen)
    and leaves_out_none_better(archive, steering, target, need)
    and is_nearest_first(archive, target, need.chosen)
    and tells_what_it_passed(archive, steering, target, need)
}

pub spec fn has_no_repeats(ids: [Text]) -> Bool {
  every i in 0..ids.size {
    every j in 0..i { ids[i] != ids[j] }
  }
}

// There's a need for each kind that the curators ask for.
pub spec fn covers_needs(
  archive: Archive,
  steering: Steering,
  target: Frame,
  needs: [Need],
) -> Bool {
  archive.kinds.row((target.instrument, target.kind)) is some(own)
    and needs.size == own.needs.size
    and every i in 0..needs.size {
      follows_rule(archive, steering, target, own.needs[i], needs[i])
    }
}
