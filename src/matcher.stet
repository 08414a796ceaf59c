// Chooses the references of one kind for one frame.
import json { Json }
import ./archive { Archive }
import ./frame { Frame }
import ./kind { Kind, Matching }
import ./logbook { Logbook }
import ./nearby { nearest }
import ./search { Search }
import ./steering { Steering }
import ./suitability {
  has_no_repeats, is_alike, is_nearest_first, is_period, is_unchanged, leaves_out_none_better,
  suits, tells_what_it_passed,
}
import ./survey { Survey }

// The time around a frame's start in which no change invalidates some kind of reference. It begins
// at `last_change`, and ends just before `next_change`.
pub data Period is Json { last_change: Moment?, next_change: Moment? }

// Whether the whole of the frame's exposure lies in the period.
pub fn Period.holds(self, frame: Frame) -> Bool {
  if @last_change is some(at) and frame.start < at { return false }
  if @next_change is some(at) and frame.end() >= at { return false }
  true
}

// Whether a change that invalidates `kind` came after the first of two frames started, and no later
// than the last one ended.
pub fn is_parted(
  archive: Archive,
  edit logbook: Logbook,
  kind: Str,
  target: Frame,
  reference: Frame,
) -> Bool {
  proved require logbook.is_true_of(archive)
  claim logbook.is_true_of(archive) and result == not is_unchanged(archive, kind, target, reference)

  period = logbook.period_around(archive, target, kind)
  not (period.holds(target) and period.holds(reference))
}

pub inline fn accepts(matching: Matching, target: Frame, reference: Frame) -> Bool {
  claim result == is_alike(matching, target, reference)

  if matching.same_filter and reference.filter != target.filter { return false }
  if matching.degrees_apart is some(most)
      and (reference.temperature - target.temperature).abs() > most {
    return false
  }

  if matching.exposure_seconds_apart is some(most)
      and (reference.exposure_seconds - target.exposure_seconds).abs() > most {
    return false
  }

  if matching.time_apart() is some(most) and (reference.start - target.start).abs() > most {
    return false
  }

  true
}

// The nearest suitable frame that a need left out for a farther one. `lacks` lists the kinds of
// which too few ready frames suit it.
pub data PassedOver is Json { reference: Text, lacks: List<Text> }

// What a frame needs of one kind of reference, and the ids of those that were chosen, nearest
// first. It keeps the curator's rule and the period as they were, to explain a shortage later.
pub data Need {
  kind: Text,
  required: Int,
  matching: Matching,
  period: Period,
  chosen: List<Text>,
  passed_over: PassedOver? = none,
}

pub fn Need.is_met(self) -> Bool { @chosen.size >= @required }

// What it adds to a manifest's size.
pub fn Need.size(self) -> Int {
  1 + @chosen.size + if @passed_over is none { 0 } else { 1 }
}

// Chooses the suitable frames that started nearest to `target`, and of two as near, the earlier. If
// a complete set is preferred, it takes those that are ready before any others.
pub fn choose(
  archive: Archive,
  steering: Steering,
  edit logbook: Logbook,
  edit survey: Survey,
  target: Frame,
  kind: Str,
  definition: Kind,
) -> Need {
  proved require logbook.is_true_of(archive) and survey.is_true_of(archive, steering)
  claim logbook.is_true_of(archive) and survey.is_true_of(archive, steering)
  claim result.kind == kind and result.required == definition.frames
  claim result.matching == definition.matching and is_period(archive, target, kind, result.period)
  claim result.chosen.size <= result.required
  claim every id in result.chosen {
    suits(archive, steering, target, kind, definition.matching, id)
  }

  claim has_no_repeats(result.chosen)
  claim leaves_out_none_better(archive, steering, target, result)
  claim is_nearest_first(archive, target, result.chosen)
  claim tells_what_it_passed(archive, steering, target, result)

  Kind { frames: required, matching, .. } = definition
  period = logbook.period_around(archive, target, kind)
  search = Search { target, kind, matching, period, exclude: steering.exclude }
  if steering.prefer is :complete {
    return survey.fill(archive, steering, edit logbook, search, required)
  }

  // The search never looks at the log, since two frames in one period have no change between them.
  prove every id: Text {
    search.may_choose(archive, id) == suits(archive, steering, target, kind, matching, id)
  }

  Need { kind, required, matching, period, chosen: nearest(archive, search, required) }
}
