// What it means for a frame to be ready. Like suitability.stet's, these definitions are only for
// claims.
import ./archive { Archive }
import ./completeness { are_all_needed, are_matched, chooses, is_full, is_manifest_for, is_short }
import ./frame { Frame }
import ./kind { Kind }
import ./manifest { Manifest }
import ./matcher { Need }
import ./steering { Steering }
import ./suitability { covers_needs, follows_rule, has_no_repeats, suits }

// These are as many frames as the curators require of the kind, and each suits the target.
pub spec fn would_fill(
  archive: Archive,
  steering: Steering,
  target: Frame,
  kind: Str,
  ids: [Text],
) -> Bool {
  archive.kinds.row((target.instrument, kind)) is some(rule)
    and ids.size == rule.frames
    and has_no_repeats(ids)
    and every id in ids { suits(archive, steering, target, kind, rule.matching, id) }
}

// Some stored frames, by their ids.
pub spec data Group { frames: SpecMap<Text, Frame> }

// Each need of each frame in the group can be filled from within it.
pub spec fn is_complete_set(archive: Archive, steering: Steering, group: Group) -> Bool {
  every id: Text {
    if group.frames.has(id) {
      archive.frames.row(id) is some(frame)
        and archive.kinds.row((frame.instrument, frame.kind)) is some(own)
        and every kind in own.needs {
          any ids: [Text] {
            would_fill(archive, steering, frame, kind, ids)
              and every each in ids { group.frames.has(each) }
          }
        }
    }
  }
}

// Some choice of suitable references, at every level, would make the frame's set complete.
pub spec fn is_ready(archive: Archive, steering: Steering, id: Text) -> Bool {
  opaque
  any group: Group {
    group.frames.has(id) and is_complete_set(archive, steering, group)
  }
}

// Some choice of suitable references would make the selection's set complete.
pub spec fn can_be_completed(archive: Archive, steering: Steering, selected: [Text]) -> Bool {
  any group: Group {
    is_complete_set(archive, steering, group) and every id in selected { group.frames.has(id) }
  }
}

// At least the required number of the frames that suit the target are ready.
pub spec fn has_enough_ready(
  archive: Archive,
  steering: Steering,
  target: Frame,
  kind: Str,
) -> Bool {
  any ids: [Text] {
    would_fill(archive, steering, target, kind, ids)
      and every id in ids { is_ready(archive, steering, id) }
  }
}

// These are the kinds of which too few ready frames suit the frame, in the order of its needs.
pub spec fn are_lacks(archive: Archive, steering: Steering, id: Text, lacks: [Text]) -> Bool {
  archive.frames.row(id) is some(frame)
    and archive.kinds.row((frame.instrument, frame.kind)) is some(own)
    and lacks == own.needs.filter(kind => not has_enough_ready(archive, steering, frame, kind))
}

// This is the definition that users are given: a frame is ready if, for each kind that it needs, at
// least the required number of the frames that suit it are ready.
pub proof fn ready_means_enough_are(
  archive: Archive,
  steering: Steering,
  id: Text,
  frame: Frame,
  own: Kind,
) {
  require archive.frames.row(id) == frame, archive.kinds.row((frame.instrument, frame.kind)) == own
  claim is_ready(archive, steering, id)
    == every kind in own.needs { has_enough_ready(archive, steering, frame, kind) }

  prove if has_ready_references(archive, steering, id) { is_ready(archive, steering, id) } by {
    ready_references_make_ready(archive, steering, id)
  }
}

spec fn has_ready_references(archive: Archive, steering: Steering, id: Text) -> Bool {
  archive.frames.row(id) is some(frame)
    and archive.kinds.row((frame.instrument, frame.kind)) is some(own)
    and every kind in own.needs { has_enough_ready(archive, steering, frame, kind) }
}

// All the ready frames together are a complete set, and still are with this one added.
proof fn ready_references_make_ready(archive: Archive, steering: Steering, id: Text) {
  require has_ready_references(archive, steering, id)
  claim is_ready(archive, steering, id)

  group = Group {
    frames: archive.frames.contents()
      .filter((each, _) => each == id or is_ready(archive, steering, each)),
  }

  prove every each: Text {
    if is_ready(archive, steering, each) { group.frames.has(each) }
  }

  prove every each: Text {
    if group.frames.has(each) { has_ready_references(archive, steering, each) }
  }
}

// Its frames, delivered or not, fill each other's needs.
pub proof fn full_manifest_is_a_complete_set(
  archive: Archive,
  steering: Steering,
  selected: [Text],
  manifest: Manifest,
) {
  require is_manifest_for(archive, steering, selected, manifest), is_full(manifest)
  claim can_be_completed(archive, steering, selected)

  group = Group { frames: archive.frames.contents().filter((id, _) => manifest.frames.has(id)) }
  prove every id, _ in manifest.frames { group.frames.has(id) }
  prove every id, needs in manifest.frames {
    if archive.frames.row(id) is some(frame) {
      every need in needs {
        would_fill(archive, steering, frame, need.kind, need.chosen)
          and every each in need.chosen { group.frames.has(each) }
      }
    }
  }

  prove is_complete_set(archive, steering, group)
}

// Each frame is ready, since it was selected, or chosen for an earlier one that is.
pub proof fn ready_frames_leave_nothing_short(
  archive: Archive,
  steering: Steering,
  selected: [Text],
  manifest: Manifest,
) {
  require steering.prefer is :complete, can_be_completed(archive, steering, selected)
  require are_matched(archive, steering, manifest.frames), are_all_needed(selected, manifest.frames)
  claim is_full(manifest)

  first_frames_are_ready(archive, steering, selected, manifest, manifest.frames.size)
}

spec fn are_met_by_ready(archive: Archive, steering: Steering, needs: [Need]) -> Bool {
  every need in needs {
    not is_short(need) and every id in need.chosen { is_ready(archive, steering, id) }
  }
}

proof fn first_frames_are_ready(
  archive: Archive,
  steering: Steering,
  selected: [Text],
  manifest: Manifest,
  count: Int,
) {
  require steering.prefer is :complete, every id in selected { is_ready(archive, steering, id) }
  require are_matched(archive, steering, manifest.frames), are_all_needed(selected, manifest.frames)
  require 0 <= count <= manifest.frames.size
  claim every i in 0..count {
    are_met_by_ready(archive, steering, manifest.frames.entry_list()[i].value)
  }

  decreases count

  if count > 0 {
    first_frames_are_ready(archive, steering, selected, manifest, count - 1)
    entry = manifest.frames.entry_list()[count - 1]

    // It was selected, or chosen for an earlier frame.
    prove is_ready(archive, steering, entry.key)
    if archive.frames.row(entry.key) is some(frame) {
      ready_frame_gets_ready_ones(archive, steering, entry.key, frame, entry.value)
    }
  }
}

proof fn ready_frame_gets_ready_ones(
  archive: Archive,
  steering: Steering,
  id: Text,
  frame: Frame,
  needs: [Need],
) {
  require steering.prefer is :complete, is_ready(archive, steering, id)
  require archive.frames.row(id) == frame, covers_needs(archive, steering, frame, needs)
  claim are_met_by_ready(archive, steering, needs)

  if archive.kinds.row((frame.instrument, frame.kind)) is some(own) {
    prove every i in 0..needs.size {
      not is_short(needs[i]) and every each in needs[i].chosen { is_ready(archive, steering, each) }
    } by {
      enough_ready_fill_a_need(archive, steering, frame, own.needs[i], needs[i])
    }
  }
}

// If one of the ready frames was left out, the need is full of frames that are no worse. If none
// was, it has no room for any other.
proof fn enough_ready_fill_a_need(
  archive: Archive,
  steering: Steering,
  target: Frame,
  kind: Str,
  need: Need,
) {
  require steering.prefer is :complete, has_enough_ready(archive, steering, target, kind)
  require follows_rule(archive, steering, target, kind, need)
  claim not is_short(need) and every id in need.chosen { is_ready(archive, steering, id) }

  prove every ids: [Text] {
    if would_fill(archive, steering, target, kind, ids)
        and every id in ids { is_ready(archive, steering, id) } {
      not is_short(need) and every id in need.chosen { is_ready(archive, steering, id) }
    }
  } by {
    if every id in ids { need.chosen.has(id) } { pigeonhole(ids, id => id, need.chosen) }
  }
}
