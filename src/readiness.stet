// What it means for a frame to be ready. Like suitability.stet's, these definitions are only for
// claims.
import ./archive { Archive }
import ./frame { Frame }
import ./steering { Steering }
import ./suitability { has_no_repeats, suits }

// These are as many frames as the curators require of the kind, and each suits the target.
pub spec fn would_fill(
  archive: Archive,
  steering: Steering,
  target: Frame,
  kind: Str,
  ids: [Text],
) -> Bool {
  archive.kinds.row((target.instrument, kind)) is some(rule)
    and ids.size == rule.frames
    and has_no_repeats(ids)
    and every id in ids { suits(archive, steering, target, kind, rule.matching, id) }
}

pub spec data Group { ids: List<Text> }

// Each need of each frame in the group can be filled from within it.
pub spec fn is_complete_set(archive: Archive, steering: Steering, group: Group) -> Bool {
  every id in group.ids {
    archive.frames.row(id) is some(frame)
      and archive.kinds.row((frame.instrument, frame.kind)) is some(own)
      and every kind in own.needs {
        any ids: [Text] {
          would_fill(archive, steering, frame, kind, ids)
            and every each in ids { group.ids.has(each) }
        }
      }
  }
}

// Some choice of suitable references, at every level, would make the frame's set complete.
pub spec fn is_ready(archive: Archive, steering: Steering, id: Text) -> Bool {
  opaque
  any group: Group {
    group.ids.has(id) and is_complete_set(archive, steering, group)
  }
}

// At least the required number of the frames that suit the target are ready.
pub spec fn has_enough_ready(
  archive: Archive,
  steering: Steering,
  target: Frame,
  kind: Str,
) -> Bool {
  any ids: [Text] {
    would_fill(archive, steering, target, kind, ids)
      and every id in ids { is_ready(archive, steering, id) }
  }
}

// These are the kinds of which too few ready frames suit the frame, in the order of its needs.
pub spec fn are_lacks(archive: Archive, steering: Steering, id: Text, lacks: [Text]) -> Bool {
  archive.frames.row(id) is some(frame)
    and archive.kinds.row((frame.instrument, frame.kind)) is some(own)
    and lacks == own.needs.filter(kind => not has_enough_ready(archive, steering, frame, kind))
}
