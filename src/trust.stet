// Proves that a reply which shows a right manifest faithfully can be trusted. Nothing calls this.
import ./archive { Archive }
import ./completeness { delivers, is_full, is_manifest_for, is_short, still_matches }
import ./faithfulness { are_references, shows_manifest }
import ./manifest { Manifest }
import ./manifest_view { FileView, ManifestView }
import ./matcher { Need }
import ./readiness { can_be_completed, full_manifest_is_a_complete_set }
import ./state { State }
import ./steering { Steering }
import ./suitability { covers_needs, has_no_repeats, suits }

// The harms, from the side of an astronomer who sees only the reply: a file is missing, comes twice
// or is one that they excluded or have, or they're told that a set is complete and then can't
// calibrate it, even if that's for want of something below a frame that they have.
// `searched` is the archive as it was when the manifest was made.
pub proof fn reply_can_be_trusted(
  searched: Archive,
  steering: Steering,
  selected: [Text],
  manifest: Manifest,
  state: State,
  reply: ManifestView,
) {
  require is_manifest_for(searched, steering, selected, manifest),
    shows_manifest(reply, state, manifest)
  claim every id in selected { lists(reply, id) }
  claim every id in steering.exclude { not lists(reply, id) }
  claim every id in steering.have { selected.has(id) or not lists(reply, id) }
  claim every file in reply.files {
    every _, ids in file.references {
      every id in ids { lists(reply, id) or leaves_out(reply, id) }
    }
  }

  claim every each in reply.left_out {
    steering.have.has(each.frame) and every _, ids in each.references {
      every id in ids { lists(reply, id) or leaves_out(reply, id) }
    }
  }

  claim if reply.complete { can_be_completed(searched, steering, selected) }
  claim has_no_repeats(reply.files.map(file => file.frame.value.id))
  claim if reply.complete {
    reply.lacking.is_empty() and every file in reply.files {
      can_calibrate(reply, searched, steering, state.archive, file)
    }
  }

  prove every id: Text { lists(reply, id) == delivers(manifest, id) }
  prove every id: Text { leaves_out(reply, id) == manifest.left_out.has(id) }
  prove every id: Text { manifest.have.has(id) == steering.have.has(id) }

  if is_full(manifest) {
    full_manifest_is_a_complete_set(searched, steering, selected, manifest)
  }

  if reply.complete {
    prove every file in reply.files {
      can_calibrate(reply, searched, steering, state.archive, file)
    } by {
      id = file.frame.value.id
      full_needs_calibrate(searched, steering, state, reply, file, manifest.frames[id])
    }
  }
}

proof fn full_needs_calibrate(
  searched: Archive,
  steering: Steering,
  state: State,
  reply: ManifestView,
  file: FileView,
  needs: [Need],
) {
  require file.frame.value.withdrawn is none, are_references(needs, file.references)
  require searched.frames.row(file.frame.value.id) is some(frame)
    and covers_needs(searched, steering, frame, needs)
  require every need in needs {
    not is_short(need) and every id in need.chosen {
      (lists(reply, id) or leaves_out(reply, id))
        and still_matches(state.archive, need.kind, file.frame.value.id, id)
    }
  }

  claim can_calibrate(reply, searched, steering, state.archive, file)
}

spec fn lists(reply: ManifestView, id: Text) -> Bool {
  any file in reply.files { file.frame.value.id == id }
}

spec fn leaves_out(reply: ManifestView, id: Text) -> Bool {
  any each in reply.left_out { each.frame == id }
}

// The file has as many references of each kind as the curators asked for, and all can be used.
// The reply accounts for each of them, as delivered or as left out.
spec fn can_calibrate(
  reply: ManifestView,
  searched: Archive,
  steering: Steering,
  now: Archive,
  file: FileView,
) -> Bool {
  id = file.frame.value.id
  file.frame.value.withdrawn is none
    and searched.frames.row(id) is some(frame)
    and searched.kinds.row((frame.instrument, frame.kind)) is some(own)
    and every kind in own.needs {
      searched.kinds.row((frame.instrument, kind)) is some(rule)
        and file.references.get(kind) is some(ids)
        and ids.size == rule.frames
        and has_no_repeats(ids)
        and every each in ids {
          (lists(reply, each) or leaves_out(reply, each))
            and suits(searched, steering, frame, kind, rule.matching, each)
            and still_matches(now, kind, id, each)
        }
    }
}
