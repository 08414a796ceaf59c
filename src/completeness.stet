// What a manifest should hold, when it's complete, and what a true account of it says. Like
// suitability.stet's, these definitions are only for claims.
import ./archive { Archive }
import ./manifest { Account, BrokenMatch, Manifest, Refusal, Shortage }
import ./matcher { Need }
import ./steering { Steering }
import ./suitability { covers_needs, has_no_repeats, is_unchanged }

pub type Frames = Map<Text, List<Need>>

pub spec fn chooses(needs: [Need], id: Text) -> Bool {
  any need in needs { need.chosen.has(id) }
}

// Each frame was selected, or was chosen for a frame that's listed before it. So however far down
// it is, a chain of choices leads to it from the selection.
pub spec fn are_all_needed(selected: [Text], frames: Frames) -> Bool {
  listed = frames.entry_list()
  every i in 0..listed.size {
    selected.has(listed[i].key) or any j in 0..i { chooses(listed[j].value, listed[i].key) }
  }
}

// Each frame has the needs and the references that the curators' rules give it.
pub spec fn are_matched(archive: Archive, steering: Steering, frames: Frames) -> Bool {
  every id, needs in frames {
    archive.frames.row(id) is some(frame) and covers_needs(archive, steering, frame, needs)
  }
}

// No level is left out, since each reference is a frame with needs of its own.
pub spec fn has_every_level(frames: Frames) -> Bool {
  every _, needs in frames {
    every need in needs {
      every id in need.chosen { frames.has(id) }
    }
  }
}

pub spec fn delivers(manifest: Manifest, id: Text) -> Bool {
  manifest.frames.has(id) and not manifest.left_out.has(id)
}

// It leaves out the frames of its set that the astronomer has and didn't select, and no others.
pub spec fn delivers_what_is_missing(manifest: Manifest) -> Bool {
  Manifest { exposures, frames, have, left_out, .. } = manifest
  every id: Text {
    left_out.has(id) == (frames.has(id) and have.has(id) and not exposures.has(id))
  }
}

pub spec fn size_of(frames: Frames) -> Int { frames.values().sum(needs => size_of_frame(needs)) }

// The size that a manifest of these frames would have if it didn't keep those that are left out.
pub spec fn delivered_size(steering: Steering, selected: [Text], frames: Frames) -> Int {
  steering.exclude.size + steering.have.size + frames.entry_list().sum(entry => {
    if selected.has(entry.key) or not steering.have.has(entry.key) {
      size_of_frame(entry.value)
    } else {
      0
    }
  })
}

// The limit is on what's delivered. With what's left out, a manifest may be twice as large.
pub spec fn is_small_enough(delivered: Int, whole: Int, max_size: Int) -> Bool {
  delivered <= max_size and whole <= 2 * max_size
}

spec fn size_of_frame(needs: [Need]) -> Int { 1 + needs.sum(need => size_of_need(need)) }

spec fn size_of_need(need: Need) -> Int {
  if need.passed_over is none { 1 + need.chosen.size } else { 2 + need.chosen.size }
}

// It has its exposures and each reference that was chosen, at every level, and nothing else. None
// of them was excluded, and the right ones are delivered.
pub spec fn is_whole(manifest: Manifest) -> Bool {
  Manifest { exposures, frames, size, exclude, have, .. } = manifest
  (every id in exposures { frames.has(id) })
    and has_no_repeats(exposures)
    and has_every_level(frames)
    and are_all_needed(exposures, frames)
    and delivers_what_is_missing(manifest)
    and (every id in exclude { not frames.has(id) })
    and size == exclude.size + have.size + size_of(frames)
}

// The manifest has all that this selection calls for, and nothing else.
pub spec fn is_manifest_for(
  archive: Archive,
  steering: Steering,
  selected: [Text],
  manifest: Manifest,
) -> Bool {
  (every id in selected { manifest.exposures.has(id) })
    and (every id in manifest.exposures { selected.has(id) })
    and manifest.prefer == steering.prefer
    and manifest.exclude == steering.exclude.keys()
    and manifest.have == steering.have.keys()
    and are_matched(archive, steering, manifest.frames)
    and is_whole(manifest)
}

// What the refusal says is so.
pub spec fn is_fair(
  archive: Archive,
  steering: Steering,
  selected: [Text],
  max_size: Int,
  refusal: Refusal,
) -> Bool {
  match refusal {
    :selected_and_excluded(id) => selected.has(id) and steering.exclude.has(id)
    :unknown(id) => (selected.has(id) or steering.exclude.has(id) or steering.have.has(id))
      and archive.frames.row(id) is none
    :withdrawn(id) => selected.has(id) and archive.withdrawals.row(id) is not none
    :too_large => any part: Frames {
      whole = steering.exclude.size + steering.have.size + size_of(part)
      are_all_needed(selected, part)
        and are_matched(archive, steering, part)
        and not is_small_enough(delivered_size(steering, selected, part), whole, max_size)
    }
  }
}

pub spec fn is_short(need: Need) -> Bool { need.chosen.size < need.required }

// Every level has its required number of frames.
pub spec fn is_full(manifest: Manifest) -> Bool {
  every _, needs in manifest.frames {
    every need in needs { not is_short(need) }
  }
}

// No change that invalidates `kind` has been logged between the two frames.
pub spec fn still_matches(archive: Archive, kind: Str, frame: Text, reference: Text) -> Bool {
  archive.frames.row(frame) is some(target)
    and archive.frames.row(reference) is some(chosen)
    and is_unchanged(archive, kind, target, chosen)
}

pub spec fn crosses_no_change(archive: Archive, manifest: Manifest) -> Bool {
  every frame, needs in manifest.frames {
    every need in needs {
      every id in need.chosen { still_matches(archive, need.kind, frame, id) }
    }
  }
}

pub spec fn is_unspoiled(archive: Archive, manifest: Manifest) -> Bool {
  crosses_no_change(archive, manifest)
    and every id, _ in manifest.frames { archive.withdrawals.row(id) is none }
}

// Each of these is one of the manifest's needs that's short, and none is left out.
pub spec fn are_shortages(manifest: Manifest, found: [Shortage]) -> Bool {
  (every each in found {
    is_short(each.need) and manifest.frames.get(each.frame) is some(needs) and needs.has(each.need)
  })
    and every frame, needs in manifest.frames {
      every need in needs {
        if is_short(need) { found.has(Shortage { frame, need }) }
      }
    }
}

// Each of these is one of the manifest's frames that's been withdrawn, and none is left out.
pub spec fn are_withdrawn(archive: Archive, manifest: Manifest, found: [Text]) -> Bool {
  every id: Text {
    found.has(id) == (manifest.frames.has(id) and archive.withdrawals.row(id) is not none)
  }
}

// Each of these is one of the manifest's matches that a change has parted, and none is left out.
pub spec fn are_broken(archive: Archive, manifest: Manifest, found: [BrokenMatch]) -> Bool {
  (every each in found {
    manifest.frames.get(each.frame) is some(needs) and any need in needs {
      need.chosen.has(each.reference)
        and not still_matches(archive, need.kind, each.frame, each.reference)
    }
  })
    and every frame, needs in manifest.frames {
      every need in needs {
        every reference in need.chosen {
          still_matches(archive, need.kind, frame, reference)
            or found.has(BrokenMatch { frame, reference })
        }
      }
    }
}

pub spec fn is_account(archive: Archive, manifest: Manifest, account: Account) -> Bool {
  are_shortages(manifest, account.lacking)
    and are_withdrawn(archive, manifest, account.withdrawn)
    and are_broken(archive, manifest, account.invalidated)
}
