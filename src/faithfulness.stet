// What it means for a reply to show a manifest faithfully. Like suitability.stet's, these
// definitions are only for claims.
import ./archive { Archive }
import ./completeness { are_broken, are_withdrawn, delivers, is_full, is_short, is_unspoiled }
import ./frame_routes { is_view_of }
import ./manifest { Manifest }
import ./manifest_view {
  FileView, LeftOutView, ManifestView, PassedOverView, References, ShortageView,
}
import ./matcher { Need }
import ./state { State }
import ./suitability { end_of, has_no_repeats }

// The reply lists each frame of the set once, as delivered or as left out, and tells the truth
// about the whole set as of now.
pub spec fn shows_manifest(reply: ManifestView, state: State, manifest: Manifest) -> Bool {
  reply.complete == (is_full(manifest) and is_unspoiled(state.archive, manifest))
    and reply.exposures == manifest.exposures
    and reply.prefer == manifest.prefer
    and reply.exclude == manifest.exclude
    and reply.have == manifest.have
    and are_lacking(state.archive, manifest, reply.lacking)
    and are_passed_over(manifest, reply.passed_over)
    and are_withdrawn(state.archive, manifest, reply.withdrawn)
    and are_broken(state.archive, manifest, reply.invalidated)
    and reply.total_bytes == reply.files.sum(file => file.frame.value.bytes)
    and are_delivered(state, manifest, reply.files)
    and are_left_out(manifest, reply.left_out)
}

pub spec fn are_delivered(state: State, manifest: Manifest, shown: [FileView]) -> Bool {
  (every file in shown {
    id = file.frame.value.id
    delivers(manifest, id)
      and manifest.frames.get(id) is some(needs)
      and shows_file(file, state, id, needs)
  })
    and (every id, _ in manifest.frames {
      if delivers(manifest, id) {
        any file in shown { file.frame.value.id == id }
      }
    })
    and has_no_repeats(shown.map(file => file.frame.value.id))
}

// The files come in the order that the manifest has them in.
pub spec fn are_in_set_order(manifest: Manifest, shown: [FileView]) -> Bool {
  shown.map(file => file.frame.value.id)
    == manifest.frames.keys().filter(id => delivers(manifest, id))
}

pub spec fn are_left_out(manifest: Manifest, shown: [LeftOutView]) -> Bool {
  (every each in shown {
    not delivers(manifest, each.frame)
      and manifest.frames.get(each.frame) is some(needs)
      and are_references(needs, each.references)
  })
    and (every id, _ in manifest.frames {
      if not delivers(manifest, id) {
        any each in shown { each.frame == id }
      }
    })
    and has_no_repeats(shown.map(each => each.frame))
}

// There's an entry for each need that's short, and for no other.
spec fn are_lacking(archive: Archive, manifest: Manifest, shown: [ShortageView]) -> Bool {
  (every each in shown {
    manifest.frames.get(each.frame) is some(needs)
      and any need in needs { is_short(need) and shows_shortage(each, archive, need) }
  })
    and every frame, needs in manifest.frames {
      every need in needs {
        if is_short(need) {
          any each in shown { each.frame == frame and shows_shortage(each, archive, need) }
        }
      }
    }
}

pub spec fn shows_shortage(shown: ShortageView, archive: Archive, need: Need) -> Bool {
  shown.kind == need.kind
    and shown.required == need.required
    and shown.found == need.chosen.size
    and shown.matching == need.matching
    and shown.period.value == need.period
    and archive.frames.row(shown.frame) is some(frame)
    and shown.interrupted == (need.period.next_change is some(at) and at <= end_of(frame))
}

// There's an entry for each delivered file's need that passed over a frame, and for no other.
pub spec fn are_passed_over(manifest: Manifest, shown: [PassedOverView]) -> Bool {
  (every each in shown {
    delivers(manifest, each.frame)
      and manifest.frames.get(each.frame) is some(needs)
      and any need in needs { shows_passed_over(each, need) }
  })
    and every frame, needs in manifest.frames {
      every need in needs {
        if delivers(manifest, frame) and need.passed_over is not none {
          any each in shown { each.frame == frame and shows_passed_over(each, need) }
        }
      }
    }
}

spec fn shows_passed_over(shown: PassedOverView, need: Need) -> Bool {
  shown.kind == need.kind and need.passed_over == shown.passed.value
}

pub spec fn shows_file(shown: FileView, state: State, id: Text, needs: [Need]) -> Bool {
  is_view_of(state, id, shown.frame.value) and are_references(needs, shown.references)
}

// It has the kinds that a frame needs, each with the frames that were chosen for it.
pub spec fn are_references(needs: [Need], references: References) -> Bool {
  (every need in needs { references.has(need.kind) }) and every kind, ids in references {
    any need in needs { need.kind == kind and need.chosen == ids }
  }
}
