// What it means for a manifest to be complete, and for an account of it to be true. Like
// suitability.stet's, these definitions are only for claims.
import ./archive { Archive }
import ./manifest { Account, BrokenMatch, Manifest, Shortage }
import ./matcher { Need }
import ./suitability { is_unchanged }

pub spec fn is_short(need: Need) -> Bool { need.chosen.size < need.required }

// Every level has its required number of frames.
pub spec fn is_full(manifest: Manifest) -> Bool {
  every _, needs in manifest.files {
    every need in needs { not is_short(need) }
  }
}

// No change that invalidates `kind` has been logged between the two frames.
pub spec fn still_matches(archive: Archive, kind: Str, frame: Text, reference: Text) -> Bool {
  archive.frames.row(frame) is some(target)
    and archive.frames.row(reference) is some(chosen)
    and is_unchanged(archive, kind, target, chosen)
}

pub spec fn crosses_no_change(archive: Archive, manifest: Manifest) -> Bool {
  every frame, needs in manifest.files {
    every need in needs {
      every id in need.chosen { still_matches(archive, need.kind, frame, id) }
    }
  }
}

pub spec fn is_unspoiled(archive: Archive, manifest: Manifest) -> Bool {
  crosses_no_change(archive, manifest)
    and every id, _ in manifest.files { archive.withdrawals.row(id) is none }
}

// Each of these is one of the manifest's needs that's short, and none is left out.
pub spec fn are_shortages(manifest: Manifest, found: [Shortage]) -> Bool {
  (every each in found {
    is_short(each.need) and manifest.files.get(each.frame) is some(needs) and needs.has(each.need)
  })
    and every frame, needs in manifest.files {
      every need in needs {
        if is_short(need) { found.has(Shortage { frame, need }) }
      }
    }
}

// Each of these is one of the manifest's files that's been withdrawn, and none is left out.
pub spec fn are_withdrawn(archive: Archive, manifest: Manifest, found: [Text]) -> Bool {
  every id: Text {
    found.has(id) == (manifest.files.has(id) and archive.withdrawals.row(id) is not none)
  }
}

// Each of these is one of the manifest's matches that a change has parted, and none is left out.
pub spec fn are_broken(archive: Archive, manifest: Manifest, found: [BrokenMatch]) -> Bool {
  (every each in found {
    manifest.files.get(each.frame) is some(needs) and any need in needs {
      need.chosen.has(each.reference)
        and not still_matches(archive, need.kind, each.frame, each.reference)
    }
  })
    and every frame, needs in manifest.files {
      every need in needs {
        every reference in need.chosen {
          still_matches(archive, need.kind, frame, reference)
            or found.has(BrokenMatch { frame, reference })
        }
      }
    }
}

pub spec fn is_account(archive: Archive, manifest: Manifest, account: Account) -> Bool {
  are_shortages(manifest, account.lacking)
    and are_withdrawn(archive, manifest, account.withdrawn)
    and are_broken(archive, manifest, account.invalidated)
}
