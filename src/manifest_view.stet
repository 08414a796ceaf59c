// A manifest as it's sent to an astronomer. faithfulness.stet has the terms of its claims.
import format { Flat }
import json { Json }
import ./archive { Archive }
import ./completeness { is_account, is_full, is_unspoiled }
import ./faithfulness {
  are_delivered, are_in_set_order, are_left_out, are_passed_over, are_references, shows_file,
  shows_manifest, shows_shortage,
}
import ./frame_routes { FrameView }
import ./kind { Matching }
import ./manifest { Account, BrokenMatch, Manifest, Shortage }
import ./matcher { Need, PassedOver, Period }
import ./saved_manifest { SavedManifest }
import ./state { State }
import ./steering { Preference }
import ./suitability { has_no_repeats }

pub data ManifestView is Json {
  id: Text,
  made_at: Moment,
  complete: Bool,
  exposures: List<Text>,
  prefer: Preference,
  exclude: List<Text>,
  have: List<Text>,
  lacking: List<ShortageView>,
  passed_over: List<PassedOverView>,
  withdrawn: List<Text>,
  invalidated: List<BrokenMatch>,
  total_bytes: Int,
  files: List<FileView>,
  left_out: List<LeftOutView>,
}

// The ids that were chosen for a frame, by kind.
pub type References = Map<Text, List<Text>>

// `path` is where to save the file, since two nights' files often have the same name.
pub data FileView is Json { frame: Flat<FrameView>, path: Text, references: References }

// A frame of the set that isn't delivered.
pub data LeftOutView is Json { frame: Text, references: References }

// It's `interrupted` if the next change came before the frame had ended, so that nothing can suit.
pub data ShortageView is Json {
  frame: Text,
  kind: Text,
  required: Int,
  found: Int,
  matching: Matching,
  period: Flat<Period>,
  interrupted: Bool,
}

pub data PassedOverView is Json { frame: Text, kind: Text, passed: Flat<PassedOver> }

// It takes the account, which is slow to work out, since one caller has it already.
pub fn view(state: State, id: Str, saved: SavedManifest, account: Account) -> ManifestView {
  proved require is_account(state.archive, saved.manifest, account)
  claim result.id == id
    and result.made_at == saved.made_at
    and shows_manifest(result, state, saved.manifest)
  claim are_in_set_order(saved.manifest, result.files)

  prove account.is_complete()
    == (is_full(saved.manifest) and is_unspoiled(state.archive, saved.manifest))

  files = files_in(state, saved.manifest)
  ManifestView {
    id,
    made_at: saved.made_at,
    complete: account.is_complete(),
    exposures: saved.manifest.exposures,
    prefer: saved.manifest.prefer,
    exclude: saved.manifest.exclude,
    have: saved.manifest.have,
    lacking: account.lacking.map(shortage => shortage_view(state.archive, shortage)),
    passed_over: passed_over_in(saved.manifest),
    withdrawn: account.withdrawn,
    invalidated: account.invalidated,
    total_bytes: files.sum(file => file.frame.value.bytes),
    files,
    left_out: left_out_of(saved.manifest),
  }
}

fn files_in(state: State, manifest: Manifest) -> List<FileView> {
  claim are_delivered(state, manifest, result) and are_in_set_order(manifest, result)

  ids = manifest.frames.keys().filter(id => not manifest.left_out.has(id))
  prove has_no_repeats(ids)
  ids.map(id => file_view(state, id, manifest.frames[id]))
}

fn left_out_of(manifest: Manifest) -> List<LeftOutView> {
  claim are_left_out(manifest, result)

  ids = manifest.frames.keys().filter(id => manifest.left_out.has(id))
  prove has_no_repeats(ids)
  ids.map(id => LeftOutView { frame: id, references: references_in(manifest.frames[id]) })
}

fn file_view(state: State, id: Str, needs: [Need]) -> FileView {
  claim shows_file(result, state, id, needs)

  frame = frame_routes.view(state, id)
  path = "{frame.instrument}/{frame.kind}/{id}-{frame.name}"
  FileView { frame: Flat { value: frame }, path, references: references_in(needs) }
}

fn references_in(needs: [Need]) -> References {
  claim are_references(needs, result)

  Map.of(needs, need => (need.kind, need.chosen))
}

fn shortage_view(archive: Archive, shortage: Shortage) -> ShortageView {
  claim result.frame == shortage.frame and shows_shortage(result, archive, shortage.need)

  Need { kind, required, matching, period, chosen, .. } = shortage.need
  end = archive.frame(shortage.frame).end()
  ShortageView {
    frame: shortage.frame,
    kind,
    required,
    found: chosen.size,
    matching,
    period: Flat { value: period },
    interrupted: period.next_change is some(at) and at <= end,
  }
}

fn passed_over_in(manifest: Manifest) -> List<PassedOverView> {
  claim are_passed_over(manifest, result)

  var shown = List<PassedOverView>()
  for frame, needs in manifest.frames {
    if manifest.left_out.has(frame) { continue }
    for need in needs {
      if need.passed_over is some(passed) {
        shown.push(PassedOverView { frame, kind: need.kind, passed: Flat { value: passed } })
      }
    }
  }

  shown
}
