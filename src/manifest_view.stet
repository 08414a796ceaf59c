// A manifest as it's sent to an astronomer.
import format { Flat }
import json { Json }
import ./archive { Archive }
import ./completeness {
  are_broken, are_withdrawn, delivers, is_account, is_full, is_manifest_for, is_short, is_unspoiled,
  still_matches,
}
import ./frame_routes { FrameView, is_view_of }
import ./kind { Matching }
import ./manifest { Account, BrokenMatch, Manifest, Shortage }
import ./matcher { Need, PassedOver, Period }
import ./readiness { can_be_completed, full_manifest_is_a_complete_set }
import ./saved_manifest { SavedManifest }
import ./state { State }
import ./steering { Preference, Steering }
import ./suitability { covers_needs, end_of, has_no_repeats, suits }

pub data ManifestView is Json {
  id: Text,
  made_at: Moment,
  complete: Bool,
  exposures: List<Text>,
  prefer: Preference,
  exclude: List<Text>,
  have: List<Text>,
  lacking: List<ShortageView>,
  passed_over: List<PassedOverView>,
  withdrawn: List<Text>,
  invalidated: List<BrokenMatch>,
  total_bytes: Int,
  files: List<FileView>,
  left_out: List<LeftOutView>,
}

// The ids that were chosen for a frame, by kind.
pub type References = Map<Text, List<Text>>

// `path` is where to save the file, since two nights' files often have the same name.
pub data FileView is Json { frame: Flat<FrameView>, path: Text, references: References }

// A frame of the set that isn't delivered.
pub data LeftOutView is Json { frame: Text, references: References }

// It's `interrupted` if the next change came before the frame had ended, so that nothing can suit.
pub data ShortageView is Json {
  frame: Text,
  kind: Text,
  required: Int,
  found: Int,
  matching: Matching,
  period: Flat<Period>,
  interrupted: Bool,
}

pub data PassedOverView is Json { frame: Text, kind: Text, passed: Flat<PassedOver> }

// The reply lists each frame of the set once, as delivered or as left out, and tells the truth
// about the whole set as of now.
pub spec fn ManifestView.shows(self, state: State, manifest: Manifest) -> Bool {
  @complete == (is_full(manifest) and is_unspoiled(state.archive, manifest))
    and @exposures == manifest.exposures
    and @prefer == manifest.prefer
    and @exclude == manifest.exclude
    and @have == manifest.have
    and @shows_shortages(state.archive, manifest)
    and are_passed_over(manifest, @passed_over)
    and are_withdrawn(state.archive, manifest, @withdrawn)
    and are_broken(state.archive, manifest, @invalidated)
    and @total_bytes == @files.sum(file => file.frame.value.bytes)
    and are_delivered(state, manifest, @files)
    and are_left_out(manifest, @left_out)
}

spec fn are_delivered(state: State, manifest: Manifest, shown: [FileView]) -> Bool {
  (every file in shown {
    id = file.frame.value.id
    delivers(manifest, id)
      and manifest.frames.get(id) is some(needs)
      and file.shows(state, id, needs)
  })
    and (every id, _ in manifest.frames {
      if delivers(manifest, id) {
        any file in shown { file.frame.value.id == id }
      }
    })
    and has_no_repeats(shown.map(file => file.frame.value.id))
}

spec fn are_left_out(manifest: Manifest, shown: [LeftOutView]) -> Bool {
  (every each in shown {
    not delivers(manifest, each.frame)
      and manifest.frames.get(each.frame) is some(needs)
      and are_references(needs, each.references)
  })
    and (every id, _ in manifest.frames {
      if not delivers(manifest, id) {
        any each in shown { each.frame == id }
      }
    })
    and has_no_repeats(shown.map(each => each.frame))
}

// `lacking` has each need that's short, and no other.
spec fn ManifestView.shows_shortages(self, archive: Archive, manifest: Manifest) -> Bool {
  (every each in @lacking {
    manifest.frames.get(each.frame) is some(needs)
      and any need in needs { is_short(need) and each.shows(archive, need) }
  })
    and every frame, needs in manifest.frames {
      every need in needs {
        if is_short(need) {
          any each in @lacking { each.frame == frame and each.shows(archive, need) }
        }
      }
    }
}

spec fn ShortageView.shows(self, archive: Archive, need: Need) -> Bool {
  @kind == need.kind
    and @required == need.required
    and @found == need.chosen.size
    and @matching == need.matching
    and @period.value == need.period
    and archive.frames.row(@frame) is some(frame)
    and @interrupted == (need.period.next_change is some(at) and at <= end_of(frame))
}

// There's an entry for each delivered file's need that passed over a frame, and for no other.
spec fn are_passed_over(manifest: Manifest, shown: [PassedOverView]) -> Bool {
  (every each in shown {
    delivers(manifest, each.frame)
      and manifest.frames.get(each.frame) is some(needs)
      and any need in needs { each.shows(need) }
  })
    and every frame, needs in manifest.frames {
      every need in needs {
        if delivers(manifest, frame) and need.passed_over is not none {
          any each in shown { each.frame == frame and each.shows(need) }
        }
      }
    }
}

spec fn PassedOverView.shows(self, need: Need) -> Bool {
  @kind == need.kind and need.passed_over == @passed.value
}

spec fn FileView.shows(self, state: State, id: Text, needs: [Need]) -> Bool {
  is_view_of(state, id, @frame.value) and are_references(needs, @references)
}

// It has the kinds that a frame needs, each with the frames that were chosen for it.
spec fn are_references(needs: [Need], references: References) -> Bool {
  (every need in needs { references.has(need.kind) }) and every kind, ids in references {
    any need in needs { need.kind == kind and need.chosen == ids }
  }
}

// It takes the account, which is slow to work out, since one caller has it already.
pub fn view(state: State, id: Str, saved: SavedManifest, account: Account) -> ManifestView {
  proved require is_account(state.archive, saved.manifest, account)
  claim result.id == id and result.made_at == saved.made_at and result.shows(state, saved.manifest)

  prove account.is_complete()
    == (is_full(saved.manifest) and is_unspoiled(state.archive, saved.manifest))

  files = files_in(state, saved.manifest)
  ManifestView {
    id,
    made_at: saved.made_at,
    complete: account.is_complete(),
    exposures: saved.manifest.exposures,
    prefer: saved.manifest.prefer,
    exclude: saved.manifest.exclude,
    have: saved.manifest.have,
    lacking: account.lacking.map(shortage => shortage_view(state.archive, shortage)),
    passed_over: passed_over_in(saved.manifest),
    withdrawn: account.withdrawn,
    invalidated: account.invalidated,
    total_bytes: files.sum(file => file.frame.value.bytes),
    files,
    left_out: left_out_of(saved.manifest),
  }
}

fn files_in(state: State, manifest: Manifest) -> List<FileView> {
  claim are_delivered(state, manifest, result)
  claim result.map(file => file.frame.value.id)
    == manifest.frames.keys().filter(id => delivers(manifest, id))

  ids = manifest.frames.keys().filter(id => not manifest.left_out.has(id))
  prove has_no_repeats(ids)
  ids.map(id => file_view(state, id, manifest.frames[id]))
}

fn left_out_of(manifest: Manifest) -> List<LeftOutView> {
  claim are_left_out(manifest, result)

  ids = manifest.frames.keys().filter(id => manifest.left_out.has(id))
  prove has_no_repeats(ids)
  ids.map(id => LeftOutView { frame: id, references: references_in(manifest.frames[id]) })
}

fn file_view(state: State, id: Str, needs: [Need]) -> FileView {
  claim result.shows(state, id, needs)

  frame = frame_routes.view(state, id)
  path = "{frame.instrument}/{frame.kind}/{id}-{frame.name}"
  FileView { frame: Flat { value: frame }, path, references: references_in(needs) }
}

fn references_in(needs: [Need]) -> References {
  claim are_references(needs, result)

  Map.of(needs, need => (need.kind, need.chosen))
}

fn shortage_view(archive: Archive, shortage: Shortage) -> ShortageView {
  claim result.frame == shortage.frame and result.shows(archive, shortage.need)

  Need { kind, required, matching, period, chosen, .. } = shortage.need
  end = archive.frame(shortage.frame).end()
  ShortageView {
    frame: shortage.frame,
    kind,
    required,
    found: chosen.size,
    matching,
    period: Flat { value: period },
    interrupted: period.next_change is some(at) and at <= end,
  }
}

fn passed_over_in(manifest: Manifest) -> List<PassedOverView> {
  claim are_passed_over(manifest, result)

  var shown = List<PassedOverView>()
  for frame, needs in manifest.frames {
    if manifest.left_out.has(frame) { continue }
    for need in needs {
      if need.passed_over is some(passed) {
        shown.push(PassedOverView { frame, kind: need.kind, passed: Flat { value: passed } })
      }
    }
  }

  shown
}

// The harms, from the side of an astronomer who sees only the reply: a file is missing, comes twice
// or is one that they excluded or have, or they're told that a set is complete and then can't
// calibrate it, even if that's for want of something below a frame that they have.
// `searched` is the archive as it was when the manifest was made.
pub proof fn reply_can_be_trusted(
  searched: Archive,
  steering: Steering,
  selected: [Text],
  manifest: Manifest,
  state: State,
  reply: ManifestView,
) {
  require is_manifest_for(searched, steering, selected, manifest), reply.shows(state, manifest)
  claim every id in selected { reply.lists(id) }
  claim every id in steering.exclude { not reply.lists(id) }
  claim every id in steering.have { selected.has(id) or not reply.lists(id) }
  claim every file in reply.files {
    every _, ids in file.references {
      every id in ids { reply.lists(id) or reply.leaves_out(id) }
    }
  }

  claim every each in reply.left_out {
    steering.have.has(each.frame) and every _, ids in each.references {
      every id in ids { reply.lists(id) or reply.leaves_out(id) }
    }
  }

  claim if reply.complete { can_be_completed(searched, steering, selected) }
  claim has_no_repeats(reply.files.map(file => file.frame.value.id))
  claim if reply.complete {
    reply.lacking.is_empty()
      and every file in reply.files { reply.can_calibrate(searched, steering, state.archive, file) }
  }

  prove every id: Text { reply.lists(id) == delivers(manifest, id) }
  prove every id: Text { reply.leaves_out(id) == manifest.left_out.has(id) }
  prove every id: Text { manifest.have.has(id) == steering.have.has(id) }

  if is_full(manifest) {
    full_manifest_is_a_complete_set(searched, steering, selected, manifest)
  }

  if reply.complete {
    prove every file in reply.files {
      reply.can_calibrate(searched, steering, state.archive, file)
    } by {
      id = file.frame.value.id
      full_needs_calibrate(searched, steering, state, reply, file, manifest.frames[id])
    }
  }
}

proof fn full_needs_calibrate(
  searched: Archive,
  steering: Steering,
  state: State,
  reply: ManifestView,
  file: FileView,
  needs: [Need],
) {
  require file.frame.value.withdrawn is none, are_references(needs, file.references)
  require searched.frames.row(file.frame.value.id) is some(frame)
    and covers_needs(searched, steering, frame, needs)
  require every need in needs {
    not is_short(need) and every id in need.chosen {
      (reply.lists(id) or steering.have.has(id))
        and still_matches(state.archive, need.kind, file.frame.value.id, id)
    }
  }

  claim reply.can_calibrate(searched, steering, state.archive, file)
}

spec fn ManifestView.lists(self, id: Text) -> Bool {
  any file in @files { file.frame.value.id == id }
}

spec fn ManifestView.leaves_out(self, id: Text) -> Bool {
  any each in @left_out { each.frame == id }
}

// The file has as many references of each kind as the curators asked for, and all can be used.
spec fn ManifestView.can_calibrate(
  self,
  searched: Archive,
  steering: Steering,
  now: Archive,
  file: FileView,
) -> Bool {
  id = file.frame.value.id
  file.frame.value.withdrawn is none
    and searched.frames.row(id) is some(frame)
    and searched.kinds.row((frame.instrument, frame.kind)) is some(own)
    and every kind in own.needs {
      searched.kinds.row((frame.instrument, kind)) is some(rule)
        and file.references.get(kind) is some(ids)
        and ids.size == rule.frames
        and has_no_repeats(ids)
        and every each in ids {
          (@lists(each) or steering.have.has(each))
            and suits(searched, steering, frame, kind, rule.matching, each)
            and still_matches(now, kind, id, each)
        }
    }
}
