// A set of exposures, with their references, those references' own, and so on.
import json { Json }
import server/store
import ./archive { Archive }
import ./completeness {
  are_all_needed, are_broken, are_shortages, delivered_size, delivers, delivers_what_is_missing,
  has_every_level, is_account, is_fair, is_full, is_manifest_for, is_small_enough, is_unspoiled,
}
import ./draft { Draft, gather }
import ./logbook { Logbook }
import ./matcher { Need, is_parted }
import ./readiness { can_be_completed, ready_frames_leave_nothing_short }
import ./steering { Preference, Steering }
import ./suitability { is_usable }

// `frames` has each frame in the set by its id, with what that frame needs. The selected exposures
// come first. Those in `left_out` aren't delivered, and are kept so that the account covers every
// level. Only the others are called its files.
//
// `size` counts all the frames, the needs, the choices, the ids in `exclude` and `have`, and the
// frames that were passed over, as a measure of memory.
pub data Manifest {
  exposures: List<Text>,
  frames: Map<Text, List<Need>>,
  size: Size,
  prefer: Preference = :nearest,
  exclude: List<Text> = [],
  have: List<Text> = [],
  left_out: Set<Text> = Set(),
}

pub Manifest is store.Row {
  version = 2
  frames as "files"

  fn upgrade(take old: ManifestV1) -> Manifest {
    left_out = Set.of(old.files.keys().last_items(old.left_out))
    ManifestV1 { exposures, files, size, prefer, exclude, have, .. } = take old
    Manifest { exposures, frames: files, size, prefer, exclude, have, left_out }
  }
}

// `files` has the whole set. The last `left_out` of those aren't delivered, and they include the
// frames below one in `have`.
data ManifestV1 {
  exposures: List<Text>,
  files: Map<Text, List<Need>>,
  size: Size,
  prefer: Preference = :nearest,
  exclude: List<Text> = [],
  have: List<Text> = [],
  left_out: Size = 0,
}

pub ManifestV1 is store.Row

// How many of its frames are delivered.
pub fn Manifest.file_count(self) -> Size { Size(@frames.size - @left_out.size) }

pub type Refusal = selected_and_excluded(Text) | unknown(Text) | withdrawn(Text) | too_large

// `max_size` limits what's delivered, and `Draft.fits` works out the limit on the whole from it.
pub fn assemble(
  archive: Archive,
  steering: Steering,
  selected: [Text],
  max_size: Size,
) -> Manifest {
  claim if succeeds { is_manifest_for(archive, steering, selected, result) }
  claim if succeeds {
    is_small_enough(delivered_size(steering, selected, result.frames), result.size, max_size)
  }

  claim if fails refusal { is_fair(archive, steering, selected, max_size, refusal) }

  // The harm: an astronomer is sent a withdrawn frame, or one that they excluded, as an exposure or
  // at any level below one.
  claim if succeeds {
    every id, _ in result.frames { is_usable(archive, steering.exclude, id) }
  }

  // The harm: they download a frame that they have, though they didn't select it.
  claim if succeeds {
    every id in steering.have {
      if delivers(result, id) { selected.has(id) }
    }
  }

  // The harm: a set counts on a frame, at any level, that they neither get nor said they have.
  claim if succeeds {
    every id, _ in result.frames { delivers(result, id) or steering.have.has(id) }
  }

  // The harm: they prefer a complete set and are sent a short one, though some choice would do.
  claim if succeeds
      and steering.prefer is :complete
      and can_be_completed(archive, steering, selected) {
    is_full(result)
  }

  check_request(archive, steering, selected)
  draft = gather(archive, steering, selected, max_size)
  if not draft.fits(max_size) { fail Refusal.too_large }

  Draft { frames, left_out, size, .. } = take draft
  manifest = Manifest {
    exposures: Set.of(selected).keys(),
    frames,
    size,
    prefer: steering.prefer,
    exclude: steering.exclude.keys(),
    have: steering.have.keys(),
    left_out,
  }

  // These are the slow parts of `is_manifest_for`, and are steadier when they're proved apart.
  prove delivers_what_is_missing(manifest)
  prove has_every_level(manifest.frames) and are_all_needed(manifest.exposures, manifest.frames)
  proof if steering.prefer is :complete and can_be_completed(archive, steering, selected) {
    ready_frames_leave_nothing_short(archive, steering, selected, manifest)
  }

  manifest
}

// Fails with the first refusal that fits the ids in a request.
fn check_request(archive: Archive, steering: Steering, selected: [Text]) {
  claim if succeeds {
    every id in selected { is_usable(archive, steering.exclude, id) }
  }

  claim if fails refusal {
    every max_size: Int { is_fair(archive, steering, selected, max_size, refusal) }
  }

  for id in selected {
    if steering.exclude.has(id) { fail Refusal.selected_and_excluded(id) }
  }

  for id in selected {
    if not archive.frames.has(id) { fail Refusal.unknown(id) }
    if archive.withdrawals.has(id) { fail Refusal.withdrawn(id) }
  }

  for id in steering.exclude.keys() + steering.have.keys() {
    if not archive.frames.has(id) { fail Refusal.unknown(id) }
  }
}

// A need that too few frames could meet.
pub data Shortage { frame: Text, need: Need }

fn Manifest.shortages(self) -> List<Shortage> {
  claim are_shortages(self, result)

  var found = List<Shortage>()
  for frame, needs in @frames {
    found.append(needs.filter(need => not need.is_met()).map(need => Shortage { frame, need }))
  }

  found
}

// A choice that a change, logged after the manifest was made, has come between.
pub data BrokenMatch is Json { frame: Text, reference: Text }

fn Manifest.broken_matches(self, archive: Archive) -> List<BrokenMatch> {
  claim are_broken(archive, self, result)

  var found = List<BrokenMatch>(), logbook = Logbook.new()
  for frame, needs in @frames {
    target = archive.frame(frame)
    for need in needs {
      for reference in need.chosen {
        if is_parted(archive, edit logbook, need.kind, target, archive.frame(reference)) {
          found.push(BrokenMatch { frame, reference })
        }
      }
    }
  }

  found
}

// All that's wrong with a manifest: what it lacked when it was made, and what has spoiled it since.
pub data Account { lacking: List<Shortage>, withdrawn: List<Text>, invalidated: List<BrokenMatch> }

pub fn Manifest.account(self, archive: Archive) -> Account {
  claim is_account(archive, self, result)

  // The harms: an astronomer trusts a set that's short, or that the archive now knows to be bad. Or
  // they give up on a good one.
  claim result.is_complete() == (is_full(self) and is_unspoiled(archive, self))
  claim result.is_outdated() == not is_unspoiled(archive, self)

  Account {
    lacking: @shortages(),
    withdrawn: @frames.keys().filter(id => archive.withdrawals.has(id)),
    invalidated: @broken_matches(archive),
  }
}

pub fn Account.is_outdated(self) -> Bool { not (@withdrawn.is_empty() and @invalidated.is_empty()) }

pub fn Account.is_complete(self) -> Bool { @lacking.is_empty() and not @is_outdated() }
