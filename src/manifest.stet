// A set of exposures, with their references, those references' own, and so on.
import json { Json }
import ./archive { Archive }
import ./completeness {
  Files, are_all_needed, are_broken, are_matched, are_shortages, chooses, delivered_size, delivers,
  delivers_what_is_missing, has_every_level, is_account, is_fair, is_full, is_manifest_for,
  is_unspoiled, size_of,
}
import ./frame { Frame }
import ./logbook { Logbook }
import ./matcher { Need, choose, is_parted }
import ./readiness { can_be_completed, ready_frames_leave_nothing_short }
import ./steering { Preference, Steering }
import ./suitability { covers_needs, has_no_repeats }
import ./survey { Survey }

// `files` has each frame in the set by its id, with what that frame needs. The selected exposures
// come first. The last `left_out` aren't delivered, since the astronomer has them, or has the
// frames that need them. They're kept so that the account covers every level.
//
// `size` counts all those files, the needs, the choices, the ids in `exclude` and `have`, and the
// frames that were passed over, as a measure of memory.
pub data Manifest {
  exposures: List<Text>,
  files: Map<Text, List<Need>>,
  size: Size,
  prefer: Preference = :nearest,
  exclude: List<Text> = [],
  have: List<Text> = [],
  left_out: Size = 0,
}

// How many of its files are delivered.
pub fn Manifest.file_count(self) -> Size { Size(@files.size - @left_out) }

pub type Refusal = selected_and_excluded(Text) | unknown(Text) | withdrawn(Text) | too_large

// `max_size` limits what's delivered. With what's left out, the size may be twice that.
pub fn assemble(
  archive: Archive,
  steering: Steering,
  selected: [Text],
  max_size: Size,
) -> Manifest {
  claim if succeeds { is_manifest_for(archive, steering, selected, result) }
  claim if succeeds {
    delivered_size(result) <= max_size and result.size <= 2 * max_size
  }

  claim if fails refusal { is_fair(archive, steering, selected, max_size, refusal) }

  // The harm: an astronomer is sent a withdrawn frame, or one that they excluded, as an exposure or
  // at any level below one.
  claim if succeeds {
    every id, _ in result.files {
      archive.withdrawals.row(id) is none and not steering.exclude.has(id)
    }
  }

  // The harm: they download a frame that they have, though they didn't select it.
  claim if succeeds {
    every id in steering.have {
      if delivers(result, id) { selected.has(id) }
    }
  }

  // The harm: a set counts on a frame, at any level, that they neither get nor said they have.
  claim if succeeds {
    every id, _ in result.files { delivers(result, id) or steering.have.has(id) }
  }

  // The harm: they prefer a complete set and are sent a short one, though some choice would do.
  claim if succeeds
      and steering.prefer is :complete
      and can_be_completed(archive, steering, selected) {
    is_full(result)
  }

  for id in selected {
    if steering.exclude.has(id) { fail Refusal.selected_and_excluded(id) }
  }

  var exposures = List<Text>()
  for at, id in selected {
    invariant every each in selected[..at] { exposures.has(each) }
    invariant every each in exposures {
      selected.has(each) and archive.withdrawals.row(each) is none
    }

    invariant has_no_repeats(exposures)

    if not archive.frames.has(id) { fail Refusal.unknown(id) }
    if archive.withdrawals.has(id) { fail Refusal.withdrawn(id) }
    exposures.push_unique(id)
  }

  (exclude, have) = (steering.exclude.keys(), steering.have.keys())
  for id in exclude + have {
    if not archive.frames.has(id) { fail Refusal.unknown(id) }
  }

  prove every id in exposures {
    archive.withdrawals.row(id) is none and not steering.exclude.has(id)
  }

  var draft = Draft {
    files: Map(),
    size: exclude.size + have.size,
    logbook: Logbook.new(),
    survey: Survey.new(),
  }

  held = draft.gather(archive, steering, exposures, stops: steering.have, max_size)
  if draft.size > max_size { fail Refusal.too_large }

  file_count = draft.files.size
  spec delivered = draft.files

  // Only the delivery stops at a frame that they have. It's no use without its own references.
  _ = draft.gather(archive, steering, held, stops: Set(), 2 * max_size)
  if draft.size > 2 * max_size { fail Refusal.too_large }

  left_out = draft.files.size - file_count
  manifest = Manifest {
    exposures,
    files: draft.files,
    size: draft.size,
    prefer: steering.prefer,
    exclude,
    have,
    left_out,
  }

  proof two_rounds_leave_out_nothing_needed(manifest, steering.have, delivered, held)
  proof if steering.prefer is :complete and can_be_completed(archive, steering, selected) {
    ready_frames_leave_nothing_short(archive, steering, selected, manifest)
  }

  manifest
}

// A manifest on its way, with what its search has learned of the archive.
type Draft { files: Files, size: Int, logbook: Logbook, survey: Survey }

spec fn Draft.is_true_of(self, archive: Archive, steering: Steering) -> Bool {
  @logbook.is_true_of(archive)
    and @survey.is_true_of(archive, steering)
    and are_matched(archive, steering, @files)
    and @size == steering.exclude.size + steering.have.size + size_of(@files)
    and every id, _ in @files { is_usable(archive, steering, id) }
}

spec fn is_usable(archive: Archive, steering: Steering, id: Text) -> Bool {
  archive.withdrawals.row(id) is none and not steering.exclude.has(id)
}

spec fn is_chosen(files: Files, id: Text) -> Bool {
  any entry in files.entry_list() { chooses(entry.value, id) }
}

// It begins with the files that it had. Each that's new is a root, or else was chosen for an
// earlier one and isn't in `stops`.
spec fn has_grown_from(files: Files, before: Files, roots: [Text], stops: Set<Text>) -> Bool {
  (listed, earlier) = (files.entry_list(), before.entry_list())
  earlier.size <= listed.size
    and (every i in 0..earlier.size { identical(listed[i], earlier[i]) })
    and every i in earlier.size..listed.size {
      roots.has(listed[i].key)
        or (not stops.has(listed[i].key)
          and any j in 0..i { chooses(listed[j].value, listed[i].key) })
    }
}

// Each reference of a file that's new is a file too, or is in `rest`.
spec fn is_closed(files: Files, before: Files, rest: [Text]) -> Bool {
  every frame, needs in files {
    if not before.has(frame) {
      every need in needs {
        every id in need.chosen { files.has(id) or rest.has(id) }
      }
    }
  }
}

// The first round gathers what's delivered, and the second goes on from where that stopped.
proof fn two_rounds_leave_out_nothing_needed(
  manifest: Manifest,
  have: Set<Text>,
  first: Files,
  held: [Text],
) {
  require manifest.have == have.keys(), manifest.left_out == manifest.files.size - first.size
  require has_grown_from(first, Map(), manifest.exposures, have), is_closed(first, Map(), held)
  require has_grown_from(manifest.files, first, held, Set()), is_closed(manifest.files, first, [])
  require every id in manifest.exposures { first.has(id) }
  require every id in held {
    have.has(id) and is_chosen(first, id) and manifest.files.has(id)
  }

  claim has_every_level(manifest.files) and are_all_needed(manifest.exposures, manifest.files)
  claim delivers_what_is_missing(manifest)
  claim delivered_size(manifest) == manifest.exclude.size + manifest.have.size + size_of(first)

  (listed, earlier) = (manifest.files.entry_list(), first.entry_list())
  prove every i in 0..earlier.size {
    listed[i].key == earlier[i].key and listed[i].value == earlier[i].value
  }

  prove every id, _ in first { delivers(manifest, id) }
  prove every id: Text { manifest.have.has(id) == have.has(id) }
  prove every i in 0..earlier.size {
    every need in listed[i].value {
      every id in need.chosen { first.has(id) or held.has(id) }
    }
  }
}

// Adds `roots`, their references, and so on, a level at a time, unless the size passes `max_size`.
// It doesn't follow a reference that's in `stops`, and returns those that it met.
fn Draft.gather(
  edit self,
  archive: Archive,
  steering: Steering,
  roots: [Text],
  stops: Set<Text>,
  max_size: Int,
) -> List<Text> {
  proved require @is_true_of(archive, steering)
  proved require every id in roots { is_usable(archive, steering, id) }
  claim @is_true_of(archive, steering) and has_grown_from(@files, old @files, roots, stops)
  claim every id in result {
    stops.has(id) and is_chosen(@files, id) and is_usable(archive, steering, id)
  }

  claim @size >= old @size
  claim if @size <= max_size {
    (every id in roots { @files.has(id) }) and is_closed(@files, old @files, result)
  }

  var queue = copy roots, done = 0, stopped = List<Text>()
  while done < queue.size and @size <= max_size {
    invariant @is_true_of(archive, steering) and has_grown_from(@files, old @files, roots, stops)
    invariant 0 <= done <= queue.size and @size >= old @size
    invariant roots.size <= queue.size and every i in 0..roots.size { queue[i] == roots[i] }
    invariant every i in 0..done {
      @files.has(queue[i]) or (i >= roots.size and stopped.has(queue[i]))
    }

    invariant every id in queue { is_usable(archive, steering, id) }
    invariant every i in roots.size..queue.size { is_chosen(@files, queue[i]) }
    invariant every id in stopped {
      stops.has(id) and is_chosen(@files, id) and is_usable(archive, steering, id)
    }

    invariant every frame, needs in @files {
      if not (old @files).has(frame) {
        every need in needs {
          every id in need.chosen { queue.has(id) }
        }
      }
    }

    id = copy queue[done]
    done += 1
    if @files.has(id) { continue }
    if done > roots.size and stops.has(id) {
      stopped.push(id)
      continue
    }

    needs = needs_of(archive, steering, edit @logbook, edit @survey, archive.frame(id))
    @size += 1 + needs.sum(need => need.size())
    prove every need in needs {
      every each in need.chosen { is_usable(archive, steering, each) }
    }

    queue.extend(needs.flat_map(need => copy need.chosen))
    @files[id] = needs
  }

  stopped
}

fn needs_of(
  archive: Archive,
  steering: Steering,
  edit logbook: Logbook,
  edit survey: Survey,
  frame: Frame,
) -> List<Need> {
  proved require logbook.is_true_of(archive) and survey.is_true_of(archive, steering)
  claim logbook.is_true_of(archive) and survey.is_true_of(archive, steering)
  claim covers_needs(archive, steering, frame, result)

  names = archive.kind(frame.instrument, frame.kind).needs
  var needs = List<Need>()
  for name in names {
    needs.push(
      choose(
        archive,
        steering,
        edit logbook,
        edit survey,
        frame,
        name,
        archive.kind(frame.instrument, name),
      )
    )
  }

  needs
}

// A need that too few frames could meet.
pub data Shortage { frame: Text, need: Need }

fn Manifest.shortages(self) -> List<Shortage> {
  claim are_shortages(self, result)

  var found = List<Shortage>()
  for frame, needs in @files {
    found.append(needs.filter(need => not need.is_met()).map(need => Shortage { frame, need }))
  }

  found
}

// A choice that a change, logged after the manifest was made, has come between.
pub data BrokenMatch is Json { frame: Text, reference: Text }

fn Manifest.broken_matches(self, archive: Archive) -> List<BrokenMatch> {
  claim are_broken(archive, self, result)

  var found = List<BrokenMatch>(), logbook = Logbook.new()
  for frame, needs in @files {
    target = archive.frame(frame)
    for need in needs {
      for reference in need.chosen {
        if is_parted(archive, edit logbook, need.kind, target, archive.frame(reference)) {
          found.push(BrokenMatch { frame, reference })
        }
      }
    }
  }

  found
}

// All that's wrong with a manifest: what it lacked when it was made, and what has spoiled it since.
pub data Account { lacking: List<Shortage>, withdrawn: List<Text>, invalidated: List<BrokenMatch> }

pub fn Manifest.account(self, archive: Archive) -> Account {
  claim is_account(archive, self, result)

  // The harms: an astronomer trusts a set that's short, or that the archive now knows to be bad. Or
  // they give up on a good one.
  claim result.is_complete() == (is_full(self) and is_unspoiled(archive, self))
  claim result.is_outdated() == not is_unspoiled(archive, self)

  Account {
    lacking: @shortages(),
    withdrawn: @files.keys().filter(id => archive.withdrawals.has(id)),
    invalidated: @broken_matches(archive),
  }
}

pub fn Account.is_outdated(self) -> Bool { not (@withdrawn.is_empty() and @invalidated.is_empty()) }

pub fn Account.is_complete(self) -> Bool { @lacking.is_empty() and not @is_outdated() }
