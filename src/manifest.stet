// A set of exposures, with their references, those references' own, and so on.
import json { Json }
import ./archive { Archive }
import ./frame { Frame }
import ./matcher { Need, choose, is_parted }

// `files` has each frame in the set by its id, with what that frame needs. The selected exposures
// come first. `size` counts the files, the needs and the choices, as a measure of memory.
pub data Manifest { exposures: List<Text>, files: Map<Text, List<Need>>, size: Size }

pub type Refusal = unknown(Text) | withdrawn(Text) | too_large

pub fn assemble(archive: Archive, selected: [Text], max_size: Size) -> Manifest {
  var exposures = List<Text>()
  for id in selected {
    if not archive.frames.has(id) { fail Refusal.unknown(id) }
    if archive.withdrawals.has(id) { fail Refusal.withdrawn(id) }
    exposures.push_unique(id)
  }

  var files = Map<Text, List<Need>>(), queue = copy exposures, done = 0, size = 0
  while done < queue.size {
    id = copy queue[done]
    done += 1
    if files.has(id) { continue }

    needs = needs_of(archive, archive.frame(id))
    size += 1 + needs.sum(need => 1 + need.chosen.size)
    if size > max_size { fail Refusal.too_large }
    for need in needs { queue.extend(need.chosen) }
    files[id] = needs
  }

  Manifest { exposures, files, size }
}

fn needs_of(archive: Archive, frame: Frame) -> List<Need> {
  var needs = List<Need>()
  for name in archive.kind(frame.instrument, frame.kind).needs {
    needs.push(choose(archive, frame, name, archive.kind(frame.instrument, name)))
  }

  needs
}

// A need that too few frames could meet.
pub data Shortage { frame: Text, need: Need }

fn Manifest.shortages(self) -> List<Shortage> {
  var found = List<Shortage>()
  for frame, needs in @files {
    for need in needs {
      if not need.is_met() { found.push(Shortage { frame, need }) }
    }
  }

  found
}

// A choice that a change, logged after the manifest was made, has come between.
pub data BrokenMatch is Json { frame: Text, reference: Text }

fn Manifest.broken_matches(self, archive: Archive) -> List<BrokenMatch> {
  var found = List<BrokenMatch>()
  for frame, needs in @files {
    target = archive.frame(frame)
    for need in needs {
      for reference in need.chosen {
        if is_parted(archive, need.kind, target, archive.frame(reference)) {
          found.push(BrokenMatch { frame, reference })
        }
      }
    }
  }

  found
}

// All that's wrong with a manifest: what it lacked when it was made, and what has spoiled it since.
pub data Account { lacking: List<Shortage>, withdrawn: List<Text>, invalidated: List<BrokenMatch> }

pub fn Manifest.account(self, archive: Archive) -> Account {
  Account {
    lacking: @shortages(),
    withdrawn: @files.keys().filter(id => archive.withdrawals.has(id)),
    invalidated: @broken_matches(archive),
  }
}

pub fn Account.is_outdated(self) -> Bool { not (@withdrawn.is_empty() and @invalidated.is_empty()) }

pub fn Account.is_complete(self) -> Bool { @lacking.is_empty() and not @is_outdated() }
