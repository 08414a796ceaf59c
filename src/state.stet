// The stored data, and the rules that it follows. Rows are kept in memory, and each change is
// synced to a log on disk before its response is sent.
import server/private_rows { Private }
import server/saved_state { Tx }
import server/store
import ./access
import ./archive { Archive }
import ./calendar { is_on_calendar }
import ./completeness { is_unspoiled, is_whole }
import ./frame { hides_a_character }
import ./plan { is_well_planned }
import ./saved_manifest { ManifestIndexes, SavedManifest }
import ./upload { Upload, UploadIndexes }

pub type State {
  pub archive: Archive = Archive {},

  // By the id of the frame.
  pub uploads: store.Table<Text, Upload, store.InMemory, UploadIndexes> = store.Table(),

  // By owner and id.
  pub manifests: store.Table<(
    Text,
    Text,
  ), Private<SavedManifest>, store.InMemory, ManifestIndexes> = store.Table(),
}

pub State is store.Tables

// The limit on the sizes of one member's manifests, added up.
const max_kept_size = 1_000_000

pub const database = saved_state.Database<State>.new()

// Deletes a removed member's manifests. The library calls it as that member. What they added to the
// archive is the observatory's, and stays.
pub fn State.remove_member(edit self, edit tx: Tx, _member_id: Str) {
  // A new table won't compile until it's listed here.
  State { archive: _, uploads: _, manifests: _ } = self
  _ = @manifests.remove_range(:under(tx.user_id))
}

pub State is saved_state.Stored {
  keeps_members = true
  keeps_files = true

  // This runs after every change, whichever route made it. If a rule is broken, nothing is saved.
  fn rules(before: State, after: State, edit tx: Tx) {
    // A new table won't compile until it's listed here.
    State { archive: Archive { kinds, changes, frames, withdrawals }, uploads, manifests } = after
    role = tx.role

    curated = kinds.all_changes(before.archive.kinds, (_, _, _) => role >= access.curator)
    tx.guard_rule("only a curator defines a kind", curated)

    kinds_stay = kinds.all_changes(before.archive.kinds, (_, _, now) => now is not none)
    kept_kinds_stay = tx.keeps_rule("no kind is removed", kinds_stay)
    proved require kept_kinds_stay

    needs_exist = kinds.all_changes(before.archive.kinds, ((instrument, _), _, now) => {
      kind = now else return true
      kind.needs.all(need => kinds.has((instrument, need)))
    })

    kept_needs_exist = tx.keeps_rule("a kind only needs those that are defined", needs_exist)
    proved require kept_needs_exist

    has_no_circle = kinds.all_changes(before.archive.kinds, ((instrument, name), _, _) => {
      not needs_itself(after.archive, instrument, name)
    })

    tx.guard_rule("no kind needs itself, even through others", has_no_circle)

    logged = changes.all_changes(before.archive.changes, (_, was, now) => {
      if was is none { role >= access.operator } else { now is none and role >= access.curator }
    })

    tx.guard_rule("an operator logs a change, a curator retracts one, and none is edited", logged)

    by_operator = frames.all_changes(before.archive.frames, (_, _, _) => role >= access.operator)
    tx.guard_rule("only an operator adds a frame", by_operator)

    is_fixed = frames.all_old_rows(before.archive.frames, _ => false)
      and uploads.all_old_rows(before.uploads, _ => false)
    kept_is_fixed = tx.keeps_rule("a frame and its file are never altered or removed", is_fixed)
    proved require kept_is_fixed

    is_backed = frames.all_new_values(
      before.archive.frames,
      frame => (frame.instrument, frame.kind),
      key => kinds.has(key),
    ) and frames.all_changes(before.archive.frames, (id, _, _) => uploads.has(id))
    kept_is_backed = tx.keeps_rule("a frame has a file, and a kind that's defined", is_backed)
    proved require kept_is_backed

    is_plain = frames.all_new_values(
      before.archive.frames,
      frame => frame.filter,
      filter => not hides_a_character(filter),
    )

    kept_is_plain = tx.keeps_rule("a new frame's filter hides no character", is_plain)
    proved require kept_is_plain

    is_dated = frames.all_new_values(before.archive.frames, frame => frame.start, is_on_calendar)
      and changes.all_changes(before.archive.changes, ((_, at, _), _, now) => {
        now is none or is_on_calendar(at)
      })

    kept_is_dated = tx.keeps_rule("a new frame or change is in the years 0000 to 9999", is_dated)
    proved require kept_is_dated

    pulled =
      withdrawals.all_changes(before.archive.withdrawals, (_, _, _) => role >= access.operator)
    tx.guard_rule("only an operator withdraws a frame", pulled)

    is_final = withdrawals.all_changes(before.archive.withdrawals, (id, was, _) => {
      was is none and frames.has(id)
    })

    kept_is_final = tx.keeps_rule("a withdrawal is of a stored frame, and is final", is_final)
    proved require kept_is_final

    is_single = uploads.all_changes(before.uploads, (id, _, now) => {
      upload = now else return true
      copies = uploads.all_with_key(it => it.sha256, upload.file.sha256).keys()
      copies.all(other => other == id or withdrawals.has(other))
    })

    kept_is_single =
      tx.keeps_rule("a file only comes again once its copies are withdrawn", is_single)
    proved require kept_is_single

    counts_once = frames.all_changes(before.archive.frames, (id, _, now) => {
      frame = now else return true
      after.archive.frames_of_exposure(frame).all(other => other == id or withdrawals.has(other))
    })

    kept_counts_once =
      tx.keeps_rule("an exposure only comes again once its frames are withdrawn", counts_once)
    proved require kept_counts_once

    are_own = manifests.all_changes(before.manifests, ((owner, _), was, now) => {
      owner == tx.user_id and (now is none or (was is none and now?.owner == owner))
    })

    kept_are_own =
      tx.keeps_rule("a member adds and removes only their own manifests, and edits none", are_own)
    proved require kept_are_own

    size = manifests.sum_by(it => it.size, tx.user_id)
    fits = size <= max_kept_size or size <= before.manifests.sum_by(it => it.size, tx.user_id)
    tx.guard_rule(
      "a member's manifests fit their quota",
      fits,
      message: "You have too many manifests. Delete some.",
    )

    // These are only proved, since testing them would slow the write.
    if not tx.skips_proof {
      proved require if before.has_no_twins() { after.has_no_twins() }
      proved require doubles_no_exposure(before.archive, after.archive)
      proved require if is_well_planned(before.archive) { is_well_planned(after.archive) }
      proved require every key: (Text, Text) {
        if manifests.row(key) is some(stored) and before.manifests.row(key) is none {
          starts_sound(after.archive, stored)
        }
      }
    }
  }
}

// This doesn't call plan.stet, or a mistake there would be in the rule too.
fn needs_itself(archive: Archive, instrument: Str, name: Str) -> Bool {
  var reached = Set<Text>(), level: List<Text> = [Text(name)]
  while not level.is_empty() {
    for each in replace(edit level, []) {
      kind = archive.kinds.get((instrument, each)) else continue
      for need in kind.needs {
        if not reached.has(need) { level.push(need) }
        reached.add(need)
      }
    }
  }

  reached.has(name)
}

// It has every level and no more, and nothing in the archive has spoiled it.
spec fn starts_sound(archive: Archive, stored: Private<SavedManifest>) -> Bool {
  stored.read(private_rows.read_as(stored.owner)) is some(saved)
    and is_whole(saved.manifest)
    and is_unspoiled(archive, saved.manifest)
}

// The harm: two frames in use have the same bytes, and so count twice toward a need.
spec fn State.has_no_twins(self) -> Bool {
  every first: Text {
    every second: Text {
      if first != second and @bytes_in_use(first) is some(sha256) {
        @bytes_in_use(second) != sha256
      }
    }
  }
}

// The hash of the frame's file, unless it's been withdrawn.
spec fn State.bytes_in_use(self, id: Text) -> Text? {
  if @archive.withdrawals.row(id) is none { @uploads.row(id)?.file.sha256 } else { none }
}

// The harm: two frames of one exposure come into use, and so it counts twice toward a need. An
// older store may already have such pairs, and they stay.
spec fn doubles_no_exposure(before: Archive, after: Archive) -> Bool {
  every first: Text {
    every second: Text {
      if counts_twice(after, first, second) { counts_twice(before, first, second) }
    }
  }
}

spec fn counts_twice(archive: Archive, first: Text, second: Text) -> Bool {
  first != second
    and archive.frames.row(first) is some(one)
    and archive.frames.row(second) is some(other)
    and one.is_same_exposure(other)
    and archive.withdrawals.row(first) is none
    and archive.withdrawals.row(second) is none
}

pub proof fn new_state_is_valid() {
  claim State {}.has_no_twins() and is_well_planned(State {}.archive)
}
