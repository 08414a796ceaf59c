// These tests break each rule in `State.rules` on purpose. The routes never do, so nothing else
// would notice if a rule were weakened or removed.
import server/attachments
import ./change { Change }
import ./frame { Frame }
import ./manifest { Manifest }
import ./kind { Kind, Name, Needs }
import ./samples { plain_frame, withdraw }
import ./world { Sort }

const year_10000 = Moment.from_seconds(253_402_300_800)

fn put_change(edit state: State, id: Str, invalidates: List<Name>?, at: Moment = Moment.epoch()) {
  change = Change { description: "Rewired", invalidates, logged_by: "ann" }
  state.archive.changes.put(("ccd", at, id), change)
}

fn bias(hour: Int = 0) -> Frame { plain_frame("bias", Moment.epoch() + 1h * hour) }

fn put_file(edit state: State, id: Str, pixels: Str) {
  file = attachments.fake_file(pixels)
  state.uploads.put(id, Upload { name: "a.fits", file, by: "ann", at: Moment.epoch() })
}

fn put_frame(edit state: State, id: Str, frame: Frame) {
  state.archive.frames.put(id, frame)
  put_file(edit state, id, id)
}

fn put_manifest(edit state: State, owner: Str, id: Str, size: Size = 1) {
  manifest = Manifest { exposures: [], frames: Map(), size }
  state.manifests.put((owner, id), Private(owner, SavedManifest {
    made_at: Moment.epoch(),
    manifest,
  }))
}

fn sample_state() -> State {
  var state = State {}
  state.archive.kinds.put(("ccd", "bias"), Kind { needs: [] })
  put_change(edit state, "c1", none)
  put_change(edit state, "old", none, at: year_10000)
  put_frame(edit state, "f1", bias(hour: 1))
  put_frame(edit state, "leaky", bias(hour: 2))
  withdraw(edit state.archive, "leaky")
  for owner in ["ann", "bo"] { put_manifest(edit state, owner, "m1") }
  state
}

// Returns whether the rules let Ann make this edit to the sample, if she has this role.
fn is_allowed(role: Int, make_edit: fn(edit State)) -> Bool {
  before = sample_state()
  var after = copy before, tx = saved_state.fake_tx("ann", Moment.epoch(), role)
  make_edit(edit after)
  saved_state.run_rules(before, after, edit tx)
  tx.broken_rule is none
}

test "only a curator defines a kind, and none is removed" {
  dark = Kind { needs: ["bias"] }
  expect is_allowed(access.curator, state => state.archive.kinds.put(("ccd", "dark"), dark))
  expect not is_allowed(access.operator, state => state.archive.kinds.put(("ccd", "dark"), dark))
  expect not is_allowed(access.admin, state => state.archive.kinds.remove(("ccd", "bias")))
}

fn put_kind(edit state: State, name: Str, needs: Needs) {
  state.archive.kinds.put(("ccd", name), Kind { needs })
}

test "a kind only needs those that are defined" {
  expect not is_allowed(access.admin, state => put_kind(edit state, "flat", ["bias", "dark"]))
  expect not is_allowed(access.admin, state => put_kind(edit state, "bias", ["dark"]))
  dark = Kind { needs: ["bias"] }
  expect not is_allowed(access.admin, state => state.archive.kinds.put(("ccd2", "dark"), dark))
}

test "no kind needs itself, even through others" {
  expect not is_allowed(access.admin, state => put_kind(edit state, "bias", ["bias"]))
  is_closed = each(false, true)
  expect is_closed != is_allowed(access.curator, state => {
    put_kind(edit state, "dark", ["bias"])
    put_kind(edit state, "flat", ["dark", "bias"])
    put_kind(edit state, "science", ["flat"])
    if is_closed { put_kind(edit state, "bias", ["science"]) }
  })
}

// The route's check and the rule are written apart, so each is a model for the other.
test "the rules allow just the definitions that the route does" (steps: [(Sort, [Sort?; 2]); 8]) {
  var state = State {}
  for (sort, picks) in steps {
    needs = Set.of(picks.filter_map(pick => pick)).keys().map(need => Name(need.name))
    var after = copy state, tx = saved_state.fake_tx("ann", Moment.epoch(), access.curator)
    put_kind(edit after, sort.name, Needs(needs))
    saved_state.run_rules(state, after, edit tx)
    refusal = plan.define(edit state.archive, "ccd", sort.name, Kind { needs: Needs(needs) })
    expect (refusal is none) == (tx.broken_rule is none)
  }
}

test "an operator logs a change, a curator retracts one, and none is edited" {
  expect is_allowed(access.operator, state => put_change(edit state, "c2", none))
  expect not is_allowed(access.astronomer, state => put_change(edit state, "c2", none))
  expect not is_allowed(access.admin, state => put_change(edit state, "c1", some([])))

  key = ("ccd", Moment.epoch(), "c1")
  expect is_allowed(access.curator, state => state.archive.changes.remove(key))
  expect not is_allowed(access.operator, state => state.archive.changes.remove(key))
}

test "only an operator adds a frame" {
  expect is_allowed(access.operator, state => put_frame(edit state, "f2", bias()))
  expect not is_allowed(access.astronomer, state => put_frame(edit state, "f2", bias()))
}

test "a frame and its file are never altered or removed" {
  warmer = Frame { ..bias(hour: 1), temperature: -90 }
  expect not is_allowed(access.admin, state => state.archive.frames.put("f1", warmer))
  expect not is_allowed(access.admin, state => state.archive.frames.remove("f1"))
  expect not is_allowed(access.admin, state => put_file(edit state, "f1", "other pixels"))
  expect not is_allowed(access.admin, state => state.uploads.remove("f1"))
}

test "a frame has a file, and a kind that's defined" {
  expect not is_allowed(access.admin, state => state.archive.frames.put("f2", bias()))
  expect not is_allowed(access.admin, state => put_frame(edit state, "f2", Frame {
    ..bias(),
    kind: "arc",
  }))
}

test "a new frame's filter hides no character" {
  (spaced, tabbed) = (Frame { ..bias(), filter: "H alpha" }, Frame { ..bias(), filter: "H\talpha" })
  expect is_allowed(access.operator, state => put_frame(edit state, "f2", spaced))
  expect not is_allowed(access.admin, state => put_frame(edit state, "f2", tabbed))
}

test "a new frame or change is in the years 0000 to 9999, and an old change can be retracted" {
  late = Frame { ..bias(), start: year_10000 }
  expect not is_allowed(access.admin, state => put_frame(edit state, "f2", late))
  expect not is_allowed(access.admin, state => put_change(edit state, "c2", none, at: year_10000))

  key = ("ccd", year_10000, "old")
  expect is_allowed(access.curator, state => state.archive.changes.remove(key))
}

test "only an operator withdraws a frame, and that's final" {
  expect is_allowed(access.operator, state => withdraw(edit state.archive, "f1"))
  expect not is_allowed(access.astronomer, state => withdraw(edit state.archive, "f1"))
  expect not is_allowed(access.admin, state => withdraw(edit state.archive, "nothing"))
  expect not is_allowed(access.admin, state => state.archive.withdrawals.remove("leaky"))
}

fn put_copy(edit state: State, id: Str, of: Str, hour: Int = 0) {
  state.archive.frames.put(id, bias(hour))
  put_file(edit state, id, of)
}

test "a file only comes again once its copies are withdrawn" {
  expect is_allowed(access.operator, state => put_copy(edit state, "f2", of: "leaky"))
  expect not is_allowed(access.admin, state => put_copy(edit state, "f2", of: "f1"))

  // It makes no difference which id comes first, or that both are new.
  expect not is_allowed(access.admin, state => put_copy(edit state, "a", of: "f1"))
  expect not is_allowed(access.admin, state => {
    for hour in [3, 4] { put_copy(edit state, "f{hour}", of: "leaky", hour) }
  })
}

test "an exposure only comes again once its frames are withdrawn" {
  expect is_allowed(access.operator, state => put_frame(edit state, "f2", bias(hour: 2)))

  edited = Frame { ..bias(hour: 1), filter: "V", temperature: -90, exposure_seconds: 1 }
  id = each("a", "f2")
  expect not is_allowed(access.admin, state => put_frame(edit state, id, edited))
  expect not is_allowed(access.admin, state => {
    for new in ["f2", "f3"] { put_frame(edit state, new, bias()) }
  })
}

test "a member adds and removes only their own manifests, and edits none" {
  expect is_allowed(access.astronomer, state => put_manifest(edit state, "ann", "m2"))
  expect is_allowed(access.astronomer, state => state.manifests.remove(("ann", "m1")))
  expect not is_allowed(access.admin, state => put_manifest(edit state, "ann", "m1", 2))
  expect not is_allowed(access.admin, state => put_manifest(edit state, "bo", "m2"))
  expect not is_allowed(access.admin, state => state.manifests.remove(("bo", "m1")))
}

test "a member's manifests fit their quota" {
  // Ann's first has size 1, and each counts 100 more than its size.
  expect is_allowed(access.astronomer, state => put_manifest(edit state, "ann", "m2", 999_799))
  expect not is_allowed(access.astronomer, state => put_manifest(edit state, "ann", "m2", 999_800))
}
