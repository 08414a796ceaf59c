// Which of an instrument's kinds need which.
import ./archive { Archive }
import ./kind { Kind, Name }

// Each kind in the group needs one that's in it too, so following their needs would never end. A
// kind that needs itself, even through others, makes such a group with those others.
spec fn is_circle(archive: Archive, instrument: Text, group: [Text]) -> Bool {
  not group.is_empty() and every name in group {
    archive.kinds.row((instrument, name)) is some(kind)
      and any need in kind.needs { group.has(need) }
  }
}

// Each kind that's needed is defined, and none needs itself.
pub spec fn is_well_planned(archive: Archive) -> Bool {
  (every key: (Text, Text) {
    if archive.kinds.row(key) is some(kind) {
      every need in kind.needs { archive.kinds.row((key.0, need)) is not none }
    }
  })
    and every instrument: Text {
      every group: [Text] { not is_circle(archive, instrument, group) }
    }
}

// The group has these needs, their own, and so on, and all of them are defined.
spec fn is_closure(archive: Archive, instrument: Text, needs: [Name], group: [Text]) -> Bool {
  (every need in needs { group.has(need) }) and every name in group {
    archive.kinds.row((instrument, name)) is some(kind)
      and every need in kind.needs { group.has(need) }
  }
}

// Following these needs only leads to kinds that are defined, and never to `name`.
spec fn may_need(archive: Archive, instrument: Text, name: Text, needs: [Name]) -> Bool {
  any group: [Text] {
    is_closure(archive, instrument, needs, group) and not group.has(name)
  }
}

pub type PlanError = unknown_kind | circular

// Defines or replaces a kind, or says why it can't have these needs.
pub fn define(edit archive: Archive, instrument: Str, name: Str, kind: Kind) -> PlanError? {
  claim (result is none) == may_need(old archive, instrument, name, kind.needs)
  claim if result is none { archive.kinds.row((instrument, name)) == kind }
  claim if is_well_planned(old archive) { is_well_planned(archive) }

  if refusal_of_needs(archive, instrument, name, kind.needs) is some(refusal) { return refusal }

  spec before = archive
  archive.kinds.put((instrument, name), kind)
  proof if is_well_planned(before) { makes_no_circle(before, archive, instrument, name, kind) }
  none
}

fn refusal_of_needs(archive: Archive, instrument: Str, name: Str, needs: [Name]) -> PlanError? {
  claim (result is none) == may_need(archive, instrument, name, needs)

  var waiting: List<Text> = needs.map(need => Text(need)), seen = Set<Text>()
  while waiting.pop() is some(next) {
    invariant not seen.has(name) and every need in needs { seen.has(need) or waiting.has(need) }
    invariant every each in seen {
      archive.kinds.row((instrument, each)) is some(kind)
        and every need in kind.needs { seen.has(need) or waiting.has(need) }
    }

    invariant every group: [Text] {
      if is_closure(archive, instrument, needs, group) {
        every each in waiting { group.has(each) }
      }
    }

    if next == name { return :circular }
    if seen.has(next) { continue }
    kind = archive.kinds.get((instrument, next)) else return :unknown_kind
    waiting.append(kind.needs.map(need => Text(need)))
    seen.add(next)
  }

  prove is_closure(archive, instrument, needs, seen.keys())
  none
}

// A new circle would have to pass through `name`, and on into what it needs. That never leads back
// to `name`, so the part of the circle that's there would have been a circle already.
proof fn makes_no_circle(
  before: Archive,
  after: Archive,
  instrument: Text,
  name: Text,
  kind: Kind,
) {
  require is_well_planned(before), may_need(before, instrument, name, kind.needs)
  require after.kinds.differs_only_at(before.kinds, (instrument, name))
  require after.kinds.row((instrument, name)) == kind
  claim every group: [Text] { not is_circle(after, instrument, group) }

  prove every reached: [Text] {
    if is_closure(before, instrument, kind.needs, reached) and not reached.has(name) {
      every group: [Text] { not is_circle(after, instrument, group) }
    }
  } by {
    prove every group: [Text] { not is_circle(after, instrument, group) } by {
      prove not is_circle(before, instrument, group.filter(each => reached.has(each)))
    }
  }
}
