// Gathers a manifest's set: the selected frames, then their references, and so on down.
import ./archive { Archive }
import ./completeness {
  are_all_needed, are_matched, chooses, delivered_size, has_every_level, is_small_enough, size_of,
}
import ./frame { Frame }
import ./logbook { Logbook }
import ./matcher { Need, choose }
import ./steering { Steering }
import ./suitability { covers_needs, is_usable }
import ./survey { Survey }

// A set as far as it's been gathered. The first three fields are a Manifest's, and `delivered_size`
// is its `size` without the frames that are left out.
pub data Draft {
  frames: Map<Text, List<Need>> = Map(),
  left_out: Set<Text> = Set(),
  size: Int,
  delivered_size: Int,
}

// Its sizes and `left_out` are right for its frames.
spec fn Draft.adds_up(self, steering: Steering, selected: [Text]) -> Bool {
  @size == steering.exclude.size + steering.have.size + size_of(@frames)
    and @delivered_size == delivered_size(steering, selected, @frames)
    and every id: Text {
      @left_out.has(id) == (@frames.has(id) and steering.have.has(id) and not selected.has(id))
    }
}

fn Draft.new(steering: Steering) -> Draft {
  listed = steering.exclude.size + steering.have.size
  Draft { size: listed, delivered_size: listed }
}

// This is where it's decided whether a frame is delivered.
fn Draft.add(
  edit self,
  steering: Steering,
  selected: [Text],
  take id: Text,
  take needs: List<Need>,
) {
  proved require @adds_up(steering, selected) and not @frames.has(id)
  claim @adds_up(steering, selected)

  added = 1 + needs.sum(need => need.size())
  @size += added
  if steering.have.has(id) and not selected.has(id) {
    @left_out.add(id)
  } else {
    @delivered_size += added
  }

  @frames[id] = needs
}

// What's left out doesn't count toward a manifest's limit, so that having frames makes room. But it
// still takes memory, so the whole may only be this many times the limit.
const whole_size_factor = 2

pub fn Draft.fits(self, max_size: Size) -> Bool {
  claim result == is_small_enough(@delivered_size, @size, max_size)

  @delivered_size <= max_size and @size <= whole_size_factor * max_size
}

// Walks the levels in order. It stops early if the set no longer fits.
pub fn gather(archive: Archive, steering: Steering, selected: [Text], max_size: Size) -> Draft {
  proved require every id in selected { is_usable(archive, steering.exclude, id) }
  claim result.adds_up(steering, selected)
  claim are_matched(archive, steering, result.frames) and are_all_needed(selected, result.frames)
  claim every id, _ in result.frames { is_usable(archive, steering.exclude, id) }
  claim if is_small_enough(result.delivered_size, result.size, max_size) {
    has_every_level(result.frames) and every id in selected { result.frames.has(id) }
  }

  var draft = Draft.new(steering), queue = copy selected, done = 0
  var logbook = Logbook.new(), survey = Survey.new()
  while done < queue.size and draft.fits(max_size) {
    invariant logbook.is_true_of(archive) and survey.is_true_of(archive, steering)
    invariant 0 <= done <= queue.size and draft.adds_up(steering, selected)
    invariant every id in selected { queue.has(id) }
    invariant every i in 0..done { draft.frames.has(queue[i]) }
    invariant every id in queue { is_usable(archive, steering.exclude, id) }
    invariant every id, _ in draft.frames { is_usable(archive, steering.exclude, id) }
    invariant are_matched(archive, steering, draft.frames)
      and are_all_needed(selected, draft.frames)
    invariant every id in queue {
      selected.has(id) or any entry in draft.frames.entry_list() { chooses(entry.value, id) }
    }

    invariant every _, needs in draft.frames {
      every need in needs {
        every id in need.chosen { queue.has(id) }
      }
    }

    id = copy queue[done]
    done += 1
    if draft.frames.has(id) { continue }

    needs = needs_of(archive, steering, edit logbook, edit survey, archive.frame(id))
    prove every need in needs {
      every each in need.chosen { is_usable(archive, steering.exclude, each) }
    }

    queue.extend(needs.flat_map(need => copy need.chosen))
    draft.add(steering, selected, id, needs)
  }

  draft
}

fn needs_of(
  archive: Archive,
  steering: Steering,
  edit logbook: Logbook,
  edit survey: Survey,
  frame: Frame,
) -> List<Need> {
  proved require logbook.is_true_of(archive) and survey.is_true_of(archive, steering)
  claim logbook.is_true_of(archive) and survey.is_true_of(archive, steering)
  claim covers_needs(archive, steering, frame, result)

  names = archive.kind(frame.instrument, frame.kind).needs
  var needs = List<Need>()
  for name in names {
    needs.push(
      choose(
        archive,
        steering,
        edit logbook,
        edit survey,
        frame,
        name,
        archive.kind(frame.instrument, name),
      )
    )
  }

  needs
}
