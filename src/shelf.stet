// A stretch of one kind's frames, each rated as ready or not. Rating a frame can mean a look at all
// that are near it, and that's far quicker in a list than in the store's index.
import ./archive { Archive }
import ./frame { Frame }
import ./kind { FrameCount }
import ./nearby { Search, rank }
import ./readiness { are_lacks, is_ready }
import ./steering { Steering }
import ./suitability { suits }

// `lacks` lists the kinds of which too few ready frames suit the frame.
pub data Rated { id: Text, frame: Frame, lacks: List<Text> }

// It's a stored frame that's neither withdrawn nor excluded, and it's rated rightly.
pub spec fn Rated.is_true_of(self, archive: Archive, steering: Steering) -> Bool {
  archive.frames.row(@id) == @frame
    and archive.withdrawals.row(@id) is none
    and not steering.exclude.has(@id)
    and are_lacks(archive, steering, @id, @lacks)
    and @lacks.is_empty() == is_ready(archive, steering, @id)
}

// Each comes once, in order of their starts.
pub spec fn are_in_order(frames: [Rated]) -> Bool {
  every j in 0..frames.size {
    every i in 0..j {
      frames[i].frame.start <= frames[j].frame.start and frames[i].id != frames[j].id
    }
  }
}

fn Rated.fits(self, search: Search, as_ready: Bool) -> Bool {
  @lacks.is_empty() == as_ready and search.admits(@frame)
}

// The frames that started no earlier than `first` and no later than `last`, in order of their
// starts. It leaves out those that are withdrawn or excluded.
pub data Shelf { first: Moment, last: Moment, frames: List<Rated> }

// The shelf has every frame that suits the search's target, and the search admits no other on it.
pub spec fn Shelf.serves(self, archive: Archive, steering: Steering, search: Search) -> Bool {
  Search { target, kind, matching, .. } = search
  are_in_order(@frames)
    and (every each in @frames {
      each.is_true_of(archive, steering)
        and search.admits(each.frame) == suits(archive, steering, target, kind, matching, each.id)
    })
    and every id: Text {
      if suits(archive, steering, target, kind, matching, id) {
        any each in @frames { each.id == id }
      }
    }
}

// Each of these positions comes once, in order of rank.
spec fn Shelf.are_ranked(self, search: Search, found: [Size]) -> Bool {
  every j in 0..found.size {
    every i in 0..j {
      found[i] != found[j] and @rank_of(search, found[i]) <= @rank_of(search, found[j])
    }
  }
}

pub spec fn Shelf.rank_of(self, search: Search, at: Int) -> Int {
  if @frames.get(at) is some(each) { rank(search.target, each.frame) } else { 0 }
}

// The positions of the nearest frames that suit, and are ready or not as asked, nearest first.
pub fn Shelf.nearest(self, search: Search, are_ready: Bool, most: Size) -> List<Size> {
  proved require are_in_order(@frames)
  claim result.size <= most and @are_ranked(search, result)
  claim every at in result { at < @frames.size and @frames[at].fits(search, are_ready) }
  claim every at in 0..@frames.size {
    if @frames[at].fits(search, are_ready) and not result.has(at) {
      result.size == most
        and every each in result { @rank_of(search, each) <= @rank_of(search, at) }
    }
  }

  (frames, target, window) = (@frames[..], search.target, search.window())
  low = frames.partition_point(each => each.frame.start < window.first)
  middle = frames.partition_point(each => each.frame.start <= target.start)
  high = frames.partition_point(each => each.frame.start <= window.last)
  prove every at in 0..frames.size {
    if frames[at].fits(search, are_ready) { low <= at < high }
  }

  // It has dealt with `frames[from..to]`. Each turn takes the nearer of the next that fit on each
  // side.
  var found = List<Size>(), from = middle, to = middle
  while found.size < most {
    invariant 0 <= from <= middle <= to <= frames.size
    invariant every at in found { from <= at < to and frames[at].fits(search, are_ready) }
    invariant every at in from..to {
      if frames[at].fits(search, are_ready) { found.has(at) }
    }

    invariant every at in 0..frames.size {
      if (at < from or to <= at) and frames[at].fits(search, are_ready) {
        every each in found { @rank_of(search, each) <= @rank_of(search, at) }
      }
    }

    spec was_from = from
    while low < from and not frames[from - 1].fits(search, are_ready) {
      invariant every at in from..was_from { not frames[at].fits(search, are_ready) }

      from -= 1
    }

    while to < high and not frames[to].fits(search, are_ready) { to += 1 }

    if low < from and (high <= to or @rank_at(search, from - 1) < @rank_at(search, to)) {
      from -= 1
      found.push(from)
    } else if to < high {
      found.push(to)
      to += 1
    } else {
      break
    }
  }

  found
}

// The positions of the frames that fill a need, nearest first, and of the nearest that they pass
// over.
pub data Picked { taken: List<Size>, passed: Size? }

// The frame at this position suits, and wasn't taken.
spec fn Shelf.leaves(self, search: Search, taken: [Size], at: Int) -> Bool {
  0 <= at < @frames.size and search.admits(@frames[at].frame) and not taken.has(at)
}

spec fn Shelf.passes(self, search: Search, taken: [Size], at: Int) -> Bool {
  @leaves(search, taken, at) and any each in taken { @rank_of(search, at) < @rank_of(search, each) }
}

spec fn Shelf.is_ready_at(self, at: Int) -> Bool {
  @frames.get(at) is some(each) and each.lacks.is_empty()
}

pub spec fn Shelf.is_best_pick(self, search: Search, required: Int, picked: Picked) -> Bool {
  taken = picked.taken
  taken.size <= required
    and (every at in taken { at < @frames.size and search.admits(@frames[at].frame) })
    and @are_ranked(search, taken)
    and (every at in 0..@frames.size {
      if @leaves(search, taken, at) {
        taken.size == required and every each in taken {
          if @is_ready_at(at) == @is_ready_at(each) {
            @rank_of(search, each) <= @rank_of(search, at)
          } else {
            @is_ready_at(each)
          }
        }
      }
    })
    and (if picked.passed is some(passed) { @passes(search, taken, passed) })
    and every at in 0..@frames.size {
      if @passes(search, taken, at) {
        picked.passed is some(passed) and @rank_of(search, passed) <= @rank_of(search, at)
      }
    }
}

// Takes the nearest ready frames, and fills up with the nearest others.
pub fn Shelf.pick(self, search: Search, required: FrameCount) -> Picked {
  proved require are_in_order(@frames)
  claim @is_best_pick(search, required, result)

  ready = @nearest(search, are_ready: true, most: required)
  room = required - ready.size

  // The one after those that there's room for is the only one that could be named as passed over.
  others = @nearest(search, are_ready: false, most: room + 1)
  fillers = others.first_items(room)
  var taken = ready + fillers
  taken.sort_by_int(at => @rank_at(search, at))
  prove @are_ranked(search, taken)
  prove every at in 0..@frames.size {
    if @leaves(search, taken, at) and not @is_ready_at(at) {
      others.size == room + 1 and @rank_of(search, others[room]) <= @rank_of(search, at)
    }
  }

  prove every at in 0..@frames.size {
    if @leaves(search, taken, at) and @is_ready_at(at) {
      room == 0 and not @passes(search, taken, at)
    }
  }

  prove if others.size > room { @leaves(search, taken, others[room]) }
  if others.get(room) is some(next)
      and taken.any(at => @rank_at(search, next) < @rank_at(search, at)) {
    return Picked { taken, passed: next }
  }

  Picked { taken, passed: none }
}

fn Shelf.rank_at(self, search: Search, at: Size) -> Int { rank(search.target, @frames[at].frame) }
