// A stretch of one kind's frames, each rated as ready or not. Rating a frame can mean a look at all
// that are near it, and that's far quicker in a list than in the store's index.
import ./frame { Frame }
import ./kind { FrameCount }
import ./matcher { PassedOver }
import ./nearby { Search, rank }

// `lacks` lists the kinds of which too few ready frames suit the frame.
pub data Rated { id: Text, frame: Frame, lacks: List<Text> }

fn Rated.fits(self, search: Search, is_ready: Bool) -> Bool {
  @lacks.is_empty() == is_ready and search.admits(@frame)
}

// The frames that started no earlier than `first` and no later than `last`, in order of their
// starts. It leaves out those that are withdrawn or excluded.
pub data Shelf { first: Moment, last: Moment, frames: List<Rated> }

// The positions of the nearest frames that suit, and are ready or not as asked, nearest first.
fn Shelf.nearest(self, search: Search, are_ready: Bool, most: Size) -> List<Size> {
  (frames, target, window) = (@frames[..], search.target, search.window())
  low = frames.partition_point(each => each.frame.start < window.first)
  middle = frames.partition_point(each => each.frame.start <= target.start)
  high = frames.partition_point(each => each.frame.start <= window.last)

  // It has dealt with `frames[from..to]`. Each turn takes the nearer of the next that fit on each
  // side.
  var found = List<Size>(), from = middle, to = middle
  while found.size < most {
    while low < from and not frames[from - 1].fits(search, are_ready) { from -= 1 }
    while to < high and not frames[to].fits(search, are_ready) { to += 1 }
    if low < from and (high <= to or @rank_at(search, from - 1) < @rank_at(search, to)) {
      from -= 1
      found.push(from)
    } else if to < high {
      found.push(to)
      to += 1
    } else {
      break
    }
  }

  found
}

pub fn Shelf.has_enough_ready(self, search: Search, required: FrameCount) -> Bool {
  @nearest(search, are_ready: true, most: required).size == required
}

// The ids of the frames that fill a need, nearest first.
pub data Picked { chosen: List<Text>, passed_over: PassedOver? = none }

// Takes the nearest ready frames, and fills up with the nearest others.
pub fn Shelf.pick(self, search: Search, required: FrameCount) -> Picked {
  ready = @nearest(search, are_ready: true, most: required)
  room = required - ready.size

  // The one after those that fit is the only one that could be reported as passed over.
  others = @nearest(search, are_ready: false, most: room + 1)
  taken = (ready + others.first_items(room)).sorted_by(at => @rank_at(search, at))
  chosen = taken.map(at => copy @frames[at].id)
  if others.get(room) is some(next)
      and taken.any(at => @rank_at(search, next) < @rank_at(search, at)) {
    Rated { id, lacks, .. } = @frames[next]
    return Picked { chosen, passed_over: PassedOver { reference: id, lacks } }
  }

  Picked { chosen }
}

fn Shelf.rank_at(self, search: Search, at: Size) -> Int { rank(search.target, @frames[at].frame) }
