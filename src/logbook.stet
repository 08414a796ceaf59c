// Finds the changes around a frame. A manifest asks that for each need of each frame, and most of
// a log is about other things. So it's read once for each kind, and only those times are kept.
import ./archive { Archive, ChangeKey }
import ./frame { Frame }
import ./matcher { Period }
import ./suitability { is_break, is_period }

// The times of the changes that invalidate a kind, by instrument and kind. It's only true of the
// archive that it was filled from, so it lasts for one look at that.
pub type Logbook { breaks: Map<(Text, Text), List<Moment>> = Map() }

pub spec fn Logbook.is_true_of(self, archive: Archive) -> Bool {
  every key, times in @breaks { are_breaks(archive, key.0, key.1, times) }
}

// These are the times of all the kind's breaks and of nothing else, in order.
spec fn are_breaks(archive: Archive, instrument: Str, kind: Str, times: [Moment]) -> Bool {
  (every key: ChangeKey {
    if is_break(archive, instrument, kind, key) { times.has(key.1) }
  })
    and (every at in times {
      any key: ChangeKey { is_break(archive, instrument, kind, key) and key.1 == at }
    })
    and every j in 0..times.size {
      every i in 0..j { times[i] <= times[j] }
    }
}

pub fn Logbook.new() -> Logbook {
  claim every archive: Archive { result.is_true_of(archive) }

  Logbook {}
}

pub fn Logbook.period_around(edit self, archive: Archive, target: Frame, kind: Str) -> Period {
  proved require @is_true_of(archive)
  claim @is_true_of(archive) and is_period(archive, target, kind, result)

  key = (Text(target.instrument), Text(kind))
  if not @breaks.has(key) { @breaks[key] = read_breaks(archive, target.instrument, kind) }
  times = @breaks[key]
  period_at(times, target.start)
}

fn read_breaks(archive: Archive, instrument: Str, kind: Str) -> List<Moment> {
  claim are_breaks(archive, instrument, kind, result)

  var times = List<Moment>()
  for row in archive.changes.all().under(instrument) {
    invariant every key: ChangeKey {
      if is_break(archive, instrument, kind, key) { _rest.rows_left().has(key) or times.has(key.1) }
    }

    invariant every at in times {
      any key: ChangeKey { is_break(archive, instrument, kind, key) and key.1 == at }
    }

    if row.read(change => change.affects(kind)) { times.push(row.key().1) }
  }

  times.sort()
  times
}

fn period_at(times: [Moment], now: Moment) -> Period {
  proved require every j in 0..times.size {
    every i in 0..j { times[i] <= times[j] }
  }

  claim if result.last_change is some(last) { last <= now and times.has(last) }
  claim if result.next_change is some(next) { now < next and times.has(next) }
  claim every at in times {
    if at <= now {
      result.last_change is some(last) and at <= last
    } else {
      result.next_change is some(next) and next <= at
    }
  }

  past = times.partition_point(at => at <= now)
  Period { last_change: times.get(past - 1), next_change: times.get(past) }
}
