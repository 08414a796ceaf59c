// What the observatory knows about its instruments. Every member may read all of it.
import server/store
import ./change { Change }
import ./frame { Frame, Withdrawal }
import ./kind { Kind }

pub type ChangeKey = (Text, Moment, Text)

pub data Archive {
  // By instrument and name. An instrument exists once it has a kind.
  kinds: store.Table<(Text, Text), Kind> = store.Table(),

  // By instrument, time and id.
  changes: store.Table<(Text, Moment, Text), Change> = store.Table(),

  frames: store.Table<Text, Frame, store.InMemory, FrameIndexes> = store.Table(),

  // By the id of the frame.
  withdrawals: store.Table<Text, Withdrawal> = store.Table(),
}

pub Archive is store.Tables

// By instrument, kind, filter and start. Each frame is there twice: under its own filter, and under
// `any_filter`.
pub data FrameIndexes { timeline: store.Index<(Text, Text, Text, Moment)> }

// No filter has an empty name.
pub const any_filter = ""

pub FrameIndexes is store.Indexes<Text, Frame> {
  fn add_keys(edit self, _id: Text, frame: Frame) {
    @timeline.add((frame.instrument, frame.kind, frame.filter, frame.start))
    @timeline.add((frame.instrument, frame.kind, any_filter, frame.start))
  }
}

pub fn Archive.has_instrument(self, instrument: Str) -> Bool { @kinds.count_under(instrument) > 0 }

// For an id that the store has given out.
pub fn Archive.frame(self, id: Str) -> Frame {
  @frames.get(id) else panic("frames are never removed")
}

// For a kind that a frame or another kind names.
pub fn Archive.kind(self, instrument: Str, name: Str) -> Kind {
  @kinds.get((instrument, name))
    else panic("a kind is defined before it's used, and is never removed")
}

// A place in an instrument's log of changes, for a walk to begin or end at.
pub fn log_at(instrument: Str, at: Moment) -> store.Prefix<ChangeKey> {
  claim every key: ChangeKey {
    if key.0 == instrument { result.follows(key) == (key.1 < at) }
  } by {
    log_is_in_order(instrument, at, key)
  }

  claim every key: ChangeKey {
    if key.0 == instrument { result.covers(key) == (key.1 == at) }
  }

  log_prefix(instrument, at)
}

fn log_prefix(instrument: Str, at: Moment) -> store.Prefix<ChangeKey> { (instrument, at) }

// The prover finds this for one key at a time, but not under an `every`.
proof fn log_is_in_order(instrument: Str, at: Moment, key: ChangeKey) {
  claim if key.0 == instrument { log_prefix(instrument, at).follows(key) == (key.1 < at) }
}

// The changes that were made later than `began`, and no later than `ended`.
pub fn Archive.changes_between(
  self,
  instrument: Str,
  began: Moment,
  ended: Moment,
) -> List<(ChangeKey, Change)> {
  claim every (key, change) in result {
    @changes.row(key) == change and key.0 == instrument and began < key.1 <= ended
  }

  claim every key: ChangeKey {
    if @changes.row(key) is some(change) and key.0 == instrument and began < key.1 <= ended {
      result.has((key, change))
    }
  }

  @changes.all()
    .under(instrument)
    .after(log_at(instrument, began))
    .through(log_at(instrument, ended))
    .to_list()
}

pub fn Archive.kinds_of(self, instrument: Str) -> Map<Text, Kind> {
  Map.of(@kinds.all().under(instrument).to_list(), (((_, name), kind)) => (name, kind))
}

type Walk = store.Iter<Text, Frame, store.InMemory, store.ByIndex<(Text, Text, Text, Moment)>>

// A walk over frames in order of how near to `middle` they started. Of two that are as near, the
// earlier comes first.
pub unique type Outward {
  middle: Moment,
  earlier: Walk,
  later: Walk,
  next_earlier: (Text, Frame)?,
  next_later: (Text, Frame)?,
}

// Walks the frames of one kind and filter that started no earlier than `first`, and no later than
// `last`.
pub fn Archive.outward(
  self,
  instrument: Str,
  kind: Str,
  filter: Str,
  first: Moment,
  middle: Moment,
  last: Moment,
) -> Outward {
  var earlier = @frames
    .all_by(it => it.timeline)
    .from((instrument, kind, filter, first))
    .through((instrument, kind, filter, middle))
    .reversed()
  var later = @frames
    .all_by(it => it.timeline)
    .after((instrument, kind, filter, middle))
    .through((instrument, kind, filter, last))
  (next_earlier, next_later) = (step(edit earlier), step(edit later))
  Outward { middle, earlier, later, next_earlier, next_later }
}

fn step(edit walk: Walk) -> (Text, Frame)? {
  row = try walk.next()
  (row.key(), row.value())
}

pub fn Outward.next(edit self) -> (Text, Frame)? {
  goes_back = match (@next_earlier?.1.start, @next_later?.1.start) {
    (some(before), some(after)) => @middle - before <= after - @middle
    (_, after) => after is none
  }

  if goes_back {
    replace(edit @next_earlier, step(edit @earlier))
  } else {
    replace(edit @next_later, step(edit @later))
  }
}
