// What the observatory knows about its instruments. Every member may read all of it.
import server/store
import ./change { Change }
import ./frame { Frame, Withdrawal }
import ./kind { Kind }

pub type ChangeKey = (Text, Moment, Text)

pub data Archive {
  // By instrument and name. An instrument exists once it has a kind.
  kinds: store.Table<(Text, Text), Kind> = store.Table(),

  // By instrument, time and id.
  changes: store.Table<(Text, Moment, Text), Change> = store.Table(),

  frames: store.Table<Text, Frame, store.InMemory, FrameIndexes> = store.Table(),

  // By the id of the frame.
  withdrawals: store.Table<Text, Withdrawal> = store.Table(),
}

pub Archive is store.Tables

// By instrument, kind, filter and start. Each frame is there twice: under its own filter, and under
// `any_filter`.
pub data FrameIndexes { timeline: store.Index<(Text, Text, Text, Moment)> }

// No filter has an empty name.
pub const any_filter = ""

pub FrameIndexes is store.Indexes<Text, Frame> {
  fn add_keys(edit self, _id: Text, frame: Frame) {
    @timeline.add((frame.instrument, frame.kind, frame.filter, frame.start))
    @timeline.add((frame.instrument, frame.kind, any_filter, frame.start))
  }
}

pub fn Archive.has_instrument(self, instrument: Str) -> Bool { @kinds.count_under(instrument) > 0 }

// For an id that the store has given out.
pub fn Archive.frame(self, id: Str) -> Frame {
  @frames.get(id) else panic("frames are never removed")
}

// For a kind that a frame or another kind names.
pub fn Archive.kind(self, instrument: Str, name: Str) -> Kind {
  @kinds.get((instrument, name))
    else panic("a kind is defined before it's used, and is never removed")
}

// The ids of the stored frames that are of the same exposure as this one, oldest first.
pub fn Archive.frames_of_exposure(self, frame: Frame) -> List<Text> {
  claim every id: Text {
    result.has(id) == (@frames.row(id) is some(other) and other.is_same_exposure(frame))
  }

  key = (frame.instrument, frame.kind, Text(any_filter), frame.start)
  @frames.all_with_key(it => it.timeline, key).keys()
}

// The frames of one instrument, kind and filter, in order of their starts.
pub data Timeline { instrument: Str, kind: Str, filter: Str }

type TimelineKey = (Text, Text, Text, Moment)
pub type Walk = store.Iter<Text, Frame, store.InMemory, store.ByIndex<TimelineKey>>

pub spec fn Timeline.has(self, frame: Frame) -> Bool {
  frame.instrument == @instrument
    and frame.kind == @kind
    and (frame.filter == @filter or @filter == any_filter)
}

// Walks the frames that started no earlier than `first`, and no later than `last`.
pub fn Archive.walk(self, timeline: Timeline, first: Moment, last: Moment) -> Walk {
  claim not result.has_started
  claim every id: Text {
    if result.plan.rows.get(id) is some(frame) { @frames.row(id) == frame }
  }

  claim every id: Text {
    if @frames.row(id) is some(frame) and timeline.has(frame) and first <= frame.start <= last {
      result.rows_left().get(id) == frame
    }
  }

  @frames.all_by(it => it.timeline).from(timeline.at(first)).through(timeline.at(last))
}

// When the walk's nth frame started, counting from 1, or none if it has fewer.
pub fn Archive.nth_start(self, take walk: Walk, n: Int) -> Moment? {
  require not walk.has_started

  if (copy walk).count() < n { return none }
  ids = walk.limit(n).keys()
  @frame(try ids.last()).start
}

// A place in the timeline, for a walk to begin or end at.
fn Timeline.at(self, start: Moment) -> store.Prefix<TimelineKey> {
  claim every key: TimelineKey {
    if @has_key(key) { result.follows(key) == (key.3 < start) }
  } by {
    @is_in_order(start, key)
  }

  claim every key: TimelineKey {
    if @has_key(key) { result.covers(key) == (key.3 == start) }
  }

  @prefix(start)
}

fn Timeline.prefix(self, start: Moment) -> store.Prefix<TimelineKey> {
  (@instrument, @kind, @filter, start)
}

spec fn Timeline.has_key(self, key: TimelineKey) -> Bool {
  key.0 == @instrument and key.1 == @kind and key.2 == @filter
}

proof fn Timeline.is_in_order(self, start: Moment, key: TimelineKey) {
  claim if @has_key(key) { @prefix(start).follows(key) == (key.3 < start) }
}
