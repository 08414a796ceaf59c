// What the observatory knows about its instruments. Every member may read all of it.
import server/store
import ./change { Change }
import ./frame { Frame, Withdrawal }
import ./kind { Kind }

pub data Archive {
  // By instrument and name. An instrument exists once it has a kind.
  kinds: store.Table<(Text, Text), Kind> = store.Table(),

  // By instrument, time and id.
  changes: store.Table<(Text, Moment, Text), Change> = store.Table(),

  frames: store.Table<Text, Frame, store.InMemory, FrameIndexes> = store.Table(),

  // By the id of the frame.
  withdrawals: store.Table<Text, Withdrawal> = store.Table(),
}

pub Archive is store.Tables

// By instrument, kind, filter and start. Each frame is there twice: under its own filter, and under
// `any_filter`.
pub data FrameIndexes { timeline: store.Index<(Text, Text, Text, Moment)> }

// No filter has an empty name.
pub const any_filter = ""

pub FrameIndexes is store.Indexes<Text, Frame> {
  fn add_keys(edit self, _id: Text, frame: Frame) {
    @timeline.add((frame.instrument, frame.kind, frame.filter, frame.start))
    @timeline.add((frame.instrument, frame.kind, any_filter, frame.start))
  }
}

pub fn Archive.has_instrument(self, instrument: Str) -> Bool { @kinds.count_under(instrument) > 0 }

pub fn Archive.kinds_of(self, instrument: Str) -> Map<Text, Kind> {
  Map.of(@kinds.all().under(instrument).to_list(), (((_, name), kind)) => (name, kind))
}
