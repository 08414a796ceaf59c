// The routes that upload, find, download and withdraw frames.
import error
import json { Json }
import server/attachments
import server/http { Created, Reply, Request, Response, SignedIn }
import server/rules
import server/verbs { Verbs }
import ./access { Operator }
import ./archive { any_filter }
import ./calendar { CalendarTime }
import ./change { Remark }
import ./frame { Celsius, Filter, Frame, PlainFilter, Withdrawal }
import ./kind { Degrees, ExposureLength, Name, Seconds }
import ./paging { Listing, Paging, listing }
import ./state { database, State }
import ./upload { FileName, Upload }

const max_file_bytes = 4 << 30

pub fn add_routes(edit router: http.Router<Text>) {
  router.read("GET /frames", search)
  router.read("GET /frames/:id", show)
  router.stream("GET /frames/:id/file", download)
  router.write("POST /frames/:id/withdrawal", withdraw)
  router.with(http.Options { max_body: max_file_bytes, stream_body: true }, group => {
    group.write_stream("POST /frames", receive)
  })
}

pub data FrameView is Json {
  id: Text,
  instrument: Text,
  kind: Text,
  start: Moment,
  exposure_seconds: Seconds,
  filter: Text,
  temperature: Degrees,
  name: Text,
  bytes: Int,
  sha256: Text,
  url: Text,
  uploaded_by: Text,
  uploaded_at: Moment,
  withdrawn: Withdrawal?,
}

// The view describes the frame with this id, and its file, as they're stored.
pub spec fn is_view_of(state: State, id: Text, shown: FrameView) -> Bool {
  state.archive.frames.row(id) is some(frame)
    and state.uploads.row(id) is some(upload)
    and shown.id == id
    and (shown.instrument, shown.kind, shown.filter) == (frame.instrument, frame.kind, frame.filter)
    and (shown.start, shown.exposure_seconds) == (frame.start, frame.exposure_seconds)
    and shown.temperature == frame.temperature
    and shown.name == upload.name
    and (shown.bytes, shown.sha256) == (upload.file.blob.size, upload.file.sha256)
    and shown.withdrawn == state.archive.withdrawals.row(id)
}

pub fn view(state: State, id: Str) -> FrameView {
  claim is_view_of(state, id, result) and result.url == "/frames/{id}/file"

  frame = state.archive.frame(id)
  upload = state.uploads.get(id) else panic("every frame has a file")
  FrameView {
    id,
    instrument: frame.instrument,
    kind: frame.kind,
    start: frame.start,
    exposure_seconds: frame.exposure_seconds,
    filter: frame.filter,
    temperature: frame.temperature,
    name: upload.name,
    bytes: upload.file.blob.size,
    sha256: upload.file.sha256,
    url: "/frames/{id}/file",
    uploaded_by: upload.by,
    uploaded_at: upload.at,
    withdrawn: state.archive.withdrawals.get(id),
  }
}

// `from` and `until` limit the frames' starts. The first is included, and the second isn't.
data Search is http.Query {
  instrument: Name,
  kind: Name,
  filter: Filter?,
  from: Moment?,
  until: Moment?,
}

fn search(
  _: SignedIn<Text>,
  request: Request,
  wanted: Search,
  paging: Paging,
) -> Listing<FrameView> {
  Search { instrument, kind, from, until, .. } = wanted
  filter: Str = wanted.filter else any_filter
  database.read(request, state => {
    if not state.archive.kinds.has((instrument, kind)) { fail error.not_found() }
    var rows = state.archive.frames.all_by(it => it.timeline).under((instrument, kind, filter))
    if from is some(first) { rows = rows.from((instrument, kind, filter, first)) }
    if until is some(end) { rows = rows.before((instrument, kind, filter, end)) }
    listing(rows.page(paging.cursor, paging.limit, (id, _) => view(state, id)))
  })
}

fn show(_: SignedIn<Text>, request: Request, id: Str) -> FrameView {
  database.read(request, state => {
    if not state.archive.frames.has(id) { fail error.not_found() }
    view(state, id)
  })
}

fn download(_: SignedIn<Text>, edit out: http.Stream, request: Request, id: Str) {
  Upload { name, file, .. } = database.read(request, state => error.found(state.uploads.get(id)))
  attachments.send(
    request,
    database.upload_folder(),
    file,
    "application/octet-stream",
    name,
    edit out,
  )
}

data NewFrame is http.Query {
  instrument: Name,
  kind: Name,
  name: FileName,
  start: CalendarTime,
  exposure_seconds: ExposureLength,
  filter: PlainFilter,
  temperature: Celsius,
  corrects: Text?,
}

fn receive(by: Operator, edit out: http.Stream, request: Request, new: NewFrame) {
  NewFrame { instrument, kind, name, start, exposure_seconds, filter, temperature, corrects } = new
  attachments.receive(
    request,
    rules.caller(by.caller),
    database.upload_folder(),
    max_file_bytes,
    edit out,
    database,
    (state, tx) => {
      check_kind(state, instrument, kind)  // so that a misspelling is refused before a long upload
      tx.user_id
    },
    (state, tx, file) => {
      check_kind(state, instrument, kind)
      if file.blob.size == 0 {
        fail error.bad_request("The file is empty.", code: "empty_file")
      }

      frame = Frame { instrument, kind, start, exposure_seconds, filter, temperature }
      if refusal_of_copy(state, frame, file.sha256, corrects) is some(refusal) { return refusal }

      id = tx.new_id()
      state.archive.frames.insert(id, frame)
      state.uploads.insert(id, Upload { name, file, by: tx.user_id, at: tx.now })
      Created(view(state, id)).respond()
    },
  )
}

fn check_kind(state: State, instrument: Str, kind: Str) {
  if not state.archive.kinds.has((instrument, kind)) {
    fail error.conflict("This instrument has no such kind.", code: "unknown_kind")
  }
}

// A second copy of a file or an exposure would count as a second frame, and could make a short set
// look complete. Or it would bring a withdrawn frame back. So either may only come again to correct
// its latest frame, by name, once that's been withdrawn.
fn refusal_of_copy(state: State, frame: Frame, sha256: Str, corrects: Text?) -> Response? {
  claim if result is none {
    every id: Text {
      if repeats(state, frame, sha256, id) { state.archive.withdrawals.row(id) is not none }
    }
  }

  claim if is_new(state, frame, sha256) {
    (result is none) == (corrects is none)
  } else if result is none {
    corrects is some(named)
      and state.archive.withdrawals.row(named) is not none
      and repeats(state, frame, sha256, named)
  }

  same_file = state.uploads.all_with_key(it => it.sha256, sha256).keys()
  if last_in_use(state, same_file) is some(in_use) {
    return conflict("duplicate", "This file is already stored.", in_use)
  }

  if same_file.last() is some(latest) and corrects != latest {
    message = "This file was withdrawn. To correct it, name its frame in `corrects`."
    return conflict("withdrawn", message, latest)
  }

  same_exposure = state.archive.frames_of_exposure(frame)
  if last_in_use(state, same_exposure) is some(in_use) {
    return conflict("duplicate", "This exposure is already stored.", in_use)
  }

  // A corrected file may take another withdrawn frame's start, as when two starts were swapped.
  if not same_file.is_empty() { return none }

  latest = same_exposure.last() else {
    named = try corrects
    return conflict("not_a_correction", "That frame doesn't have this file.", named)
  }

  if corrects == latest { return none }
  message = "This exposure was withdrawn. To correct it, name its frame in `corrects`."
  conflict("withdrawn", message, latest)
}

fn last_in_use(state: State, ids: [Text]) -> Text? {
  claim (result is none) == every id in ids { state.archive.withdrawals.row(id) is not none }

  ids.last_where(id => not state.archive.withdrawals.has(id))
}

// The upload has the same bytes as the stored frame `id`, or is of the same exposure.
spec fn repeats(state: State, frame: Frame, sha256: Text, id: Text) -> Bool {
  state.uploads.row(id)?.file.sha256 == sha256
    or (state.archive.frames.row(id) is some(stored) and stored.is_same_exposure(frame))
}

spec fn is_new(state: State, frame: Frame, sha256: Text) -> Bool {
  every id: Text { not repeats(state, frame, sha256, id) }
}

data Conflict is Json { error: Text, message: Text, frame: Text }

// A 409 in the server's usual shape, which also says what frame it's about.
pub fn conflict(code: Str, message: Str, frame: Str) -> Response {
  http.json(409, json.encode(Conflict { error: code, message, frame }))
}

data NewWithdrawal is Json { reason: Remark }

fn withdraw(by: Operator, request: Request, id: Str, new: NewWithdrawal) -> Response {
  database.write(request, by.caller, (state, tx) => {
    if not state.archive.frames.has(id) { fail error.not_found() }
    if state.archive.withdrawals.has(id) {
      return conflict("withdrawn", "This frame is already withdrawn.", id)
    }

    // A bad frame mustn't stay in use because the store is full.
    tx.allow_when_full()
    state.archive.withdrawals.insert(id, Withdrawal {
      reason: new.reason,
      by: tx.user_id,
      at: tx.now,
    })

    http.json_of(200, view(state, id))
  })
}
