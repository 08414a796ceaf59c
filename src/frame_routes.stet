// The routes that upload, find and download frames.
import error
import json { Json }
import server/attachments
import server/http { Created, Reply, Request, SignedIn }
import server/rules
import server/verbs { Verbs }
import ./access { Operator }
import ./frame { Celsius, Filter, Frame }
import ./kind { Degrees, ExposureLength, Name, Seconds }
import ./state { database, State }
import ./upload { FileName, Upload }

const max_file_bytes = 4 << 30

pub fn add_routes(edit router: http.Router<Text>) {
  router.read("GET /frames/:id", show)
  router.stream("GET /frames/:id/file", download)
  router.with(http.Options { max_body: max_file_bytes, stream_body: true }, group => {
    group.write_stream("POST /frames", receive)
  })
}

pub data FrameView is Json {
  id: Text,
  instrument: Text,
  kind: Text,
  start: Moment,
  exposure_seconds: Seconds,
  filter: Text,
  temperature: Degrees,
  name: Text,
  bytes: Int,
  sha256: Text,
  url: Text,
  uploaded_by: Text,
  uploaded_at: Moment,
}

pub fn view(state: State, id: Str) -> FrameView {
  frame = state.archive.frames.get(id) else panic("frames are never removed")
  upload = state.uploads.get(id) else panic("every frame has a file")
  FrameView {
    id,
    instrument: frame.instrument,
    kind: frame.kind,
    start: frame.start,
    exposure_seconds: frame.exposure_seconds,
    filter: frame.filter,
    temperature: frame.temperature,
    name: upload.name,
    bytes: upload.file.blob.size,
    sha256: upload.file.sha256,
    url: "/frames/{id}/file",
    uploaded_by: upload.by,
    uploaded_at: upload.at,
  }
}

fn show(_: SignedIn<Text>, request: Request, id: Str) -> FrameView {
  database.read(request, state => {
    if not state.archive.frames.has(id) { fail error.not_found() }
    view(state, id)
  })
}

fn download(_: SignedIn<Text>, edit out: http.Stream, request: Request, id: Str) {
  Upload { name, file, .. } = database.read(request, state => error.found(state.uploads.get(id)))
  attachments.send(
    request,
    database.upload_folder(),
    file,
    "application/octet-stream",
    name,
    edit out,
  )
}

data NewFrame is http.Query {
  instrument: Name,
  kind: Name,
  name: FileName,
  start: Moment,
  exposure_seconds: ExposureLength,
  filter: Filter,
  temperature: Celsius,
}

fn receive(by: Operator, edit out: http.Stream, request: Request, new: NewFrame) {
  NewFrame { instrument, kind, name, start, exposure_seconds, filter, temperature } = new
  attachments.receive(
    request,
    rules.caller(by.caller),
    database.upload_folder(),
    max_file_bytes,
    edit out,
    database,
    (state, tx) => {
      if not state.archive.kinds.has((instrument, kind)) {
        fail error.conflict("This instrument has no such kind.", code: "unknown_kind")
      }

      tx.user_id
    },
    (state, tx, file) => {
      if file.blob.size == 0 {
        fail error.bad_request("The file is empty.", code: "empty_file")
      }

      // A second copy would count as a second frame, and could make a short set look complete.
      if state.uploads.all_with_key(it => it.sha256, file.sha256).keys() is [earlier, ..] {
        return already_stored(earlier)
      }

      id = tx.new_id()
      state.archive.frames.insert(id, Frame {
        instrument,
        kind,
        start,
        exposure_seconds,
        filter,
        temperature,
      })

      state.uploads.insert(id, Upload { name, file, by: tx.user_id, at: tx.now })
      Created(view(state, id)).respond()
    },
  )
}

data Duplicate is Json { error: Text, message: Text, frame: Text }

fn already_stored(frame: Str) -> http.Response {
  message = "This file is already stored."
  http.json(409, json.encode(Duplicate { error: "duplicate", message, frame }))
}
