// The routes by which an astronomer gets a download manifest.
import error
import format { Flat }
import json { Json }
import server/http { Created, Reply, Request, Response, SignedIn }
import server/private_rows { Private }
import server/saved_state { Tx }
import server/verbs { Verbs }
import ./access
import ./frame_routes { FrameView }
import ./kind { Matching }
import ./manifest { Account, BrokenMatch, Manifest, Refusal, Shortage, assemble }
import ./matcher { Need, Period }
import ./paging { Listing, Paging, listing }
import ./saved_manifest { SavedManifest }
import ./state { database, State }

const max_manifest_size = 100_000

pub fn add_routes(edit router: http.Router<Text>) {
  router.with(http.Options { time_limit: 60s, cpu: 1s }, group => {
    group.write("POST /manifests", create)
    group.read("GET /manifests/:id", show)
  })

  router.read("GET /manifests", list)
  router.write("DELETE /manifests/:id", delete)
}

data ManifestView is Json {
  id: Text,
  made_at: Moment,
  complete: Bool,
  exposures: List<Text>,
  lacking: List<ShortageView>,
  withdrawn: List<Text>,
  invalidated: List<BrokenMatch>,
  total_bytes: Int,
  files: List<FileView>,
}

// `path` is where to save the file, since two nights' files often have the same name.
data FileView is Json { frame: Flat<FrameView>, path: Text, references: Map<Text, List<Text>> }

data ShortageView is Json {
  frame: Text,
  kind: Text,
  required: Int,
  found: Int,
  matching: Matching,
  period: Flat<Period>,
}

fn view(state: State, id: Str, saved: SavedManifest, account: Account) -> ManifestView {
  files = saved.manifest.files.map((frame, needs) => file_view(state, frame, needs))
  ManifestView {
    id,
    made_at: saved.made_at,
    complete: account.is_complete(),
    exposures: saved.manifest.exposures,
    lacking: account.lacking.map(shortage => shortage_view(shortage)),
    withdrawn: account.withdrawn,
    invalidated: account.invalidated,
    total_bytes: files.sum(file => file.frame.value.bytes),
    files,
  }
}

fn file_view(state: State, id: Str, needs: [Need]) -> FileView {
  frame = frame_routes.view(state, id)
  path = "{frame.instrument}/{frame.kind}/{id}-{frame.name}"
  FileView {
    frame: Flat { value: frame },
    path,
    references: Map.of(needs, need => (need.kind, need.chosen)),
  }
}

fn shortage_view(shortage: Shortage) -> ShortageView {
  Need { kind, required, matching, period, chosen } = shortage.need
  ShortageView {
    frame: shortage.frame,
    kind,
    required,
    found: chosen.size,
    matching,
    period: Flat { value: period },
  }
}

fn show(caller: SignedIn<Text>, request: Request, id: Str) -> ManifestView {
  database.read(request, state => {
    saved = access.manifest(state, access.viewer_for(caller), id)
    view(state, id, saved, saved.manifest.account(state.archive))
  })
}

data Summary is Json { id: Text, made_at: Moment, exposure_count: Int, file_count: Int }

// The newest come first.
fn list(caller: SignedIn<Text>, request: Request, wanted: Paging) -> Listing<Summary> {
  database.read(request, state => {
    viewer = access.viewer_for(caller)
    rows = state.manifests.all().under(caller.id).reversed()
    listing(rows.page(wanted.cursor, wanted.limit, ((_, id), stored) => {
      SavedManifest { made_at, manifest } = try access.read_manifest(viewer, stored)
      Summary {
        id,
        made_at,
        exposure_count: manifest.exposures.size,
        file_count: manifest.files.size,
      }
    }))
  })
}

fn delete(caller: SignedIn<Text>, request: Request, id: Str) -> Response {
  database.write(request, caller, (state, tx) => {
    if not state.manifests.has((tx.user_id, id)) { fail error.not_found() }
    state.manifests.remove((tx.user_id, id))
    http.empty(204)
  })
}

type Exposures = List<Text> where 1 <= it.size <= 1_000, "must list 1 to 1,000 frames"
data Selection is Json { exposures: Exposures }

const max_searches = 3

// The search can be long, so it's done before the write, where it holds up nobody. If the archive
// changes under it, it's done again.
fn create(caller: SignedIn<Text>, request: Request, selection: Selection) -> Response {
  var searches = 0
  loop {
    searches += 1
    found = database.read(request, state => search(state, selection))
    return database.write(
      request,
      caller,
      (state, tx) => keep(edit state, edit tx, found),
    ) catch e {
      if e.client_code() == "archive_changed" and searches < max_searches { continue }
      fail e
    }
  }
}

// A refusal waits for the write too, so that a repeated request gets its first answer.
type Found = ready(Manifest) | refused(Refusal)

fn search(state: State, selection: Selection) -> Found {
  manifest = assemble(state.archive, selection.exposures, max_manifest_size) catch refusal {
    return :refused(refusal)
  }

  :ready(manifest)
}

fn keep(edit state: State, edit tx: Tx, found: Found) -> Response {
  manifest = match found {
    :ready(ready) => ready
    :refused(refusal) => return refuse(refusal)
  }

  account = manifest.account(state.archive)
  if account.is_outdated() {
    tx.rollback()
    fail error.conflict(
      "The archive changed during the search. Ask again.",
      code: "archive_changed",
    )
  }

  (id, saved) = (tx.new_id(), SavedManifest { made_at: tx.now, manifest })
  response = Created(view(state, id, saved, account)).respond()
  state.manifests.insert((tx.user_id, id), Private(tx.user_id, saved))
  response
}

fn refuse(refusal: Refusal) -> Response {
  match refusal {
    :unknown(id) => frame_routes.conflict("unknown_frame", "There's no such frame.", id)
    :withdrawn(id) => frame_routes.conflict("withdrawn", "This frame has been withdrawn.", id)
    :too_large =>
      fail error.new(422, "This set is too large. Select fewer exposures.", code: "too_large")
  }
}
