// The routes by which an astronomer gets a download manifest.
import error
import json { Json }
import server/config
import server/http { Created, Reply, Request, Response, SignedIn }
import server/private_rows { Private }
import server/saved_state { Tx }
import server/verbs { Verbs }
import ./access { Viewer }
import ./completeness { is_fair, is_manifest_for, is_unspoiled, is_whole }
import ./faithfulness { shows_manifest }
import ./frame_routes
import ./manifest { Manifest, Refusal, assemble }
import ./manifest_view { ManifestView, view }
import ./paging { Listing, Paging, listing }
import ./saved_manifest { SavedManifest }
import ./state { database, State }
import ./steering { Preference, Steering }

const max_manifest_size = 100_000
const max_listed = 500  // in `exclude` and `have` together
const max_selection_bytes = 262_144

pub fn add_routes(edit router: http.Router<Text>) {
  router.with(http.Options { time_limit: 60s, cpu: 1s }, group => {
    group.read("GET /manifests/:id", show)
    group.with(http.Options { max_body: max_selection_bytes }, roomy => {
      roomy.write("POST /manifests", create)
    })
  })

  router.read("GET /manifests", list)
  router.write("DELETE /manifests/:id", delete)
}

fn show(caller: SignedIn<Text>, request: Request, id: Str) -> ManifestView {
  database.read(request, state => open(state, access.viewer_for(caller), id))
}

pub fn open(state: State, viewer: Viewer, id: Str) -> ManifestView {
  claim if access.manifest(state, viewer, id) returns saved {
    succeeds and result.id == id and shows_manifest(result, state, saved.manifest)
  } else {
    fails
  }

  saved = access.manifest(state, viewer, id)
  view(state, id, saved, saved.manifest.account(state.archive))
}

data Summary is Json { id: Text, made_at: Moment, exposure_count: Int, file_count: Int }

// The newest come first.
fn list(caller: SignedIn<Text>, request: Request, wanted: Paging) -> Listing<Summary> {
  database.read(request, state => {
    viewer = access.viewer_for(caller)
    rows = state.manifests.all().under(caller.id).reversed()
    listing(rows.page(wanted.cursor, wanted.limit, ((_, id), stored) => {
      SavedManifest { made_at, manifest } = try access.read_manifest(viewer, stored)
      Summary {
        id,
        made_at,
        exposure_count: manifest.exposures.size,
        file_count: manifest.file_count(),
      }
    }))
  })
}

fn delete(caller: SignedIn<Text>, request: Request, id: Str) -> Response {
  database.write(request, caller, (state, tx) => {
    if not state.manifests.has((tx.user_id, id)) { fail error.not_found() }
    state.manifests.remove((tx.user_id, id))
    http.empty(204)
  })
}

type Exposures = List<Text> where 1 <= it.size <= 1_000, "must list 1 to 1,000 frames"

data Selection is Json {
  exposures: Exposures,
  prefer: Preference = :nearest,
  exclude: List<Text> = [],
  have: List<Text> = [],
}

fn Selection.steering(self) -> Steering {
  claim result.prefer == @prefer
  claim every id: Text { result.exclude.has(id) == @exclude.has(id) }
  claim every id: Text { result.have.has(id) == @have.has(id) }

  Steering { prefer: @prefer, exclude: Set.of(@exclude), have: Set.of(@have) }
}

const max_searches = 3

// The search can be long, so it's done before the write, where it holds up nobody. If the archive
// changes under it, it's done again.
fn create(caller: SignedIn<Text>, request: Request, selection: Selection) -> Response {
  // What's kept was found for this request's selection.
  claim before keep(_, _, kept) {
    any search(_, asked) returned answer { asked == selection and identical(kept, answer) }
  }

  // As a limit on the field's type, this would come before a bad `prefer` that's later in the body.
  if selection.exclude.size > max_listed {
    fail error.with_field(error.bad_request("At most 500 frames can be excluded."), "exclude")
  }

  if selection.exclude.size + selection.have.size > max_listed {
    too_many = error.bad_request("At most 500 frames can be listed in have and exclude together.")
    fail error.with_field(too_many, "have")
  }

  var searches = 0
  loop {
    searches += 1
    found = database.read(request, state => search(state, selection))

    // Manifests stop at 70% of memory and the store at 75%, which leaves the rest for the archive.
    has_room = config.has_memory_for_growth()
    return database.write(request, caller, (state, tx) => {
      if not has_room {
        fail error.new(507, "Memory is too full for manifests.", code: "memory")
      }

      keep(edit state, edit tx, found)
    }) catch e {
      if e.client_code() == "archive_changed" and searches < max_searches { continue }
      fail e
    }
  }
}

// A manifest on its way to the write, whose proof knows only what this type claims.
type Assembled { manifest: Manifest }
  claim is_whole(@manifest)

// A refusal waits for the write too, so that a repeated request gets its first answer.
type Found = ready(Assembled) | refused(Refusal)

fn search(state: State, selection: Selection) -> Found {
  claim match result {
    :ready(ready) => is_manifest_for(
      state.archive,
      selection.steering(),
      selection.exposures,
      ready.manifest,
    ) and is_unspoiled(state.archive, ready.manifest)
    :refused(refusal) =>
      is_fair(state.archive, selection.steering(), selection.exposures, max_manifest_size, refusal)
  }

  steering = selection.steering()
  manifest = assemble(
    state.archive, steering, selection.exposures, max_manifest_size,
  ) catch refusal {
    return :refused(refusal)
  }

  :ready(Assembled { manifest })
}

fn keep(edit state: State, edit tx: Tx, found: Found) -> Response {
  match found {
    :ready(ready) => Created(save(edit state, edit tx, ready.manifest)).respond()
    :refused(refusal) => refuse(refusal)
  }
}

fn save(edit state: State, edit tx: Tx, manifest: Manifest) -> ManifestView {
  proved require is_whole(manifest)
  claim succeeds == is_unspoiled(old state.archive, manifest)
  claim if succeeds { shows_manifest(result, old state, manifest) }

  // What's kept is what the astronomer was shown.
  claim if succeeds {
    saved = SavedManifest { made_at: result.made_at, manifest }
    identical(state.manifests.row((tx.user_id, result.id)), some(Private(tx.user_id, saved)))
  }

  account = manifest.account(state.archive)
  if account.is_outdated() {
    tx.rollback()
    fail error.conflict(
      "The archive changed during the search. Ask again.",
      code: "archive_changed",
    )
  }

  (id, saved) = (tx.new_id(), SavedManifest { made_at: tx.now, manifest })
  shown = view(state, id, saved, account)
  state.manifests.insert((tx.user_id, id), Private(tx.user_id, saved))
  shown
}

fn refuse(refusal: Refusal) -> Response {
  match refusal {
    :selected_and_excluded(_) =>
      fail error.with_field(error.bad_request("A selected frame can't be excluded."), "exclude")
    :unknown(id) => frame_routes.conflict("unknown_frame", "There's no such frame.", id)
    :withdrawn(id) => frame_routes.conflict("withdrawn", "This frame has been withdrawn.", id)
    :too_large =>
      fail error.new(422, "This set is too large. Select fewer exposures.", code: "too_large")
  }
}
