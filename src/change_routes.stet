// The routes for each instrument's log of changes.
import error
import json { Json }
import server/http { Created, Reply, Request, Response, SignedIn }
import server/verbs { Verbs }
import ./access { Curator, Operator }
import ./calendar { CalendarTime }
import ./change { Change, Remark }
import ./kind { Name }
import ./paging { Listing, Paging, listing }
import ./state { database }

pub fn add_routes(edit router: http.Router<Text>) {
  router.read("GET /instruments/:instrument/changes", list)
  router.write("POST /instruments/:instrument/changes", log)
  router.write("DELETE /instruments/:instrument/changes/:id", retract)
}

data ChangeView is Json {
  id: Text,
  at: Moment,
  description: Text,
  invalidates: List<Name>?,
  logged_by: Text,
}

fn view(id: Str, at: Moment, change: Change) -> ChangeView {
  Change { description, invalidates, logged_by } = change
  ChangeView { id, at, description, invalidates, logged_by }
}

fn list(
  _: SignedIn<Text>,
  request: Request,
  instrument: Str,
  wanted: Paging,
) -> Listing<ChangeView> {
  database.read(request, state => {
    if not state.archive.has_instrument(instrument) { fail error.not_found() }
    rows = state.archive.changes.all().under(instrument)
    listing(rows.page(wanted.cursor, wanted.limit, ((_, at, id), change) => view(id, at, change)))
  })
}

data NewChange is Json { at: CalendarTime, description: Remark, invalidates: List<Name>? }

// A misspelled instrument or kind is refused, since that change would invalidate nothing.
fn log(by: Operator, request: Request, instrument: Str, new: NewChange) -> Response {
  database.write(request, by.caller, (state, tx) => {
    if not state.archive.has_instrument(instrument) { fail error.not_found() }
    if new.invalidates is some(names)
        and not names.all(name => state.archive.kinds.has((instrument, name))) {
      fail error.conflict("This instrument has no such kind.", code: "unknown_kind")
    }

    // A manifest mustn't stay complete across a change because the store is full.
    tx.allow_when_full()
    id = tx.new_id()
    change = Change {
      description: new.description,
      invalidates: new.invalidates,
      logged_by: tx.user_id,
    }

    state.archive.changes.insert((instrument, new.at, id), change)
    Created(view(id, new.at, change)).respond()
  })
}

// Removes a change that was logged by mistake. References can then be matched across its time, so
// this is for a curator to decide.
fn retract(by: Curator, request: Request, instrument: Str, id: Str) -> Response {
  database.write(request, by.caller, (state, _) => {
    keys = state.archive.changes.all().under(instrument).keys()
    state.archive.changes.remove(error.found(keys.first_where(((_, _, each)) => each == id)))
    http.empty(204)
  })
}
