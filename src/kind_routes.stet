// The routes by which curators define each instrument's kinds of frame.
import error
import json { Json }
import server/http { Request, Response, SignedIn }
import server/verbs { Verbs }
import ./access { Curator }
import ./kind { Kind, Matching, Name }
import ./plan
import ./paging { Listing, Paging, listing }
import ./state { database }

pub fn add_routes(edit router: http.Router<Text>) {
  router.read("GET /kinds", list)

  // allow(mass-assignment): a Kind is just what its curator wrote.
  router.write("PUT /instruments/:instrument/kinds/:name", save)
}

const max_kinds_per_instrument = 1_000

data KindView is Json {
  instrument: Text,
  name: Text,
  needs: List<Name>,
  frames: Int,
  matching: Matching,
}

fn view(instrument: Str, name: Str, kind: Kind) -> KindView {
  KindView { instrument, name, needs: kind.needs, frames: kind.frames, matching: kind.matching }
}

fn list(_: SignedIn<Text>, request: Request, wanted: Paging) -> Listing<KindView> {
  database.read(request, state => {
    rows = state.archive.kinds.all()
    listing(
      rows.page(
        wanted.cursor,
        wanted.limit,
        ((instrument, name), kind) => view(instrument, name, kind),
      )
    )
  })
}

fn check_name(field: Str, text: Str) {
  _ = error.check_field(field, Name.of(text), "must be 1 to 40 of a-z, 0-9, - and _")
}

fn save(by: Curator, request: Request, instrument: Str, name: Str, kind: Kind) -> Response {
  check_name("instrument", instrument)
  check_name("name", name)
  database.write(request, by.caller, (state, _) => {
    is_new = not state.archive.kinds.has((instrument, name))
    if is_new and state.archive.kinds.count_under(instrument) >= max_kinds_per_instrument {
      fail error.conflict("This instrument has too many kinds.", code: "too_many_kinds")
    }

    match plan.define(edit state.archive, instrument, name, kind) {
      some(:unknown_kind) =>
        fail error.conflict("Define each kind before one that needs it.", code: "unknown_kind")
      some(:circular) =>
        fail error.conflict("A kind can't need itself, even through others.", code: "circular")
      none => {}
    }

    http.json_of(if is_new { 201 } else { 200 }, view(instrument, name, kind))
  })
}
