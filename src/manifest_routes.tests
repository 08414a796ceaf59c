import tasks
import server/scenarios { TestClient, anonymous, becomes_true, power_loss, start, stored_rows }
import server/two_worlds
import ./january { files_in, is_complete, with_one_of_each }
import ./kind { Kind }
import ./manifest { BrokenMatch }
import ./observatory {
  Shot, column, define, expect_bad_field, hire, log_in, path_of, pull, select, sign_up, with_server,
}
import ./samples { plain_frame, withdraw }

// A science frame needs two flats and a dark, a flat needs a dark, and a dark needs a bias.
fn with_night(scene: fn(TestClient, TestClient)) {
  with_server(() => {
    cy = hire("cy", "curator")
    _ = define(cy, "bias", `{"needs":[]}`)
    _ = define(cy, "dark", `{"needs":["bias"],"matching":{"exposure_seconds_apart":0}}`)
    _ = define(cy, "flat", `{"needs":["dark"],"frames":2,"matching":{"same_filter":true}}`)
    _ = define(cy, "science", `{"needs":["flat","dark"]}`)
    scene(sign_up("ann"), hire("olu", "operator"))
  })
}

data Night { science: Text, flats: [Text; 2], long_dark: Text, short_dark: Text, bias: Text }

fn full_night(olu: TestClient) -> Night {
  Night {
    science: Shot { kind: "science", day: 10, seconds: "300" }.add(olu),
    flats: [
      Shot { kind: "flat", day: 9, seconds: "5" }.add(olu),
      Shot { kind: "flat", day: 12, seconds: "5" }.add(olu),
    ],
    long_dark: Shot { kind: "dark", day: 10, seconds: "300" }.add(olu),
    short_dark: Shot { kind: "dark", day: 8, seconds: "5" }.add(olu),
    bias: Shot { kind: "bias", day: 7 }.add(olu),
  }
}

test "a manifest has every level, lists a shared reference once, and is kept" with scenarios {
  with_night((ann, olu) => {
    Night { science, flats, long_dark, short_dark, bias } = full_night(olu)
    _ = Shot { kind: "flat", day: 10, seconds: "5", filter: "V" }.add(olu)
    _ = Shot { kind: "flat", day: 20, seconds: "5" }.add(olu)

    made = select(ann, [science, science])
    expect made.status() == 201 and made.json_at("complete") == "true"
    expect column(made, "files", "id") == [science, flats[0], flats[1], long_dark, short_dark, bias]
    expect made.json_at("files.0.references.flat") == json.encode(flats)
    expect made.text_at("files.2.references.dark.0") == short_dark
    expect made.text_at("files.5.path") == "ccd/bias/{bias}-frame.fits"
    sizes = List.filled_by(6, i => ann.get(made.text_at("files.{i}.url")).body.size)
    expect made.int_at("total_bytes") == sizes.sum()

    power_loss()
    start([])
    expect ann.get("/manifests/{made.text_at("id")}").body == made.body
    expect olu.get("/manifests/{made.text_at("id")}").status() == 404
  })
}

test "a shortage two levels down is reported, with the change that caused it" with scenarios {
  with_night((ann, olu) => {
    night = full_night(olu)
    rewired = `{"at":"2027-02-09T00:00:00Z","description":"Rewired","invalidates":["bias"]}`
    _ = olu.post("/instruments/ccd/changes", rewired)

    made = select(ann, [night.science])
    expect made.json_at("complete") == "false" and made.int_at("lacking.size") == 1
    expect made.text_at("lacking.0.frame") == night.long_dark
    expect made.text_at("lacking.0.kind") == "bias"
    expect made.int_at("lacking.0.required") == 1 and made.int_at("lacking.0.found") == 0
    expect made.text_at("lacking.0.last_change") == "2027-02-09T00:00:00.000Z"
  })
}

test "a shortage gives the rule, and the changes on both sides of its frame" with scenarios {
  with_night((ann, olu) => {
    night = full_night(olu)
    for day in ["01", "02", "11", "20"] {
      cleaned = `{"at":"2027-02-DAYT00:00:00Z","description":"Cleaned","invalidates":["flat"]}`
      _ = olu.post("/instruments/ccd/changes", cleaned.replace("DAY", day))
    }

    made = select(ann, [night.science])
    expect made.json_at("lacking")
      == `[{"frame":"ID","kind":"flat","required":2,"found":1,`.replace("ID", night.science)
        + `"matching":{"same_filter":true},`
        + `"last_change":"2027-02-02T00:00:00.000Z","next_change":"2027-02-11T00:00:00.000Z",`
        + `"interrupted":false}]`
    expect made.json_at("files.0.references")
      == `{"flat":["FLAT"],"dark":["DARK"]}`
        .replace("FLAT", night.flats[0])
        .replace("DARK", night.long_dark)
  })
}

test "a withdrawn frame stays in an old manifest, which says so, and is in no new one"
    with scenarios {
  with_night((ann, olu) => {
    night = full_night(olu)
    made = select(ann, [night.science])
    _ = pull(olu, night.flats[0])

    kept = ann.get("/manifests/{made.text_at("id")}")
    expect column(kept, "files", "id") == column(made, "files", "id")
      and kept.json_at("complete") == "false"
    expect kept.json_at("withdrawn") == json.encode([night.flats[0]])

    fresh = select(ann, [night.science])
    expect not fresh.contains(night.flats[0]) and fresh.json_at("complete") == "false"
    expect fresh.int_at("lacking.0.required") == 2 and fresh.int_at("lacking.0.found") == 1
    expect select(ann, [night.flats[0]]).text_at("error") == "withdrawn"
  })
}

test "a change that's logged late spoils an old manifest, until it's retracted" with scenarios {
  with_night((ann, olu) => {
    night = full_night(olu)
    path = "/manifests/{select(ann, [night.science]).text_at("id")}"
    cleaned = `{"at":"2027-02-11T00:00:00Z","description":"Cleaned","invalidates":["flat"]}`
    change = olu.post("/instruments/ccd/changes", cleaned).text_at("id")

    broken = BrokenMatch { frame: night.science, reference: night.flats[1] }
    expect ann.get(path).json_at("invalidated") == json.encode([broken])
    expect ann.get(path).json_at("complete") == "false"

    _ = hire("di", "curator").delete("/instruments/ccd/changes/{change}")
    expect ann.get(path).json_at("complete") == "true"
  })
}

test "a kept manifest stays complete when a curator asks for more, and a new one doesn't"
    with scenarios {
  with_one_of_each(january => {
    made = january.ask()
    expect files_in(made) == "S F9 D8 B7" and is_complete(made)
    expect define(january.root, "flat", `{"needs":["dark"],"frames":2}`).status() == 200
    expect january.reopen(made).body == made.body

    fresh = january.ask()
    expect files_in(fresh) == "S F9 D8 B7" and not is_complete(fresh)
    expect january.lacking(fresh) == ["S flat 1/2"]
  })
}

test "a selection has to name stored frames" with scenarios {
  with_night((ann, _) => {
    expect select(ann, []).status() == 400
    expect select(ann, ["nothing"]).text_at("frame") == "nothing"
    expect select(ann, ["x".repeat(20_000)]).status() == 409
  })
}

test "a selection may list 1,000 exposures, counting repeats" with scenarios {
  with_night((ann, olu) => {
    bias = Shot { kind: "bias" }.add(olu)
    expect select(ann, List.filled(1_000, bias)).status() == 201
    expect_bad_field(select(ann, List.filled(1_001, bias)), "exposures")
  })
}

test "an astronomer lists and deletes their manifests, which go when they do" with scenarios {
  with_night((ann, olu) => {
    night = full_night(olu)
    first = select(ann, [night.science]).text_at("id")
    second = select(ann, [night.long_dark]).text_at("id")
    _ = select(olu, [night.bias])
    listed = ann.get("/manifests")
    expect listed.int_at("items.size") == 2 and listed.text_at("items.0.id") == second
    expect listed.int_at("items.1.file_count") == 6

    expect olu.delete("/manifests/{first}").status() == 404
    expect ann.delete("/manifests/{first}").status() == 204
    expect ann.get("/manifests/{first}").status() == 404

    expect ann.delete("/me").status() == 204
    expect becomes_true(1m, () => stored_rows("manifests").size == 1)
  })
}

test "nobody else can tell that an astronomer has a manifest, whatever their role" with scenarios {
  two_worlds.run(with_server, worlds => {
    (ann, bo, root) = (sign_up("ann"), sign_up("bo"), log_in("root"))
    _ = define(root, "bias", `{"needs":[]}`)
    _ = define(root, "dark", `{"needs":["bias"]}`)
    (bias, dark) =
      (Shot { kind: "bias", day: 7 }.add(root), Shot { kind: "dark", day: 8 }.add(root))
    _ = select(bo, [bias])
    _ = worlds.secretly(owner: ann, outsiders: [bo, root, anonymous()], () => select(ann, [dark]))

    // These touch the frames that she chose.
    _ = select(bo, [dark])
    _ = pull(root, bias)
    anns_path = path_of(root, "ann")
    expect root.put("{anns_path}/role", `{"role":"operator"}`).status() == 204
    expect bo.delete(anns_path).status() == 403
    worlds.also_get(["/manifests?limit=1", "/frames?instrument=ccd&kind=dark"])
  })
}

test "whatever fails, a manifest is kept and a retry doesn't make a second" with scenarios {
  with_night((ann, olu) => {
    bias = Shot { kind: "bias", day: 7 }.add(olu)
    keyed = ann.with_header("idempotency-key", "k")
    first = simulate(() => select(keyed, [bias]))
    retry = select(keyed, [bias])
    expect retry.status() == 201 and ann.get("/manifests").int_at("items.size") == 1
    if first.end is :status(201) { expect retry.body == first.body }

    // The repeat is of the first answer, even though a new request would now be refused.
    _ = pull(olu, bias)
    expect select(keyed, [bias]).body == retry.body
  })
}

test "a manifest that races a withdrawal and a change never starts out spoiled" with scenarios {
  with_night((ann, olu) => {
    night = full_night(olu)
    cleaned = `{"at":"2027-02-11T00:00:00Z","description":"Cleaned","invalidates":["flat"]}`
    replies = simulate(only: [], () => tasks.map_index(4, i => match i {
      0 => pull(olu, night.bias)
      1 => olu.post("/instruments/ccd/changes", cleaned)
      else => select(ann, [night.science])
    }))

    for made in replies[2..] {
      expect made.int_at("withdrawn.size") == 0 and made.int_at("invalidated.size") == 0
      expect (made.json_at("complete") == "true") == (made.int_at("files.size") == 6)
      expect ann.get("/manifests/{made.text_at("id")}").json_at("complete") == "false"
    }
  })
}

test "a search that a withdrawal has overtaken isn't kept" {
  var state = State {}, tx = saved_state.fake_tx("ann", Moment.epoch())
  state.archive.kinds.put(("ccd", "bias"), Kind { needs: [] })
  state.archive.frames.put("f1", plain_frame("bias", Moment.epoch()))
  found = search(state, Selection { exposures: ["f1"] })
  withdraw(edit state.archive, "f1")
  expect keep(edit state, edit tx, found) fails e and e.client_code() == "archive_changed"
  expect state.manifests.size() == 0
}

// A JSON object of lists, with each item on a line of its own.
fn indented(lists: [(Text, List<Text>)], by: Size) -> Text {
  pad = " ".repeat(by)
  fields = lists.map(((name, items)) => {
    lines = items.map(item => "{pad}{pad}{json.quote(item)}").join(",\n")
    "{pad}{json.quote(name)}: [\n{lines}\n{pad}]"
  })

  "\{\n{fields.join(",\n")}\n}"
}

// A repeated id takes as much room as another. test/run.py sends 1,500 that differ.
fn longest_selection(night: Night, indent: Size) -> Text {
  indented(
    [("exposures", List.filled(1_000, night.science)), ("have", List.filled(500, night.bias))],
    indent,
  )
}

test "a request for a manifest may have 262,144 bytes" with scenarios {
  with_night((ann, olu) => {
    body = longest_selection(full_night(olu), indent: 4)
    expect body.size == 66_047 and ann.post("/manifests", body).status() == 201
    expect ann.post("/manifests", body.pad_end(262_144)).status() == 201
    expect ann.post("/manifests", body.pad_end(262_145)).status() == 413
    expect ann.get("/manifests").int_at("items.size") == 2
  })
}

type LongBody = selection | change | kind | withdrawal

test "the longest body that each route allows fits, however it's usually indented" with scenarios {
  with_night((ann, olu) => {
    (night, root) = (full_night(olu), log_in("root"))
    (name, remark) = ("k".repeat(40), json.quote("\u{1}".repeat(2_000)))
    _ = define(root, name, `{"needs":[]}`)
    indent = each(0, 2, 4)
    body = each(LongBody.all)
    reply = match body {
      :selection => ann.post("/manifests", longest_selection(night, indent))
      :change => {
        rest = `{"at":"2027-02-01T00:00:00.000000+00:00","description":` + remark + ","
        kinds = indented([("invalidates", List.filled(1_000, name))], indent)
        olu.post("/instruments/ccd/changes", kinds.replace("\{", rest))
      }
      :kind => {
        needs = List.filled_by(20, n => "{n}".pad_end(40, 'k'))
        for need in needs { _ = define(root, need, `{"needs":[]}`) }
        define(root, "arc", indented([("needs", needs)], indent))
      }
      :withdrawal => olu.post("/frames/{night.bias}/withdrawal", `{"reason":` + remark + "}")
    }

    expect reply.status() == if body is :withdrawal { 200 } else { 201 }
  })
}
