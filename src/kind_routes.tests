import tasks
import server/scenarios
import ./observatory { define, log_in, sign_up, with_server }

test "a curator defines a kind, and can change it" with scenarios {
  with_server(() => {
    curator = log_in("root")
    expect define(curator, "bias", `{"needs":[]}`).status() == 201
    changed = define(curator, "bias", `{"needs":[],"frames":5,"matching":{"degrees_apart":0.5}}`)
    expect changed.status() == 200 and changed.int_at("frames") == 5
    expect changed.json_at("matching.degrees_apart") == "0.500"

    ann = sign_up("ann")
    expect define(ann, "bias", `{"needs":[]}`).status() == 403
    expect ann.get("/kinds").json_at("items") == "[{changed.body}]"
  })
}

test "a definition that makes no sense is refused" with scenarios {
  with_server(() => {
    curator = log_in("root")
    expect define(curator, "dark", `{"needs":["bias"]}`).text_at("error") == "unknown_kind"
    expect define(curator, "Bias", `{"needs":[]}`).status() == 400
    for body in [
      `{}`,
      `{"needs":["bias","bias"]}`,
      `{"needs":[],"frames":0}`,
      `{"needs":[],"matching":{"days_apart":-1}}`,
      `{"needs":[],"matching":{"same_filtre":true}}`,
    ] {
      expect define(curator, "dark", body).status() == 400
    }
  })
}

test "two curators can't make a circle between them" with scenarios {
  with_server(() => {
    curator = log_in("root")
    for name in ["dark", "flat"] { _ = define(curator, name, `{"needs":[]}`) }
    edits = [("dark", `{"needs":["flat"]}`), ("flat", `{"needs":["dark"]}`)]
    statuses = simulate(only: [], () => {
      tasks.map_index(2, i => define(curator, edits[i].0, edits[i].1).status())
    })

    expect statuses.has(200) and statuses.has(409)
  })
}

test "an instrument may have 1,000 kinds, and they can still be redefined" with scenarios {
  with_server(() => {
    (curator, plain) = (log_in("root"), `{"needs":[]}`)
    for n in 0..1_000 { expect define(curator, "k{n}", plain).status() == 201 }

    refused = define(curator, "k1000", plain)
    expect refused.status() == 409 and refused.text_at("error") == "too_many_kinds"
    expect define(curator, "k0", plain).status() == 200
    expect curator.put("/instruments/ccd2/kinds/k0", plain).status() == 201
  })
}

test "a definition may have 65,536 bytes" with scenarios {
  with_server(() => {
    (curator, plain) = (log_in("root"), `{"needs":[]}`)
    expect define(curator, "bias", plain).status() == 201
    expect define(curator, "bias", plain.pad_end(65_536)).status() == 200
    expect define(curator, "bias", plain.pad_end(65_537)).status() == 413
  })
}
