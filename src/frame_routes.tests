import codec
import sha256
import tasks
import server/scenarios { power_loss, start }
import ./observatory { Shot, define, hire, pull, sign_up, with_server }

fn with_operator(scene: fn(scenarios.TestClient)) {
  with_server(() => {
    _ = define(hire("cy", "curator"), "bias", `{"needs":[]}`)
    scene(hire("olu", "operator"))
  })
}

test "a frame and its file outlast a power failure" with scenarios {
  with_operator(olu => {
    ann = sign_up("ann")
    shot = Shot { kind: "bias", day: 3, temperature: "-100.5" }
    expect shot.send(ann).status() == 403
    added = shot.send(olu)
    expect added.status() == 201 and added.json_at("temperature") == "-100.500"
    expect added.text_at("sha256") == codec.hex(sha256.sha256(shot.pixels()))

    power_loss()
    start([])
    expect ann.get("/frames/{added.text_at("id")}").body == added.body
    expect ann.get(added.text_at("url")).body == shot.pixels()
    expect ann.get("/frames/nothing").status() == 404
    expect ann.get("/frames/nothing/file").status() == 404
  })
}

test "an upload that makes no sense is refused" with scenarios {
  with_operator(olu => {
    good = Shot { kind: "bias", day: 3 }
    for bad in [
      Shot { ..good, day: 30 },
      Shot { ..good, seconds: "-1" },
      Shot { ..good, temperature: "-274" },
      Shot { ..good, temperature: "NaN" },
      Shot { ..good, filter: "" },
      Shot { ..good, filter: "R%20" },
      Shot { ..good, name: "..%2Fescape" },
      Shot { ..good, name: "-rf" },
    ] {
      expect bad.send(olu).status() == 400
    }

    expect Shot { ..good, kind: "bais" }.send(olu).text_at("error") == "unknown_kind"
    expect olu.call_with_bytes("POST", good.path(), "").text_at("error") == "empty_file"
  })
}

test "when two operators send the same file, it's stored once" with scenarios {
  with_operator(olu => {
    operators = [olu, hire("pat", "operator")]
    shot = Shot { kind: "bias", day: 3 }
    replies = simulate(only: [], () => tasks.map_index(2, i => shot.send(operators[i])))
      .sorted_by(reply => reply.status())
    expect replies[0].status() == 201 and replies[1].status() == 409
    expect replies[1].text_at("frame") == replies[0].text_at("id")
  })
}

test "whatever fails, an accepted file is kept and a retry doesn't store it twice" with scenarios {
  with_operator(olu => {
    shots = [Shot { kind: "bias", day: 1 }, Shot { kind: "bias", day: 2 }]
    replies = simulate(() => tasks.map_index(2, i => shots[i].send(olu)))
    for i, reply in replies {
      retry = shots[i].send(olu)
      id = retry.text_at(if retry.status() == 201 { "id" } else { "frame" })
      if reply.end is :status(201) { expect id == reply.text_at("id") }
      expect olu.get("/frames/{id}/file").body == shots[i].pixels()
    }
  })
}

test "a withdrawn frame says why, and its file can still be fetched" with scenarios {
  with_operator(olu => {
    (ann, id) = (sign_up("ann"), Shot { kind: "bias", day: 3 }.add(olu))
    expect pull(ann, id).status() == 403
    expect pull(olu, "nothing").status() == 404
    expect pull(olu, id).status() == 200
    expect pull(olu, id).status() == 409
    expect ann.get("/frames/{id}").text_at("withdrawn.reason") == "Light leak"
    expect ann.get("/frames/{id}/file").status() == 200
  })
}

test "a withdrawn file only comes back as a correction of its latest frame" with scenarios {
  with_operator(olu => {
    wrong = Shot { kind: "bias", day: 3 }
    first = wrong.add(olu)
    path = "{Shot { ..wrong, temperature: "-90" }.path()}&corrects={first}"
    expect olu.call_with_bytes("POST", path, wrong.pixels()).text_at("error") == "duplicate"

    _ = pull(olu, first)
    expect wrong.send(olu).text_at("error") == "withdrawn"
    expect olu.call_with_bytes("POST", path, "other pixels").text_at("error") == "not_a_correction"
    second = olu.call_with_bytes("POST", path, wrong.pixels()).text_at("id")

    _ = pull(olu, second)
    expect olu.call_with_bytes("POST", path, wrong.pixels()).text_at("frame") == second
  })
}

test "an astronomer finds frames by filter and time, a page at a time" with scenarios {
  with_operator(olu => {
    for (day, filter) in [(4, "R"), (1, "R"), (3, "r"), (2, "R")] {
      _ = Shot { kind: "bias", day, filter, name: "day{day}" }.add(olu)
    }

    (ann, path) = (sign_up("ann"), "/frames?instrument=ccd&kind=bias")
    expect names_in(ann.get(path)) == ["day1", "day2", "day3", "day4"]
    expect names_in(ann.get("{path}&filter=R")) == ["day1", "day2", "day4"]
    between = "from=2027-02-02T20:00:00Z&until=2027-02-04T20:00:00Z"
    expect names_in(ann.get("{path}&{between}")) == ["day2", "day3"]
    cursor = ann.get("{path}&limit=3").text_at("next")
    expect names_in(ann.get("{path}&limit=3&cursor={cursor}")) == ["day4"]
    expect ann.get("/frames?instrument=ccd&kind=bais").status() == 404
  })
}

fn names_in(page: scenarios.Reply) -> List<Text> {
  List.filled_by(Size(page.int_at("items.size")), i => page.text_at("items.{i}.name"))
}
