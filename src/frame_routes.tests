import codec
import json
import sha256
import tasks
import server/scenarios { TestClient, power_loss, start }
import ./january { files_in, is_complete, with_one_of_each }
import ./observatory {
  Shot, column, define, expect_bad_field, extreme_times, hire, pull, select, sign_up, with_server,
}
import ./world { Few }

fn with_operator(scene: fn(TestClient)) {
  with_server(() => {
    _ = define(hire("cy", "curator"), "bias", `{"needs":[]}`)
    scene(hire("olu", "operator"))
  })
}

test "a frame and its file outlast a power failure" with scenarios {
  with_operator(olu => {
    ann = sign_up("ann")
    shot = Shot { kind: "bias", day: 3, temperature: "-100.5" }
    expect shot.send(ann).status() == 403
    added = shot.send(olu)
    expect added.status() == 201 and added.json_at("temperature") == "-100.500"
    expect added.text_at("sha256") == codec.hex(sha256.sha256(shot.pixels()))

    power_loss()
    start([])
    expect ann.get("/frames/{added.text_at("id")}").body == added.body
    expect ann.get(added.text_at("url")).body == shot.pixels()
    expect ann.get("/frames/nothing").status() == 404
    expect ann.get("/frames/nothing/file").status() == 404
  })
}

test "a download only honors a Range that comes with If-Range" with scenarios {
  with_operator(olu => {
    pixels = List.filled_by(50, n => n.zero_pad(2)).join("")
    url = olu.call_with_bytes("POST", Shot { kind: "bias" }.path(), pixels).text_at("url")
    resuming = olu.with_header("Range", "bytes=60-")
    whole = resuming.get(url)
    expect whole.status() == 200 and whole.body == pixels

    rest = resuming.with_header("If-Range", whole.header("etag")).get(url)
    expect rest.status() == 206 and rest.body == pixels.last_bytes(40)
  })
}

test "an upload that makes no sense is refused" with scenarios {
  with_operator(olu => {
    good = Shot { kind: "bias", day: 3 }
    for bad in [
      Shot { ..good, day: 30 },
      Shot { ..good, seconds: "-1" },
      Shot { ..good, temperature: "-274" },
      Shot { ..good, temperature: "NaN" },
      Shot { ..good, filter: "" },
      Shot { ..good, filter: "R%20" },
      Shot { ..good, name: "..%2Fescape" },
      Shot { ..good, name: "-rf" },
    ] {
      expect bad.send(olu).status() == 400
    }

    expect Shot { ..good, kind: "bais" }.send(olu).text_at("error") == "unknown_kind"
    expect olu.call_with_bytes("POST", good.path(), "").text_at("error") == "empty_file"
  })
}

test "a filter that hides a character is refused" with scenarios {
  with_operator(olu => {
    controls = ["R%00", "R%0AV", "R%7F"]
    blanks = ["R%C2%A0", "H%C2%A0alpha", "R%E2%80%83", "R%E2%80%8B", "%EF%BB%BFR"]
    for i, filter in controls[..] + blanks {
      expect_bad_field(Shot { kind: "bias", day: 1 + i, filter }.send(olu), "filter")
    }

    for i, filter in ["H alpha", "Hα", "r′"] {
      added = Shot { kind: "bias", day: 20 + i, filter: filter.percent_encode() }.send(olu)
      expect added.status() == 201 and added.text_at("filter") == filter
    }

    expect olu.get("/frames?instrument=ccd&kind=bias").int_at("items.size") == 3
  })
}

test "a filter's plus has to be escaped, and a character that isn't on the list may hide in it"
    with scenarios {
  with_operator(olu => {
    for i, (sent, stored) in [("H%2BK", "H+K"), ("H+K", "H K"), ("V%E2%81%A0", "V\u{2060}")] {
      added = Shot { kind: "bias", day: 1 + i, filter: sent }.send(olu)
      expect added.status() == 201 and added.text_at("filter") == stored
    }
  })
}

test "a number with too many decimal places is refused, and not rounded" with scenarios {
  with_operator(olu => {
    expect_bad_field(Shot { kind: "bias", temperature: "-100.0001" }.send(olu), "temperature")
    expect_bad_field(Shot { kind: "bias", seconds: "1.0000001" }.send(olu), "exposure_seconds")
  })
}

test "a leap second is read as the second after it" with scenarios {
  with_operator(olu => {
    leap = Shot { kind: "bias", start: "2016-12-31T23:59:60Z" }
    added = leap.send(olu)
    expect added.status() == 201 and added.text_at("start") == "2017-01-01T00:00:00.000Z"
    for start in ["2016-12-31T23:59:60Z", "2017-01-01T00:00:00.000Z"] {
      again = Shot { ..leap, start, name: "other.fits" }
      expect_conflict(again.send(olu), "duplicate", added.text_at("id"))
    }
  })
}

test "a frame starts in the years 0000 to 9999" with scenarios {
  with_operator(olu => {
    for (time, is_inside) in extreme_times {
      reply = Shot { kind: "bias", start: time }.send(olu)
      if is_inside { expect reply.status() == 201 } else { expect_bad_field(reply, "start") }
    }

    expect olu.get("/frames?instrument=ccd&kind=bias").int_at("items.size") == 2
  })
}

test "when two operators send the same file, it's stored once" with scenarios {
  with_operator(olu => {
    operators = [olu, hire("pat", "operator")]
    shot = Shot { kind: "bias", day: 3 }
    replies = simulate(only: [], () => tasks.map_index(2, i => shot.send(operators[i])))
      .sorted_by(reply => reply.status())
    expect replies[0].status() == 201 and replies[1].status() == 409
    expect replies[1].text_at("frame") == replies[0].text_at("id")
  })
}

test "whatever fails, an accepted file is kept and a retry doesn't store it twice" with scenarios {
  with_operator(olu => {
    shots = [Shot { kind: "bias", day: 1 }, Shot { kind: "bias", day: 2 }]
    replies = simulate(() => tasks.map_index(2, i => shots[i].send(olu)))
    for i, reply in replies {
      retry = shots[i].send(olu)
      id = retry.text_at(if retry.status() == 201 { "id" } else { "frame" })
      if reply.end is :status(201) { expect id == reply.text_at("id") }
      expect olu.get("/frames/{id}/file").body == shots[i].pixels()
    }
  })
}

test "a withdrawn frame says why, and its file can still be fetched" with scenarios {
  with_operator(olu => {
    (ann, id) = (sign_up("ann"), Shot { kind: "bias", day: 3 }.add(olu))
    expect pull(ann, id).status() == 403
    expect pull(olu, "nothing").status() == 404
    expect pull(olu, id).status() == 200
    expect pull(olu, id).status() == 409
    expect ann.get("/frames/{id}").text_at("withdrawn.reason") == "Light leak"
    expect ann.get("/frames/{id}/file").status() == 200
  })
}

test "a withdrawn file only comes back as a correction of its latest frame" with scenarios {
  with_operator(olu => {
    wrong = Shot { kind: "bias", day: 3 }
    first = wrong.add(olu)
    path = "{Shot { ..wrong, temperature: "-90" }.path()}&corrects={first}"
    expect olu.call_with_bytes("POST", path, wrong.pixels()).text_at("error") == "duplicate"

    _ = pull(olu, first)
    expect wrong.send(olu).text_at("error") == "withdrawn"
    expect correct(olu, first, Shot { ..wrong, day: 4 }).text_at("error") == "not_a_correction"
    second = olu.call_with_bytes("POST", path, wrong.pixels()).text_at("id")

    _ = pull(olu, second)
    expect olu.call_with_bytes("POST", path, wrong.pixels()).text_at("frame") == second
  })
}

test "an astronomer finds frames by filter and time, a page at a time" with scenarios {
  with_operator(olu => {
    for (day, filter) in [(4, "R"), (1, "R"), (3, "r"), (2, "R")] {
      _ = Shot { kind: "bias", day, filter, name: "day{day}" }.add(olu)
    }

    (ann, path) = (sign_up("ann"), "/frames?instrument=ccd&kind=bias")
    expect column(ann.get(path), "items", "name") == ["day1", "day2", "day3", "day4"]
    expect column(ann.get("{path}&filter=R"), "items", "name") == ["day1", "day2", "day4"]
    between = "from=2027-02-02T20:00:00Z&until=2027-02-04T20:00:00Z"
    expect column(ann.get("{path}&{between}"), "items", "name") == ["day2", "day3"]
    cursor = ann.get("{path}&limit=3").text_at("next")
    expect column(ann.get("{path}&limit=3&cursor={cursor}"), "items", "name") == ["day4"]
    expect ann.get("/frames?instrument=ccd&kind=bais").status() == 404
  })
}

fn bias_at(time: Str, name: Str = "bias.fits") -> Shot {
  Shot { kind: "bias", start: "2027-01-03T{time}", name }
}

// A science frame needs two biases. The scene gets an operator, and the ids of a science frame and
// of a bias that was taken at 17:00.
fn with_one_bias(scene: fn(TestClient, Text, Text)) {
  with_server(() => {
    (cy, olu) = (hire("cy", "curator"), hire("olu", "operator"))
    _ = define(cy, "bias", `{"needs":[],"frames":2}`)
    _ = define(cy, "science", `{"needs":["bias"]}`)
    _ = cy.put("/instruments/ccd2/kinds/bias", `{"needs":[]}`)
    science = Shot { kind: "science", start: "2027-01-03T23:00:00Z" }.add(olu)
    scene(olu, science, bias_at("17:00:00Z").add(olu))
  })
}

// Uploads `shot` as a correction of the frame `id`, with its own bytes or those of `file`.
fn correct(operator: TestClient, id: Str, shot: Shot, file: Shot? = none) -> scenarios.Reply {
  operator.call_with_bytes("POST", "{shot.path()}&corrects={id}", (file else shot).pixels())
}

fn expect_conflict(reply: scenarios.Reply, code: Str, id: Str) {
  expect reply.status() == 409
  expect reply.text_at("error") == code and reply.text_at("frame") == id
}

test "an exposure that comes again with other bytes isn't counted twice" with scenarios {
  with_one_bias((olu, science, bias) => {
    edited = Shot { ..bias_at("18:00:00+01:00", "edited.fits"), filter: "V", temperature: "-90" }
    expect_conflict(edited.send(olu), "duplicate", bias)
    expect_conflict(Shot { ..edited, seconds: "1" }.send(olu), "duplicate", bias)
    expect_conflict(bias_at("17:00:00.0000009Z").send(olu), "duplicate", bias)
    expect_conflict(correct(olu, bias, bias_at("17:00:00Z", "edited.fits")), "duplicate", bias)
    expect column(olu.get("/frames?instrument=ccd&kind=bias"), "items", "name") == ["bias.fits"]

    made = select(olu, [science])
    expect made.int_at("files.size") == 2 and made.text_at("files.1.id") == bias
    expect made.json_at("complete") == "false" and made.text_at("lacking.0.kind") == "bias"
    expect made.int_at("lacking.0.required") == 2 and made.int_at("lacking.0.found") == 1
  })
}

test "an exposure of another kind, instrument or microsecond is a new one" with scenarios {
  with_one_bias((olu, science, bias) => {
    (first, next) = (bias_at("17:00:00Z"), bias_at("17:00:00.000001Z"))
    expect Shot { ..first, kind: "science" }.send(olu).status() == 201
    expect Shot { ..first, instrument: "ccd2" }.send(olu).status() == 201
    later = next.add(olu)

    made = select(olu, [science])
    expect made.json_at("complete") == "true"
    expect made.json_at("files.0.references.bias") == json.encode([later, bias])
    expect_conflict(olu.call_with_bytes("POST", next.path(), first.pixels()), "duplicate", bias)
  })
}

test "a withdrawn exposure only comes back as a correction of its latest frame" with scenarios {
  with_one_bias((olu, science, first) => {
    _ = pull(olu, first)
    edited = bias_at("17:00:00Z", "edited.fits")
    expect_conflict(edited.send(olu), "withdrawn", first)
    expect_conflict(correct(olu, first, bias_at("17:05:00Z")), "not_a_correction", first)
    second = correct(olu, first, edited).text_at("id")
    expect select(olu, [science]).json_at("files.0.references.bias") == json.encode([second])

    _ = pull(olu, second)
    again = bias_at("17:00:00Z", "again.fits")
    expect_conflict(correct(olu, first, again), "withdrawn", second)
    expect correct(olu, second, again).status() == 201
  })
}

test "two exposures whose starts were swapped can be put right" with scenarios {
  with_one_bias((olu, science, first) => {
    (early, late) = (bias_at("17:00:00Z"), bias_at("17:01:00Z"))
    second = late.add(olu)
    _ = pull(olu, first)
    expect_conflict(correct(olu, first, late, file: early), "duplicate", second)

    _ = pull(olu, second)
    mended = [correct(olu, first, late, file: early), correct(olu, second, early, file: late)].map(
      reply => reply.text_at("id")
    )
    made = select(olu, [science])
    expect made.json_at("complete") == "true"
    expect made.json_at("files.0.references.bias") == json.encode(mended)
  })
}

test "a file whose bytes and start are both mended goes in without `corrects`" with scenarios {
  with_one_of_each(january => {
    january.withdraw(["F9"])
    mended = Shot { kind: "flat", start: "2027-01-09T01:00:00Z", name: "mended" }
    first = january.id("F9")
    expect_conflict(correct(january.root, first, mended), "not_a_correction", first)
    expect mended.send(january.root).status() == 201

    made = january.ask()
    expect files_in(made) == "S mended D8 B7" and is_complete(made)
  })
}

test "when eight files of one exposure are sent at once, one is stored" with scenarios {
  with_operator(olu => {
    operators = [olu, hire("pat", "operator")]
    replies = simulate(only: [], () => tasks.map_index(8, i => {
      bias_at("17:30:00Z", "copy{i}.fits").send(operators[i % 2])
    })).sorted_by(reply => reply.status())

    expect replies[0].status() == 201
    for reply in replies[1..] {
      expect_conflict(reply, "duplicate", replies[0].text_at("id"))
    }

    expect olu.get("/frames?instrument=ccd&kind=bias").int_at("items.size") == 1
  })
}

// There are few exposures and files, so that they often come again. A frame is named by how many
// were stored after it.
data Attempt { exposure: Few, file: (Few, Bool), is_red: Bool, corrects: Few?, then_pulls: Few? }
data Kept { id: Text, exposure: Few, file: (Few, Bool), is_in_use: Bool = true }

// The error and the frame that an upload should be refused with. This calls none of the real code.
fn model_refusal(kept: [Kept], attempt: Attempt, corrects: Text?) -> (Text, Text)? {
  same_file = kept.last_where(frame => frame.file == attempt.file)
  if same_file is some(frame) {
    if frame.is_in_use { return ("duplicate", frame.id) }
    if corrects != frame.id { return ("withdrawn", frame.id) }
  }

  same_exposure = kept.filter(frame => frame.exposure == attempt.exposure)
  for frame in same_exposure {
    if frame.is_in_use { return ("duplicate", frame.id) }
  }

  if same_file is not none or corrects == same_exposure.last()?.id { return none }
  if same_exposure.last() is some(frame) { return ("withdrawn", frame.id) }
  ("not_a_correction", try corrects)
}

test "uploads agree with a plain list of exposures and files" (attempts: [Attempt; 24])
    with scenarios {
  with_operator(olu => {
    var kept = List<Kept>()
    for attempt in attempts {
      Attempt { exposure, file, is_red, .. } = attempt
      shot = Shot { kind: "bias", day: exposure + 1, filter: if is_red { "R" } else { "V" } }
      corrects: Text? = if attempt.corrects is some(age) {
        kept.get(kept.size - 1 - age)?.id
      } else {
        none
      }

      reply = olu.call_with_bytes("POST", "{shot.path()}&corrects={corrects else ""}", "{file}")
      if model_refusal(kept, attempt, corrects) is some((code, id)) {
        expect_conflict(reply, code, id)
      } else {
        kept.push(Kept { id: reply.text_at("id"), exposure, file })
      }

      if attempt.then_pulls is some(age) and age < kept.size {
        edit frame = kept[kept.size - 1 - age]
        _ = pull(olu, frame.id)
        frame.is_in_use = false
      }
    }

    expect olu.get("/frames?instrument=ccd&kind=bias").int_at("items.size") == kept.size
  })
}
