// Scenes in which an astronomer steers round references that they can't use, or already have.
import json
import tasks
import server/scenarios { power_loss, start }
import ./january {
  files_in, is_complete, with_flat_alone, with_five_flats, with_one_of_each, with_two_nights,
}
import ./observatory { Shot, define, expect_bad_field, pull, select }

test "an excluded frame suits nothing, for that manifest alone" with scenarios {
  with_five_flats(january => {
    made = january.ask(`{"exposures":["S"],"exclude":["F9","F9"]}`)
    expect january.flats(made) == "[F11,F8]" and january.part(made, "exclude") == "[F9]"
    expect january.passed_over(made).is_empty()

    short = january.ask(`{"exposures":["S"],"exclude":["F12","F8","F9","F8","F11"]}`)
    expect january.flats(short) == "[F14]" and january.lacking(short) == ["S flat 1/2"]
    expect january.part(short, "exclude") == "[F12,F8,F9,F11]"

    deep = january.ask(`{"exposures":["F8"],"exclude":["B"]}`)
    expect files_in(deep) == "F8 D" and january.lacking(deep) == ["D bias 0/1"]

    plain = january.ask(`{"exposures":["S"]}`)
    expect january.flats(plain) == "[F9,F11]" and plain.json_at("exclude") == "[]"
    expect january.lacking(plain) == ["F9 dark 0/1", "F11 dark 0/1"]
  })
}

fn excluding_f9(times: Size) -> Text {
  json.object().put("exposures", ["S"]).put("exclude", List.filled(times, Text("F9"))).finish()
}

test "refusals come in order, and keep no manifest" with scenarios {
  with_five_flats(january => {
    for prefer in [`"best"`, `"Complete"`, `""`, "null", "1", `{"complete":[]}`] {
      expect_bad_field(january.ask(`{"exposures":["S"],"prefer":X}`.replace("X", prefer)), "prefer")
    }

    expect_bad_field(january.ask(`{"exposures":["S"],"exclude":["S"],"prefer":"best"}`), "prefer")
    expect_bad_field(january.ask(excluding_f9(501).replace("}", `,"prefer":"best"}`)), "prefer")
    expect_bad_field(january.ask(`{"exposures":["S"],"exclude":["S"]}`), "exclude")
    expect_bad_field(january.ask(`{"exposures":["x","y"],"exclude":["y"]}`), "exclude")
    expect_bad_field(january.ask(excluding_f9(501)), "exclude")
    expect january.conflict(`{"exposures":["S"],"exclude":["F9","x","y"]}`) == "unknown_frame x"
    expect january.conflict(`{"exposures":["S","y"],"exclude":["x"]}`) == "unknown_frame y"

    january.withdraw(["F9"])
    expect january.conflict(`{"exposures":["F9"],"exclude":["x"]}`) == "withdrawn F9"
    expect january.root.get("/manifests").int_at("items.size") == 0
    expect january.ask(excluding_f9(1)).status() == 201
    expect january.ask(excluding_f9(500)).status() == 201
  })
}

const complete = `{"exposures":["S"],"prefer":"complete"}`

test "a complete set is chosen over nearer flats, if it's preferred" with scenarios {
  with_five_flats(january => {
    plain = january.ask(`{"exposures":["S"]}`)
    expect january.flats(plain) == "[F9,F11]" and plain.text_at("prefer") == "nearest"
    expect plain.json_at("passed_over") == "[]"

    made = january.ask(complete)
    expect january.flats(made) == "[F8,F12]" and made.text_at("prefer") == "complete"
    expect files_in(made) == "S F8 F12 D B" and is_complete(made)
    expect january.part(made, "passed_over") == `[{frame:S,kind:flat,reference:F9,lacks:[dark]}]`
  })
}

test "a frame is only ready if its references are" with scenarios {
  with_five_flats(january => {
    january.add("D7", 3, Shot { kind: "dark", seconds: "7", temperature: "-90" })
    made = january.ask(complete)
    expect files_in(made) == "S F8 F12 D B" and is_complete(made)
    expect january.passed_over(made) == ["S flat F9 [dark]"]

    january.add("W", 9, Shot { kind: "dark", seconds: "5", temperature: "-90" })
    warm = january.ask(complete)
    expect files_in(warm) == "S F8 F12 D B" and is_complete(warm)
    expect january.passed_over(warm)
      == ["S flat F9 [dark]", "F8 dark W [bias]", "F12 dark W [bias]"]

    january.add("B2", 4, Shot { kind: "bias", temperature: "-90" })
    for body in [complete, `{"exposures":["S"],"prefer":"nearest"}`] {
      mended = january.ask(body)
      expect files_in(mended) == "S F9 F11 D7 B2" and is_complete(mended)
      expect january.passed_over(mended).is_empty()
    }
  })
}

test "a need with too few ready frames fills up with the nearest others" with scenarios {
  with_five_flats(january => {
    january.withdraw(["F8", "F12"])
    made = january.ask(complete)
    expect january.flats(made) == "[F9,F14]" and january.lacking(made) == ["F9 dark 0/1"]
    expect january.passed_over(made) == ["S flat F11 [dark]"]

    january.withdraw(["F14"])
    unready = january.ask(complete)
    expect january.flats(unready) == "[F9,F11]" and january.passed_over(unready).is_empty()
  })
}

test "no preference bends a rule or matches across a change" with scenarios {
  with_five_flats(january => {
    january.log("2027-01-11T12:00:00Z", "dark")
    made = january.ask(complete)
    expect january.flats(made) == "[F9,F8]" and not is_complete(made)
    expect january.passed_over(made) == ["S flat F11 [dark]"]

    january.add("F2", 2, Shot { kind: "flat", seconds: "5" })
    january.add("V7", 7, Shot { kind: "flat", seconds: "5", filter: "V" })
    same = january.ask(complete)
    expect ["files", "passed_over"].all(field => same.json_at(field) == made.json_at(field))

    january.add("F3", 3, Shot { kind: "flat", seconds: "5" })
    mended = january.ask(complete)
    expect january.flats(mended) == "[F8,F3]" and is_complete(mended)
    expect january.passed_over(mended) == ["S flat F9 [dark]"]

    january.log("2027-01-05T00:00:00Z", "flat")
    expect january.flats(january.ask(complete)) == "[F9,F8]"
  })
}

test "an excluded frame makes no other ready" with scenarios {
  with_five_flats(january => {
    made = january.ask(`{"exposures":["S"],"prefer":"complete","exclude":["F8"]}`)
    expect january.flats(made) == "[F12,F14]" and is_complete(made)

    unready = january.ask(`{"exposures":["S"],"prefer":"complete","exclude":["B"]}`)
    expect january.flats(unready) == "[F9,F11]" and january.passed_over(unready).is_empty()

    next = january.ask(complete)
    expect files_in(next) == "S F8 F12 D B" and january.passed_over(next) == ["S flat F9 [dark]"]

    without_f9 = january.ask(`{"exposures":["S"],"prefer":"complete","exclude":["F9"]}`)
    expect january.passed_over(without_f9) == ["S flat F11 [dark]"]
  })
}

test "a selected frame is delivered, ready or not" with scenarios {
  with_five_flats(january => {
    made = january.ask(`{"exposures":["S","F9"],"prefer":"complete"}`)
    expect january.flats(made) == "[F8,F12]" and files_in(made) == "S F9 F8 F12 D B"
    expect january.lacking(made) == ["F9 dark 0/1"] and not is_complete(made)
    expect january.passed_over(made) == ["S flat F9 [dark]"]
  })
}

test "what's passed over follows the order of the files, and then of each kind's needs"
    with scenarios {
  with_five_flats(january => {
    flat = `{"needs":["dark","bias"],"frames":2,"matching":{"days_apart":7}}`
    expect define(january.root, "flat", flat).status() == 200
    expect define(january.root, "science", `{"needs":["flat","dark"]}`).status() == 200
    january.add("F10", 10, Shot { kind: "flat", seconds: "7", temperature: "-90" })
    january.add("W", 9, Shot { kind: "dark", seconds: "5", temperature: "-90" })
    january.add("L", 3, Shot { kind: "dark", seconds: "300" })
    january.add("WL", 10, Shot { kind: "dark", seconds: "300", temperature: "-90" })
    expect january.passed_over(january.ask(complete))
      == ["S flat F10 [dark,bias]", "S dark WL [bias]", "F8 dark W [bias]", "F12 dark W [bias]"]
  })
}

test "a kept manifest never chooses again, and only its own files spoil it" with scenarios {
  with_five_flats(january => {
    made = january.ask(`{"exposures":["S"],"prefer":"complete","exclude":["F14"]}`)
    expect is_complete(made) and january.passed_over(made) == ["S flat F9 [dark]"]

    path = "/manifests/{made.text_at("id")}"
    january.add("D7", 3, Shot { kind: "dark", seconds: "7" })
    january.withdraw(["F9", "F14"])
    power_loss()
    start([])
    expect january.root.get(path).body == made.body and made.json_at("withdrawn") == "[]"

    january.withdraw(["F8"])
    spoiled = january.root.get(path)
    expect files_in(spoiled) == files_in(made)
    expect spoiled.json_at("passed_over") == made.json_at("passed_over")
    expect january.part(spoiled, "withdrawn") == "[F8]" and not is_complete(spoiled)
  })
}

test "manifests that are made at once each follow their own request" with scenarios {
  with_five_flats(january => {
    bodies = [
      complete,
      `{"exposures":["S"],"prefer":"complete","exclude":["F8"]}`,
      `{"exposures":["S"]}`,
    ]
    replies = simulate(only: [], () => tasks.map_index(3, i => january.ask(bodies[i])))
    expect replies.map(made => january.flats(made)) == ["[F8,F12]", "[F12,F14]", "[F9,F11]"]
  })
}

const all_for_s = "S F9 F11 D2 D19 B1 B20"

test "an astronomer who has nothing gets every file" with scenarios {
  with_two_nights(january => {
    for made in [january.ask(`{"exposures":["S"]}`), january.having([])] {
      expect files_in(made) == all_for_s and made.int_at("total_bytes") == 700
      expect made.json_at("have") == "[]"
    }
  })
}

test "frames that a manifest has no use for come back once each, and change no file"
    with scenarios {
  with_two_nights(january => {
    made = january.having(["T", "F14", "T"])
    expect files_in(made) == all_for_s and january.part(made, "have") == "[T,F14]"
    expect files_in(january.having(["F14", "T"])) == all_for_s

    january.withdraw(["T"])
    withdrawn = january.having(["T"])
    expect files_in(withdrawn) == all_for_s and is_complete(withdrawn)
    expect january.root.get("/manifests/{made.text_at("id")}").body == made.body
  })
}

fn times(count: Size, name: Text) -> List<Text> { List.filled(count, name) }

test "what an astronomer has is checked after what they exclude" with scenarios {
  with_two_nights(january => {
    expect_bad_field(january.having(times(501, "F9")), "have")
    expect_bad_field(january.having(times(201, "F9"), exclude: times(300, "F14")), "have")
    expect_bad_field(january.having(["F9"], exclude: times(501, "F14")), "exclude")
    expect_bad_field(january.having(times(500, "x"), exclude: ["S"]), "have")
    expect_bad_field(january.having(["x"], exclude: ["S"]), "exclude")
    expect january.conflict(`{"exposures":["S"],"have":["F9","x","y"]}`) == "unknown_frame x"
    expect january.conflict(`{"exposures":["S"],"have":["F9","x","y"],"exclude":["z"]}`)
      == "unknown_frame z"
    expect january.conflict(`{"have":["x"],"exposures":["y"]}`) == "unknown_frame y"
    expect january.root.get("/manifests").int_at("items.size") == 0

    expect january.having(times(200, "F9"), exclude: times(300, "F14")).status() == 201
    expect january.having(times(500, "F9")).status() == 201
  })
}

test "a reference that an astronomer has is named, and delivery goes on below it" with scenarios {
  with_two_nights(january => {
    made = january.having(["F9", "F9"])
    expect files_in(made) == "S F11 D2 D19 B1 B20" and january.flats(made) == "[F9,F11]"
    expect made.int_at("total_bytes") == 600 and january.part(made, "have") == "[F9]"
    expect is_complete(made) and january.root.get("/manifests").int_at("items.0.file_count") == 6

    deep = january.having(["D2"])
    expect files_in(deep) == "S F9 F11 D19 B1 B20"
    expect january.part(deep, "files.1.references.dark") == "[D2]"

    both = january.having(["F11", "F9"])
    expect files_in(both) == "S D2 D19 B1 B20" and january.part(both, "have") == "[F11,F9]"
  })
}

test "a reference below one that's held comes once, whichever other frames need it" with scenarios {
  with_two_nights(january => {
    made = january.ask(`{"exposures":["S","T"],"have":["F9"]}`)
    expect files_in(made) == "S T F11 F14 D2 D19 B1 B20"
    both = january.ask(`{"exposures":["S","T"],"have":["F9","F14"]}`)
    expect files_in(both) == "S T F11 D2 D19 B1 B20"
  })
}

test "selecting or excluding a frame outranks having it" with scenarios {
  with_two_nights(january => {
    expect files_in(january.ask(`{"exposures":["S","F9"],"have":["S","F9"]}`)) == all_for_s
    for made in [
      january.having(["F14"], exclude: ["F9"]),
      january.having(["F9", "F14"], exclude: ["F9"]),
    ] {
      expect january.flats(made) == "[F11,F14]" and files_in(made) == "S F11 D19 D2 B20 B1"
    }
  })
}

test "only the files that are delivered tell what they passed over" with scenarios {
  with_two_nights(january => {
    january.add("F10", 10, Shot { kind: "flat", seconds: "9" })
    short = january.having(["F9"])
    expect files_in(short) == "S F10 D2 B1" and january.lacking(short) == ["F10 dark 0/1"]
    expect not is_complete(short)

    january.add("D8", 8, Shot { kind: "dark", seconds: "5", temperature: "-90" })
    expect january.passed_over(january.ask(complete)) == ["S flat F10 [dark]", "F9 dark D8 [bias]"]

    made = january.ask(`{"exposures":["S"],"prefer":"complete","have":["F9"]}`)
    expect files_in(made) == "S F11 D2 D19 B1 B20"
    expect january.passed_over(made) == ["S flat F10 [dark]"]
  })
}

test "having a frame doesn't hide a shortage at any level below it" with scenarios {
  with_two_nights(january => {
    january.withdraw(["B1", "B20"])
    made = january.having(["F9"])
    expect files_in(made) == "S F11 D2 D19" and not is_complete(made)
    expect january.lacking(made) == ["D2 bias 0/1", "D19 bias 0/1"]

    january.add("B2", 2, Shot { kind: "bias" })
    january.add("F10", 10, Shot { kind: "flat", seconds: "9" })
    alone = january.having(["F9", "F10"])
    expect files_in(alone) == "S D2 B2" and not is_complete(alone)
    expect january.lacking(alone) == ["F10 dark 0/1"]
  })
}

test "a kept manifest goes on leaving out the same frames" with scenarios {
  with_two_nights(january => {
    made = january.having(["F9", "F9"])
    january.add("F10", 10, Shot { kind: "flat", seconds: "5" })
    power_loss()
    start([])
    expect january.root.get("/manifests/{made.text_at("id")}").body == made.body
    expect files_in(january.ask(`{"exposures":["S"]}`)) == "S F10 F9 D2 B1"
  })
}

test "a frame that's left out still spoils a kept manifest" with scenarios {
  with_two_nights(january => {
    path = "/manifests/{january.having(["F9", "D2", "B1"]).text_at("id")}"
    name = each("F9", "D2", "B1")
    january.withdraw([name])
    spoiled = january.root.get(path)
    expect files_in(spoiled) == "S F11 D19 B20" and not is_complete(spoiled)
    expect january.part(spoiled, "withdrawn") == "[{name}]"
    expect january.part(january.having([name]), "withdrawn") == "[]"
  })
}

test "so does a change that's logged late, across a match that's left out" with scenarios {
  with_two_nights(january => {
    path = "/manifests/{january.having(["F9"]).text_at("id")}"
    january.log("2027-01-05T00:00:00Z", "dark")
    expect january.part(january.root.get(path), "invalidated") == "[\{frame:F9,reference:D2}]"
    expect not is_complete(january.root.get(path))

    january.log("2027-01-09T12:00:00Z", "flat")
    expect january.part(january.root.get(path), "invalidated")
      == `[{frame:S,reference:F9},{frame:F9,reference:D2}]`
    expect january.flats(january.having(["F9"])) == "[F11,F14]"
  })
}

test "a manifest that races the withdrawal of a held frame never starts out spoiled"
    with scenarios {
  with_two_nights(january => {
    replies = simulate(only: [], () => tasks.map_index(3, i => match i {
      0 => january.having(["F9"])
      1 => pull(january.root, january.id("F9"))
      else => january.having(["F11"])
    }))

    expect files_in(replies[0]) is "S F11 D2 D19 B1 B20" | "S F11 F14 D19 D2 B20 B1"
    expect files_in(replies[2]) is "S F9 D2 D19 B1 B20" | "S F14 D19 D2 B20 B1"
    for made in [replies[0], replies[2]] {
      kept = january.root.get("/manifests/{made.text_at("id")}")
      expect is_complete(made) and is_complete(kept) == (january.flats(made) == "[F11,F14]")
    }
  })
}

test "only the frames that an astronomer has are left out, and each names its references"
    with scenarios {
  with_one_of_each(january => {
    for made in [january.ask(`{"exposures":["S"]}`), january.having(["S", "D12"])] {
      expect files_in(made) == "S F9 D8 B7" and is_complete(made)
      expect made.json_at("left_out") == "[]"
    }

    flat = january.having(["F9"])
    expect files_in(flat) == "S D8 B7" and flat.int_at("total_bytes") == 300 and is_complete(flat)
    expect january.part(flat, "left_out") == `[{frame:F9,references:{dark:[D8]}}]`
    expect january.root.get("/manifests").int_at("items.0.file_count") == 3

    dark = january.having(["D8"])
    expect files_in(dark) == "S F9 B7" and is_complete(dark)

    all = january.having(["F9", "D8", "B7"])
    expect files_in(all) == "S" and is_complete(all)
    expect january.left_out(all) == [`B7 {}`, `D8 {bias:[B7]}`, `F9 {dark:[D8]}`]
  })
}

type Loss = withdrawn | excluded | invalidated

test "a flat that an astronomer has comes with a new dark, once its old one won't do"
    with scenarios {
  with_one_of_each(january => {
    var exclude = List<Text>()
    match each(Loss.all) {
      :withdrawn => january.withdraw(["D8"])
      :excluded => exclude.push("D8")
      :invalidated => january.log("2027-01-08T12:00:00Z", "dark")
    }

    made = january.having(["F9", "D8", "B7"], exclude)
    expect files_in(made) == "S D12" and is_complete(made)
    expect january.left_out(made) == [`B7 {}`, `F9 {dark:[D12]}`]
  })
}

test "a dark that arrives late is sent for a flat that an astronomer has" with scenarios {
  with_flat_alone(january => {
    short = january.having(["F9"])
    expect files_in(short) == "S" and not is_complete(short)
    expect january.left_out(short) == [`F9 {dark:[]}`]

    january.add("D8", 8, Shot { kind: "dark" })
    january.add("B7", 7, Shot { kind: "bias" })
    power_loss()
    start([])
    expect january.root.get("/manifests/{short.text_at("id")}").body == short.body

    made = january.having(["F9"])
    expect files_in(made) == "S D8 B7" and is_complete(made)
  })
}

test "a shortage says whether a change interrupted its frame" with scenarios {
  with_one_of_each(january => {
    time = each("00:00:00", "00:02:00", "00:05:00", "00:05:01")
    january.log("2027-01-10T{time}Z")
    made = january.having([])
    if time == "00:05:01" {
      expect is_complete(made)
      return
    }

    expect january.lacking(made) == ["S flat 0/1"]
    is_during = time != "00:00:00"
    side = if is_during { "next_change" } else { "last_change" }
    expect made.text_at("lacking.0.{side}") == "2027-01-10T{time}.000Z"
    expect made.json_at("lacking.0.interrupted") == "{is_during}"
    expect january.root.get("/manifests/{made.text_at("id")}").body == made.body
  })
}

type Second = Int where 0 <= it <= 6

// No reference is likelier to suit than one that starts with its frame, and takes no time.
test "a shortage is called interrupted just when no upload cures it" (
  length: Second,
  changes: [(Second, Bool); 2],
) with scenarios {
  with_flat_alone(january => {
    began = "2027-01-20T00:00:02Z"
    flat = Shot { kind: "flat", start: began, seconds: "{length}" }.add(january.root)
    for (second, is_of_darks) in changes {
      january.log("2027-01-20T00:00:0{second}Z", if is_of_darks { "dark" } else { "bias" })
    }

    path = "/manifests/{select(january.root, [flat]).text_at("id")}"
    _ = Shot { kind: "dark", start: began }.add(january.root)
    is_cured = select(january.root, [flat]).int_at("files.0.references.dark.size") == 1
    expect january.root.get(path).json_at("lacking.0.interrupted") == "{not is_cured}"
  })
}

test "a kept manifest stays complete when a curator asks for more, and a new one doesn't"
    with scenarios {
  with_one_of_each(january => {
    made = january.having([])
    expect files_in(made) == "S F9 D8 B7" and is_complete(made)
    expect define(january.root, "flat", `{"needs":["dark"],"frames":2}`).status() == 200
    expect january.root.get("/manifests/{made.text_at("id")}").body == made.body

    fresh = january.having([])
    expect files_in(fresh) == "S F9 D8 B7" and not is_complete(fresh)
    expect january.lacking(fresh) == ["S flat 1/2"]
  })
}

test "a held flat that a change interrupted is short, unless a complete set is preferred"
    with scenarios {
  with_one_of_each(january => {
    january.add("L", 9, Shot { kind: "flat", seconds: "60" }, time: "12:00:00")
    january.log("2027-01-09T12:00:30Z", "dark")
    short = january.having(["L"])
    expect files_in(short) == "S" and january.left_out(short) == [`L {dark:[]}`]
    expect january.lacking(short) == ["L dark 0/1"]
    expect short.json_at("lacking.0.interrupted") == "true"

    made = january.ask(`{"exposures":["S"],"prefer":"complete","have":["L"]}`)
    expect files_in(made) == "S F9 D8 B7" and is_complete(made)
    expect made.json_at("left_out") == "[]" and january.passed_over(made) == ["S flat L [dark]"]
  })
}

test "a file whose bytes and start are both mended goes in without `corrects`" with scenarios {
  with_one_of_each(january => {
    january.withdraw(["F9"])
    mended = Shot { kind: "flat", start: "2027-01-09T01:00:00Z", name: "mended" }
    path = "{mended.path()}&corrects={january.id("F9")}"
    refused = january.root.call_with_bytes("POST", path, mended.pixels())
    expect refused.status() == 409 and refused.text_at("error") == "not_a_correction"
    expect january.part(refused, "frame") == "F9"
    expect mended.send(january.root).status() == 201

    made = january.having([])
    expect files_in(made) == "S mended D8 B7" and is_complete(made)
  })
}
