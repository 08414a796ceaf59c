// Scenes in which an astronomer steers round references that they can't use, or already have.
import tasks
import server/scenarios { power_loss, start }
import ./january {
  files_in, is_complete, times, with_flat_alone, with_five_flats, with_one_of_each, with_two_nights,
}
import ./observatory { Shot, define, expect_bad_field, pull, select }

test "an excluded frame suits nothing, for that manifest alone" with scenarios {
  with_five_flats(january => {
    made = january.ask(exclude: ["F9", "F9"])
    expect january.flats(made) == "[F11,F8]" and january.part(made, "exclude") == "[F9]"
    expect january.passed_over(made).is_empty()

    short = january.ask(exclude: ["F12", "F8", "F9", "F8", "F11"])
    expect january.flats(short) == "[F14]" and january.lacking(short) == ["S flat 1/2"]
    expect january.part(short, "exclude") == "[F12,F8,F9,F11]"

    deep = january.ask(["F8"], exclude: ["B"])
    expect files_in(deep) == "F8 D" and january.lacking(deep) == ["D bias 0/1"]

    plain = january.ask()
    expect january.flats(plain) == "[F9,F11]" and plain.json_at("exclude") == "[]"
    expect january.lacking(plain) == ["F9 dark 0/1", "F11 dark 0/1"]
  })
}

test "refusals come in order, and keep no manifest" with scenarios {
  with_five_flats(january => {
    for prefer in [`"best"`, `"Complete"`, `""`, "null", "1", `{"complete":[]}`] {
      body = `{"exposures":["S"],"prefer":X}`.replace("X", prefer)
      expect_bad_field(january.send(body), "prefer")
    }

    expect_bad_field(january.ask(exclude: ["S"], prefer: "best"), "prefer")
    expect_bad_field(january.ask(exclude: times(501, "F9"), prefer: "best"), "prefer")
    expect_bad_field(january.ask(exclude: ["S"]), "exclude")
    expect_bad_field(january.ask(["x", "y"], exclude: ["y"]), "exclude")
    expect_bad_field(january.ask(exclude: times(501, "F9")), "exclude")
    expect january.conflict(january.ask(exclude: ["F9", "x", "y"])) == "unknown_frame x"
    expect january.conflict(january.ask(["S", "y"], exclude: ["x"])) == "unknown_frame y"

    january.withdraw(["F9"])
    expect january.conflict(january.ask(["F9"], exclude: ["x"])) == "withdrawn F9"
    expect january.root.get("/manifests").int_at("items.size") == 0
    expect january.ask(exclude: ["F9"]).status() == 201
    expect january.ask(exclude: times(500, "F9")).status() == 201
  })
}

test "a complete set is chosen over nearer flats, if it's preferred" with scenarios {
  with_five_flats(january => {
    plain = january.ask()
    expect january.flats(plain) == "[F9,F11]" and plain.text_at("prefer") == "nearest"
    expect plain.json_at("passed_over") == "[]"

    made = january.ask(prefer: "complete")
    expect january.flats(made) == "[F8,F12]" and made.text_at("prefer") == "complete"
    expect files_in(made) == "S F8 F12 D B" and is_complete(made)
    expect january.part(made, "passed_over") == `[{frame:S,kind:flat,reference:F9,lacks:[dark]}]`
  })
}

test "a frame is only ready if its references are" with scenarios {
  with_five_flats(january => {
    january.add("D7", 3, Shot { kind: "dark", seconds: "7", temperature: "-90" })
    made = january.ask(prefer: "complete")
    expect files_in(made) == "S F8 F12 D B" and is_complete(made)
    expect january.passed_over(made) == ["S flat F9 [dark]"]

    january.add("W", 9, Shot { kind: "dark", seconds: "5", temperature: "-90" })
    warm = january.ask(prefer: "complete")
    expect files_in(warm) == "S F8 F12 D B" and is_complete(warm)
    expect january.passed_over(warm)
      == ["S flat F9 [dark]", "F8 dark W [bias]", "F12 dark W [bias]"]

    january.add("B2", 4, Shot { kind: "bias", temperature: "-90" })
    for prefer in ["complete", "nearest"] {
      mended = january.ask(prefer: prefer)
      expect files_in(mended) == "S F9 F11 D7 B2" and is_complete(mended)
      expect january.passed_over(mended).is_empty()
    }
  })
}

test "a need with too few ready frames fills up with the nearest others" with scenarios {
  with_five_flats(january => {
    january.withdraw(["F8", "F12"])
    made = january.ask(prefer: "complete")
    expect january.flats(made) == "[F9,F14]" and january.lacking(made) == ["F9 dark 0/1"]
    expect january.passed_over(made) == ["S flat F11 [dark]"]

    january.withdraw(["F14"])
    unready = january.ask(prefer: "complete")
    expect january.flats(unready) == "[F9,F11]" and january.passed_over(unready).is_empty()
  })
}

test "no preference bends a rule or matches across a change" with scenarios {
  with_five_flats(january => {
    january.log("2027-01-11T12:00:00Z", "dark")
    made = january.ask(prefer: "complete")
    expect january.flats(made) == "[F9,F8]" and not is_complete(made)
    expect january.passed_over(made) == ["S flat F11 [dark]"]

    january.add("F2", 2, Shot { kind: "flat", seconds: "5" })
    january.add("V7", 7, Shot { kind: "flat", seconds: "5", filter: "V" })
    same = january.ask(prefer: "complete")
    expect ["files", "passed_over"].all(field => same.json_at(field) == made.json_at(field))

    january.add("F3", 3, Shot { kind: "flat", seconds: "5" })
    mended = january.ask(prefer: "complete")
    expect january.flats(mended) == "[F8,F3]" and is_complete(mended)
    expect january.passed_over(mended) == ["S flat F9 [dark]"]

    january.log("2027-01-05T00:00:00Z", "flat")
    expect january.flats(january.ask(prefer: "complete")) == "[F9,F8]"
  })
}

test "an excluded frame makes no other ready" with scenarios {
  with_five_flats(january => {
    made = january.ask(exclude: ["F8"], prefer: "complete")
    expect january.flats(made) == "[F12,F14]" and is_complete(made)

    unready = january.ask(exclude: ["B"], prefer: "complete")
    expect january.flats(unready) == "[F9,F11]" and january.passed_over(unready).is_empty()

    next = january.ask(prefer: "complete")
    expect files_in(next) == "S F8 F12 D B" and january.passed_over(next) == ["S flat F9 [dark]"]

    without_f9 = january.ask(exclude: ["F9"], prefer: "complete")
    expect january.passed_over(without_f9) == ["S flat F11 [dark]"]
  })
}

test "a selected frame is delivered, ready or not" with scenarios {
  with_five_flats(january => {
    made = january.ask(["S", "F9"], prefer: "complete")
    expect january.flats(made) == "[F8,F12]" and files_in(made) == "S F9 F8 F12 D B"
    expect january.lacking(made) == ["F9 dark 0/1"] and not is_complete(made)
    expect january.passed_over(made) == ["S flat F9 [dark]"]
  })
}

test "what's passed over follows the order of the files, and then of each kind's needs"
    with scenarios {
  with_five_flats(january => {
    flat = `{"needs":["dark","bias"],"frames":2,"matching":{"days_apart":7}}`
    expect define(january.root, "flat", flat).status() == 200
    expect define(january.root, "science", `{"needs":["flat","dark"]}`).status() == 200
    january.add("F10", 10, Shot { kind: "flat", seconds: "7", temperature: "-90" })
    january.add("W", 9, Shot { kind: "dark", seconds: "5", temperature: "-90" })
    january.add("L", 3, Shot { kind: "dark", seconds: "300" })
    january.add("WL", 10, Shot { kind: "dark", seconds: "300", temperature: "-90" })
    expect january.passed_over(january.ask(prefer: "complete"))
      == ["S flat F10 [dark,bias]", "S dark WL [bias]", "F8 dark W [bias]", "F12 dark W [bias]"]
  })
}

test "a kept manifest never chooses again, and only its own files spoil it" with scenarios {
  with_five_flats(january => {
    made = january.ask(exclude: ["F14"], prefer: "complete")
    expect is_complete(made) and january.passed_over(made) == ["S flat F9 [dark]"]

    january.add("D7", 3, Shot { kind: "dark", seconds: "7" })
    january.withdraw(["F9", "F14"])
    power_loss()
    start([])
    expect january.reopen(made).body == made.body and made.json_at("withdrawn") == "[]"

    january.withdraw(["F8"])
    spoiled = january.reopen(made)
    expect files_in(spoiled) == files_in(made)
    expect spoiled.json_at("passed_over") == made.json_at("passed_over")
    expect january.part(spoiled, "withdrawn") == "[F8]" and not is_complete(spoiled)
  })
}

test "manifests that are made at once each follow their own request" with scenarios {
  with_five_flats(january => {
    replies = simulate(only: [], () => tasks.map_index(3, i => match i {
      0 => january.ask(prefer: "complete")
      1 => january.ask(exclude: ["F8"], prefer: "complete")
      else => january.ask()
    }))

    expect replies.map(made => january.flats(made)) == ["[F8,F12]", "[F12,F14]", "[F9,F11]"]
  })
}

const all_for_s = "S F9 F11 D2 D19 B1 B20"

test "an astronomer who has nothing gets every file" with scenarios {
  with_two_nights(january => {
    for made in [january.ask(), january.ask(exclude: [], have: [])] {
      expect files_in(made) == all_for_s and made.int_at("total_bytes") == 700
      expect made.json_at("have") == "[]"
    }
  })
}

test "frames that a manifest has no use for come back once each, and change no file"
    with scenarios {
  with_two_nights(january => {
    made = january.ask(have: ["T", "F14", "T"])
    expect files_in(made) == all_for_s and january.part(made, "have") == "[T,F14]"
    expect files_in(january.ask(have: ["F14", "T"])) == all_for_s

    january.withdraw(["T"])
    withdrawn = january.ask(have: ["T"])
    expect files_in(withdrawn) == all_for_s and is_complete(withdrawn)
    expect january.reopen(made).body == made.body
  })
}

test "what an astronomer has is checked after what they exclude" with scenarios {
  with_two_nights(january => {
    expect_bad_field(january.ask(have: times(501, "F9")), "have")
    expect_bad_field(january.ask(exclude: times(300, "F14"), have: times(201, "F9")), "have")
    expect_bad_field(january.ask(exclude: times(501, "F14"), have: ["F9"]), "exclude")
    expect_bad_field(january.ask(exclude: ["S"], have: times(500, "x")), "have")
    expect_bad_field(january.ask(exclude: ["S"], have: ["x"]), "exclude")
    expect january.conflict(january.ask(have: ["F9", "x", "y"])) == "unknown_frame x"
    expect january.conflict(january.ask(exclude: ["z"], have: ["F9", "x", "y"]))
      == "unknown_frame z"
    expect january.conflict(january.send(`{"have":["x"],"exposures":["y"]}`)) == "unknown_frame y"
    expect january.root.get("/manifests").int_at("items.size") == 0

    expect january.ask(exclude: times(300, "F14"), have: times(200, "F9")).status() == 201
    expect january.ask(have: times(500, "F9")).status() == 201
  })
}

test "a reference that an astronomer has is named, and delivery goes on below it" with scenarios {
  with_two_nights(january => {
    made = january.ask(have: ["F9", "F9"])
    expect files_in(made) == "S F11 D2 D19 B1 B20" and january.flats(made) == "[F9,F11]"
    expect made.int_at("total_bytes") == 600 and january.part(made, "have") == "[F9]"
    expect is_complete(made) and january.root.get("/manifests").int_at("items.0.file_count") == 6

    deep = january.ask(have: ["D2"])
    expect files_in(deep) == "S F9 F11 D19 B1 B20"
    expect january.part(deep, "files.1.references.dark") == "[D2]"

    both = january.ask(have: ["F11", "F9"])
    expect files_in(both) == "S D2 D19 B1 B20" and january.part(both, "have") == "[F11,F9]"
  })
}

test "a reference below one that's held comes once, whichever other frames need it" with scenarios {
  with_two_nights(january => {
    made = january.ask(["S", "T"], have: ["F9"])
    expect files_in(made) == "S T F11 F14 D2 D19 B1 B20"
    both = january.ask(["S", "T"], have: ["F9", "F14"])
    expect files_in(both) == "S T F11 D2 D19 B1 B20"
  })
}

test "selecting or excluding a frame outranks having it" with scenarios {
  with_two_nights(january => {
    expect files_in(january.ask(["S", "F9"], have: ["S", "F9"])) == all_for_s
    for made in [
      january.ask(exclude: ["F9"], have: ["F14"]),
      january.ask(exclude: ["F9"], have: ["F9", "F14"]),
    ] {
      expect january.flats(made) == "[F11,F14]" and files_in(made) == "S F11 D19 D2 B20 B1"
    }
  })
}

test "only the files that are delivered tell what they passed over" with scenarios {
  with_two_nights(january => {
    january.add("F10", 10, Shot { kind: "flat", seconds: "9" })
    short = january.ask(have: ["F9"])
    expect files_in(short) == "S F10 D2 B1" and january.lacking(short) == ["F10 dark 0/1"]
    expect not is_complete(short)

    january.add("D8", 8, Shot { kind: "dark", seconds: "5", temperature: "-90" })
    expect january.passed_over(january.ask(prefer: "complete"))
      == ["S flat F10 [dark]", "F9 dark D8 [bias]"]

    made = january.ask(have: ["F9"], prefer: "complete")
    expect files_in(made) == "S F11 D2 D19 B1 B20"
    expect january.passed_over(made) == ["S flat F10 [dark]"]
  })
}

test "having a frame doesn't hide a shortage at any level below it" with scenarios {
  with_two_nights(january => {
    january.withdraw(["B1", "B20"])
    made = january.ask(have: ["F9"])
    expect files_in(made) == "S F11 D2 D19" and not is_complete(made)
    expect january.lacking(made) == ["D2 bias 0/1", "D19 bias 0/1"]

    january.add("B2", 2, Shot { kind: "bias" })
    january.add("F10", 10, Shot { kind: "flat", seconds: "9" })
    alone = january.ask(have: ["F9", "F10"])
    expect files_in(alone) == "S D2 B2" and not is_complete(alone)
    expect january.lacking(alone) == ["F10 dark 0/1"]
  })
}

test "a kept manifest goes on leaving out the same frames" with scenarios {
  with_two_nights(january => {
    made = january.ask(have: ["F9", "F9"])
    january.add("F10", 10, Shot { kind: "flat", seconds: "5" })
    power_loss()
    start([])
    expect january.reopen(made).body == made.body
    expect files_in(january.ask()) == "S F10 F9 D2 B1"
  })
}

test "a frame that's left out still spoils a kept manifest" with scenarios {
  with_two_nights(january => {
    made = january.ask(have: ["F9", "D2", "B1"])
    name = each("F9", "D2", "B1")
    january.withdraw([name])
    spoiled = january.reopen(made)
    expect files_in(spoiled) == "S F11 D19 B20" and not is_complete(spoiled)
    expect january.part(spoiled, "withdrawn") == "[{name}]"
    expect january.part(january.ask(have: [name]), "withdrawn") == "[]"
  })
}

test "so does a change that's logged late, across a match that's left out" with scenarios {
  with_two_nights(january => {
    made = january.ask(have: ["F9"])
    january.log("2027-01-05T00:00:00Z", "dark")
    expect january.part(january.reopen(made), "invalidated") == "[\{frame:F9,reference:D2}]"
    expect not is_complete(january.reopen(made))

    january.log("2027-01-09T12:00:00Z", "flat")
    expect january.part(january.reopen(made), "invalidated")
      == `[{frame:S,reference:F9},{frame:F9,reference:D2}]`
    expect january.flats(january.ask(have: ["F9"])) == "[F11,F14]"
  })
}

test "a manifest that races the withdrawal of a held frame never starts out spoiled"
    with scenarios {
  with_two_nights(january => {
    replies = simulate(only: [], () => tasks.map_index(3, i => match i {
      0 => january.ask(have: ["F9"])
      1 => pull(january.root, january.id("F9"))
      else => january.ask(have: ["F11"])
    }))

    expect files_in(replies[0]) is "S F11 D2 D19 B1 B20" | "S F11 F14 D19 D2 B20 B1"
    expect files_in(replies[2]) is "S F9 D2 D19 B1 B20" | "S F14 D19 D2 B20 B1"
    for made in [replies[0], replies[2]] {
      kept = january.reopen(made)
      expect is_complete(made) and is_complete(kept) == (january.flats(made) == "[F11,F14]")
    }
  })
}

test "only the frames that an astronomer has are left out, and each names its references"
    with scenarios {
  with_one_of_each(january => {
    for made in [january.ask(), january.ask(have: ["S", "D12"])] {
      expect files_in(made) == "S F9 D8 B7" and is_complete(made)
      expect made.json_at("left_out") == "[]"
    }

    flat = january.ask(have: ["F9"])
    expect files_in(flat) == "S D8 B7" and flat.int_at("total_bytes") == 300 and is_complete(flat)
    expect january.part(flat, "left_out") == `[{frame:F9,references:{dark:[D8]}}]`
    expect january.root.get("/manifests").int_at("items.0.file_count") == 3

    dark = january.ask(have: ["D8"])
    expect files_in(dark) == "S F9 B7" and is_complete(dark)

    all = january.ask(have: ["F9", "D8", "B7"])
    expect files_in(all) == "S" and is_complete(all)
    expect january.left_out(all) == [`B7 {}`, `D8 {bias:[B7]}`, `F9 {dark:[D8]}`]
  })
}

type Loss = withdrawn | excluded | invalidated

test "a flat that an astronomer has comes with a new dark, once its old one won't do"
    with scenarios {
  with_one_of_each(january => {
    var exclude = List<Text>()
    match each(Loss.all) {
      :withdrawn => january.withdraw(["D8"])
      :excluded => exclude.push("D8")
      :invalidated => january.log("2027-01-08T12:00:00Z", "dark")
    }

    made = january.ask(exclude: exclude, have: ["F9", "D8", "B7"])
    expect files_in(made) == "S D12" and is_complete(made)
    expect january.left_out(made) == [`B7 {}`, `F9 {dark:[D12]}`]
  })
}

test "a dark that arrives late is sent for a flat that an astronomer has" with scenarios {
  with_flat_alone(january => {
    short = january.ask(have: ["F9"])
    expect files_in(short) == "S" and not is_complete(short)
    expect january.left_out(short) == [`F9 {dark:[]}`]

    january.add("D8", 8, Shot { kind: "dark" })
    january.add("B7", 7, Shot { kind: "bias" })
    power_loss()
    start([])
    expect january.reopen(short).body == short.body

    made = january.ask(have: ["F9"])
    expect files_in(made) == "S D8 B7" and is_complete(made)
  })
}

test "a shortage says whether a change interrupted its frame" with scenarios {
  with_one_of_each(january => {
    time = each("00:00:00", "00:02:00", "00:05:00", "00:05:01")
    january.log("2027-01-10T{time}Z")
    made = january.ask()
    if time == "00:05:01" {
      expect is_complete(made)
      return
    }

    expect january.lacking(made) == ["S flat 0/1"]
    is_during = time != "00:00:00"
    side = if is_during { "next_change" } else { "last_change" }
    expect made.text_at("lacking.0.{side}") == "2027-01-10T{time}.000Z"
    expect made.json_at("lacking.0.interrupted") == "{is_during}"
    expect january.reopen(made).body == made.body
  })
}

type Second = Int where 0 <= it <= 6

// No reference is likelier to suit than one that starts with its frame, and takes no time.
test "a shortage is called interrupted just when no upload cures it" (
  length: Second,
  changes: [(Second, Bool); 2],
) with scenarios {
  with_flat_alone(january => {
    began = "2027-01-20T00:00:02Z"
    flat = Shot { kind: "flat", start: began, seconds: "{length}" }.add(january.root)
    for (second, is_of_darks) in changes {
      january.log("2027-01-20T00:00:0{second}Z", if is_of_darks { "dark" } else { "bias" })
    }

    made = select(january.root, [flat])
    _ = Shot { kind: "dark", start: began }.add(january.root)
    is_cured = select(january.root, [flat]).int_at("files.0.references.dark.size") == 1
    expect january.reopen(made).json_at("lacking.0.interrupted") == "{not is_cured}"
  })
}

test "a kept manifest stays complete when a curator asks for more, and a new one doesn't"
    with scenarios {
  with_one_of_each(january => {
    made = january.ask()
    expect files_in(made) == "S F9 D8 B7" and is_complete(made)
    expect define(january.root, "flat", `{"needs":["dark"],"frames":2}`).status() == 200
    expect january.reopen(made).body == made.body

    fresh = january.ask()
    expect files_in(fresh) == "S F9 D8 B7" and not is_complete(fresh)
    expect january.lacking(fresh) == ["S flat 1/2"]
  })
}

test "a held flat that a change interrupted is short, unless a complete set is preferred"
    with scenarios {
  with_one_of_each(january => {
    january.add("L", 9, Shot { kind: "flat", seconds: "60" }, time: "12:00:00")
    january.log("2027-01-09T12:00:30Z", "dark")
    short = january.ask(have: ["L"])
    expect files_in(short) == "S" and january.left_out(short) == [`L {dark:[]}`]
    expect january.lacking(short) == ["L dark 0/1"]
    expect short.json_at("lacking.0.interrupted") == "true"

    made = january.ask(have: ["L"], prefer: "complete")
    expect files_in(made) == "S F9 D8 B7" and is_complete(made)
    expect made.json_at("left_out") == "[]" and january.passed_over(made) == ["S flat L [dark]"]
  })
}

test "a file whose bytes and start are both mended goes in without `corrects`" with scenarios {
  with_one_of_each(january => {
    january.withdraw(["F9"])
    mended = Shot { kind: "flat", start: "2027-01-09T01:00:00Z", name: "mended" }
    path = "{mended.path()}&corrects={january.id("F9")}"
    refused = january.root.call_with_bytes("POST", path, mended.pixels())
    expect january.conflict(refused) == "not_a_correction F9"
    expect mended.send(january.root).status() == 201

    made = january.ask()
    expect files_in(made) == "S mended D8 B7" and is_complete(made)
  })
}
