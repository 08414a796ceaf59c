// Scenes in which an astronomer steers round references that they can't use, by excluding them or
// by preferring a complete set.
import tasks
import server/scenarios { power_loss, start }
import ./january { files_in, is_complete, times, with_five_flats }
import ./observatory { Shot, define, expect_bad_field }

test "an excluded frame suits nothing, for that manifest alone" with scenarios {
  with_five_flats(january => {
    made = january.ask(exclude: ["F9", "F9"])
    expect january.flats(made) == "[F11,F8]" and january.part(made, "exclude") == "[F9]"
    expect january.passed_over(made).is_empty()

    short = january.ask(exclude: ["F12", "F8", "F9", "F8", "F11"])
    expect january.flats(short) == "[F14]" and january.lacking(short) == ["S flat 1/2"]
    expect january.part(short, "exclude") == "[F12,F8,F9,F11]"

    deep = january.ask(["F8"], exclude: ["B"])
    expect files_in(deep) == "F8 D" and january.lacking(deep) == ["D bias 0/1"]

    plain = january.ask()
    expect january.flats(plain) == "[F9,F11]" and plain.json_at("exclude") == "[]"
    expect january.lacking(plain) == ["F9 dark 0/1", "F11 dark 0/1"]
  })
}

test "refusals come in order, and keep no manifest" with scenarios {
  with_five_flats(january => {
    for prefer in [`"best"`, `"Complete"`, `""`, "null", "1", `{"complete":[]}`] {
      body = `{"exposures":["S"],"prefer":X}`.replace("X", prefer)
      expect_bad_field(january.send(body), "prefer")
    }

    expect_bad_field(january.ask(exclude: ["S"], prefer: "best"), "prefer")
    expect_bad_field(january.ask(exclude: times(501, "F9"), prefer: "best"), "prefer")
    expect_bad_field(january.ask(exclude: ["S"]), "exclude")
    expect_bad_field(january.ask(["x", "y"], exclude: ["y"]), "exclude")
    expect_bad_field(january.ask(exclude: times(501, "F9")), "exclude")
    expect january.conflict(january.ask(exclude: ["F9", "x", "y"])) == "unknown_frame x"
    expect january.conflict(january.ask(["S", "y"], exclude: ["x"])) == "unknown_frame y"

    january.withdraw(["F9"])
    expect january.conflict(january.ask(["F9"], exclude: ["x"])) == "withdrawn F9"
    expect january.root.get("/manifests").int_at("items.size") == 0
    expect january.ask(exclude: ["F9"]).status() == 201
    expect january.ask(exclude: times(500, "F9")).status() == 201
  })
}

test "a complete set is chosen over nearer flats, if it's preferred" with scenarios {
  with_five_flats(january => {
    plain = january.ask()
    expect january.flats(plain) == "[F9,F11]" and plain.text_at("prefer") == "nearest"
    expect plain.json_at("passed_over") == "[]"

    made = january.ask(prefer: "complete")
    expect january.flats(made) == "[F8,F12]" and made.text_at("prefer") == "complete"
    expect files_in(made) == "S F8 F12 D B" and is_complete(made)
    expect january.part(made, "passed_over") == `[{frame:S,kind:flat,reference:F9,lacks:[dark]}]`
  })
}

test "a frame is only ready if its references are" with scenarios {
  with_five_flats(january => {
    january.add("D7", 3, Shot { kind: "dark", seconds: "7", temperature: "-90" })
    made = january.ask(prefer: "complete")
    expect files_in(made) == "S F8 F12 D B" and is_complete(made)
    expect january.passed_over(made) == ["S flat F9 [dark]"]

    january.add("W", 9, Shot { kind: "dark", seconds: "5", temperature: "-90" })
    warm = january.ask(prefer: "complete")
    expect files_in(warm) == "S F8 F12 D B" and is_complete(warm)
    expect january.passed_over(warm)
      == ["S flat F9 [dark]", "F8 dark W [bias]", "F12 dark W [bias]"]

    january.add("B2", 4, Shot { kind: "bias", temperature: "-90" })
    for prefer in ["complete", "nearest"] {
      mended = january.ask(prefer: prefer)
      expect files_in(mended) == "S F9 F11 D7 B2" and is_complete(mended)
      expect january.passed_over(mended).is_empty()
    }
  })
}

test "a need with too few ready frames fills up with the nearest others" with scenarios {
  with_five_flats(january => {
    january.withdraw(["F8", "F12"])
    made = january.ask(prefer: "complete")
    expect january.flats(made) == "[F9,F14]" and january.lacking(made) == ["F9 dark 0/1"]
    expect january.passed_over(made) == ["S flat F11 [dark]"]

    january.withdraw(["F14"])
    unready = january.ask(prefer: "complete")
    expect january.flats(unready) == "[F9,F11]" and january.passed_over(unready).is_empty()
  })
}

test "no preference bends a rule or matches across a change" with scenarios {
  with_five_flats(january => {
    january.log("2027-01-11T12:00:00Z", "dark")
    made = january.ask(prefer: "complete")
    expect january.flats(made) == "[F9,F8]" and not is_complete(made)
    expect january.passed_over(made) == ["S flat F11 [dark]"]

    january.add("F2", 2, Shot { kind: "flat", seconds: "5" })
    january.add("V7", 7, Shot { kind: "flat", seconds: "5", filter: "V" })
    same = january.ask(prefer: "complete")
    expect ["files", "passed_over"].all(field => same.json_at(field) == made.json_at(field))

    january.add("F3", 3, Shot { kind: "flat", seconds: "5" })
    mended = january.ask(prefer: "complete")
    expect january.flats(mended) == "[F8,F3]" and is_complete(mended)
    expect january.passed_over(mended) == ["S flat F9 [dark]"]

    january.log("2027-01-05T00:00:00Z", "flat")
    expect january.flats(january.ask(prefer: "complete")) == "[F9,F8]"
  })
}

test "an excluded frame makes no other ready" with scenarios {
  with_five_flats(january => {
    made = january.ask(exclude: ["F8"], prefer: "complete")
    expect january.flats(made) == "[F12,F14]" and is_complete(made)

    unready = january.ask(exclude: ["B"], prefer: "complete")
    expect january.flats(unready) == "[F9,F11]" and january.passed_over(unready).is_empty()

    next = january.ask(prefer: "complete")
    expect files_in(next) == "S F8 F12 D B" and january.passed_over(next) == ["S flat F9 [dark]"]

    without_f9 = january.ask(exclude: ["F9"], prefer: "complete")
    expect january.passed_over(without_f9) == ["S flat F11 [dark]"]
  })
}

test "a selected frame is delivered, ready or not" with scenarios {
  with_five_flats(january => {
    made = january.ask(["S", "F9"], prefer: "complete")
    expect january.flats(made) == "[F8,F12]" and files_in(made) == "S F9 F8 F12 D B"
    expect january.lacking(made) == ["F9 dark 0/1"] and not is_complete(made)
    expect january.passed_over(made) == ["S flat F9 [dark]"]
  })
}

test "what's passed over follows the order of the files, and then of each kind's needs"
    with scenarios {
  with_five_flats(january => {
    flat = `{"needs":["dark","bias"],"frames":2,"matching":{"days_apart":7}}`
    expect define(january.root, "flat", flat).status() == 200
    expect define(january.root, "science", `{"needs":["flat","dark"]}`).status() == 200
    january.add("F10", 10, Shot { kind: "flat", seconds: "7", temperature: "-90" })
    january.add("W", 9, Shot { kind: "dark", seconds: "5", temperature: "-90" })
    january.add("L", 3, Shot { kind: "dark", seconds: "300" })
    january.add("WL", 10, Shot { kind: "dark", seconds: "300", temperature: "-90" })
    expect january.passed_over(january.ask(prefer: "complete"))
      == ["S flat F10 [dark,bias]", "S dark WL [bias]", "F8 dark W [bias]", "F12 dark W [bias]"]
  })
}

test "a kept manifest never chooses again, and only its own files spoil it" with scenarios {
  with_five_flats(january => {
    made = january.ask(exclude: ["F14"], prefer: "complete")
    expect is_complete(made) and january.passed_over(made) == ["S flat F9 [dark]"]

    january.add("D7", 3, Shot { kind: "dark", seconds: "7" })
    january.withdraw(["F9", "F14"])
    power_loss()
    start([])
    expect january.reopen(made).body == made.body and made.json_at("withdrawn") == "[]"

    january.withdraw(["F8"])
    spoiled = january.reopen(made)
    expect files_in(spoiled) == files_in(made)
    expect spoiled.json_at("passed_over") == made.json_at("passed_over")
    expect january.part(spoiled, "withdrawn") == "[F8]" and not is_complete(spoiled)
  })
}

test "manifests that are made at once each follow their own request" with scenarios {
  with_five_flats(january => {
    replies = simulate(only: [], () => tasks.map_index(3, i => match i {
      0 => january.ask(prefer: "complete")
      1 => january.ask(exclude: ["F8"], prefer: "complete")
      else => january.ask()
    }))

    expect replies.map(made => january.flats(made)) == ["[F8,F12]", "[F12,F14]", "[F9,F11]"]
  })
}
