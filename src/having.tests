// Scenes in which an astronomer says which frames they already have.
import tasks
import server/scenarios { power_loss, start }
import ./january {
  files_in, is_complete, times, with_flat_alone, with_one_of_each, with_two_nights,
}
import ./observatory { Shot, expect_bad_field, pull }

// The whole set for S, in `with_two_nights`.
const all_for_s = "S F9 F11 D2 D19 B1 B20"

// The ways in which a reference stops being any use.
type Loss = withdrawn | excluded | invalidated

test "an astronomer who has nothing gets every file" with scenarios {
  with_two_nights(january => {
    for made in [january.ask(), january.ask(exclude: [], have: [])] {
      expect files_in(made) == all_for_s and made.int_at("total_bytes") == 700
      expect made.json_at("have") == "[]"
    }
  })
}

test "frames that a manifest has no use for come back once each, and change no file"
    with scenarios {
  with_two_nights(january => {
    made = january.ask(have: ["T", "F14", "T"])
    expect files_in(made) == all_for_s and january.part(made, "have") == "[T,F14]"
    expect files_in(january.ask(have: ["F14", "T"])) == all_for_s

    january.withdraw(["T"])
    withdrawn = january.ask(have: ["T"])
    expect files_in(withdrawn) == all_for_s and is_complete(withdrawn)
    expect january.reopen(made).body == made.body
  })
}

test "what an astronomer has is checked after what they exclude" with scenarios {
  with_two_nights(january => {
    expect_bad_field(january.ask(have: times(501, "F9")), "have")
    expect_bad_field(january.ask(exclude: times(300, "F14"), have: times(201, "F9")), "have")
    expect_bad_field(january.ask(exclude: times(501, "F14"), have: ["F9"]), "exclude")
    expect_bad_field(january.ask(exclude: ["S"], have: times(500, "x")), "have")
    expect_bad_field(january.ask(exclude: ["S"], have: ["x"]), "exclude")
    expect january.conflict(january.ask(have: ["F9", "x", "y"])) == "unknown_frame x"
    expect january.conflict(january.ask(exclude: ["z"], have: ["F9", "x", "y"]))
      == "unknown_frame z"
    expect january.conflict(january.send(`{"have":["x"],"exposures":["y"]}`)) == "unknown_frame y"
    expect january.root.get("/manifests").int_at("items.size") == 0

    expect january.ask(exclude: times(300, "F14"), have: times(200, "F9")).status() == 201
    expect january.ask(have: times(500, "F9")).status() == 201
  })
}

test "a reference that an astronomer has is named, and delivery goes on below it" with scenarios {
  with_two_nights(january => {
    made = january.ask(have: ["F9", "F9"])
    expect files_in(made) == "S F11 D2 D19 B1 B20" and january.flats(made) == "[F9,F11]"
    expect made.int_at("total_bytes") == 600 and january.part(made, "have") == "[F9]"
    expect is_complete(made) and january.root.get("/manifests").int_at("items.0.file_count") == 6

    deep = january.ask(have: ["D2"])
    expect files_in(deep) == "S F9 F11 D19 B1 B20"
    expect january.part(deep, "files.1.references.dark") == "[D2]"

    both = january.ask(have: ["F11", "F9"])
    expect files_in(both) == "S D2 D19 B1 B20" and january.part(both, "have") == "[F11,F9]"
  })
}

test "a reference below one that's held comes once, whichever other frames need it" with scenarios {
  with_two_nights(january => {
    made = january.ask(["S", "T"], have: ["F9"])
    expect files_in(made) == "S T F11 F14 D2 D19 B1 B20"
    both = january.ask(["S", "T"], have: ["F9", "F14"])
    expect files_in(both) == "S T F11 D2 D19 B1 B20"
  })
}

test "selecting or excluding a frame outranks having it" with scenarios {
  with_two_nights(january => {
    expect files_in(january.ask(["S", "F9"], have: ["S", "F9"])) == all_for_s
    for made in [
      january.ask(exclude: ["F9"], have: ["F14"]),
      january.ask(exclude: ["F9"], have: ["F9", "F14"]),
    ] {
      expect january.flats(made) == "[F11,F14]" and files_in(made) == "S F11 D19 D2 B20 B1"
    }
  })
}

test "only the files that are delivered tell what they passed over" with scenarios {
  with_two_nights(january => {
    january.add("F10", 10, Shot { kind: "flat", seconds: "9" })
    short = january.ask(have: ["F9"])
    expect files_in(short) == "S F10 D2 B1" and january.lacking(short) == ["F10 dark 0/1"]
    expect not is_complete(short)

    january.add("D8", 8, Shot { kind: "dark", seconds: "5", temperature: "-90" })
    expect january.passed_over(january.ask(prefer: "complete"))
      == ["S flat F10 [dark]", "F9 dark D8 [bias]"]

    made = january.ask(have: ["F9"], prefer: "complete")
    expect files_in(made) == "S F11 D2 D19 B1 B20"
    expect january.passed_over(made) == ["S flat F10 [dark]"]
  })
}

test "having a frame doesn't hide a shortage at any level below it" with scenarios {
  with_two_nights(january => {
    january.withdraw(["B1", "B20"])
    made = january.ask(have: ["F9"])
    expect files_in(made) == "S F11 D2 D19" and not is_complete(made)
    expect january.lacking(made) == ["D2 bias 0/1", "D19 bias 0/1"]

    january.add("B2", 2, Shot { kind: "bias" })
    january.add("F10", 10, Shot { kind: "flat", seconds: "9" })
    alone = january.ask(have: ["F9", "F10"])
    expect files_in(alone) == "S D2 B2" and not is_complete(alone)
    expect january.lacking(alone) == ["F10 dark 0/1"]
  })
}

test "a kept manifest goes on leaving out the same frames" with scenarios {
  with_two_nights(january => {
    made = january.ask(have: ["F9", "F9"])
    january.add("F10", 10, Shot { kind: "flat", seconds: "5" })
    power_loss()
    start([])
    expect january.reopen(made).body == made.body
    expect files_in(january.ask()) == "S F10 F9 D2 B1"
  })
}

test "a frame that's left out still spoils a kept manifest" with scenarios {
  with_two_nights(january => {
    made = january.ask(have: ["F9", "D2", "B1"])
    name = each("F9", "D2", "B1")
    january.withdraw([name])
    spoiled = january.reopen(made)
    expect files_in(spoiled) == "S F11 D19 B20" and not is_complete(spoiled)
    expect january.part(spoiled, "withdrawn") == "[{name}]"
    expect january.part(january.ask(have: [name]), "withdrawn") == "[]"
  })
}

test "a change that's logged late across a match that's left out spoils a kept manifest"
    with scenarios {
  with_two_nights(january => {
    made = january.ask(have: ["F9"])
    january.log("2027-01-05T00:00:00Z", "dark")
    expect january.part(january.reopen(made), "invalidated") == "[\{frame:F9,reference:D2}]"
    expect not is_complete(january.reopen(made))

    january.log("2027-01-09T12:00:00Z", "flat")
    expect january.part(january.reopen(made), "invalidated")
      == `[{frame:S,reference:F9},{frame:F9,reference:D2}]`
    expect january.flats(january.ask(have: ["F9"])) == "[F11,F14]"
  })
}

test "a manifest that races the withdrawal of a held frame never starts out spoiled"
    with scenarios {
  with_two_nights(january => {
    replies = simulate(only: [], () => tasks.map_index(3, i => match i {
      0 => january.ask(have: ["F9"])
      1 => pull(january.root, january.id("F9"))
      else => january.ask(have: ["F11"])
    }))

    expect files_in(replies[0]) is "S F11 D2 D19 B1 B20" | "S F11 F14 D19 D2 B20 B1"
    expect files_in(replies[2]) is "S F9 D2 D19 B1 B20" | "S F14 D19 D2 B20 B1"
    for made in [replies[0], replies[2]] {
      kept = january.reopen(made)
      expect is_complete(made) and is_complete(kept) == (january.flats(made) == "[F11,F14]")
    }
  })
}

test "only the frames that an astronomer has are left out, and each names its references"
    with scenarios {
  with_one_of_each(january => {
    for made in [january.ask(), january.ask(have: ["S", "D12"])] {
      expect files_in(made) == "S F9 D8 B7" and is_complete(made)
      expect made.json_at("left_out") == "[]"
    }

    flat = january.ask(have: ["F9"])
    expect files_in(flat) == "S D8 B7" and flat.int_at("total_bytes") == 300 and is_complete(flat)
    expect january.part(flat, "left_out") == `[{frame:F9,references:{dark:[D8]}}]`
    expect january.root.get("/manifests").int_at("items.0.file_count") == 3

    dark = january.ask(have: ["D8"])
    expect files_in(dark) == "S F9 B7" and is_complete(dark)

    all = january.ask(have: ["F9", "D8", "B7"])
    expect files_in(all) == "S" and is_complete(all)
    expect january.left_out(all) == [`B7 {}`, `D8 {bias:[B7]}`, `F9 {dark:[D8]}`]
  })
}

test "a flat that an astronomer has comes with a new dark, once its old one won't do"
    with scenarios {
  with_one_of_each(january => {
    var exclude = List<Text>()
    match each(Loss.all) {
      :withdrawn => january.withdraw(["D8"])
      :excluded => exclude.push("D8")
      :invalidated => january.log("2027-01-08T12:00:00Z", "dark")
    }

    made = january.ask(exclude: exclude, have: ["F9", "D8", "B7"])
    expect files_in(made) == "S D12" and is_complete(made)
    expect january.left_out(made) == [`B7 {}`, `F9 {dark:[D12]}`]
  })
}

test "a dark that arrives late is sent for a flat that an astronomer has" with scenarios {
  with_flat_alone(january => {
    short = january.ask(have: ["F9"])
    expect files_in(short) == "S" and not is_complete(short)
    expect january.left_out(short) == [`F9 {dark:[]}`]

    january.add("D8", 8, Shot { kind: "dark" })
    january.add("B7", 7, Shot { kind: "bias" })
    power_loss()
    start([])
    expect january.reopen(short).body == short.body

    made = january.ask(have: ["F9"])
    expect files_in(made) == "S D8 B7" and is_complete(made)
  })
}
