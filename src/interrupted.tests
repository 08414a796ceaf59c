// Scenes in which an instrument changes while a frame is being exposed.
import server/scenarios
import ./january { files_in, is_complete, with_flat_alone, with_one_of_each }
import ./observatory { Shot, select }

type Second = Int where 0 <= it <= 6

test "a shortage says whether a change interrupted its frame" with scenarios {
  with_one_of_each(january => {
    time = each("00:00:00", "00:02:00", "00:05:00", "00:05:01")
    january.log("2027-01-10T{time}Z")
    made = january.ask()
    if time == "00:05:01" {
      expect is_complete(made)
      return
    }

    expect january.lacking(made) == ["S flat 0/1"]
    is_during = time != "00:00:00"
    side = if is_during { "next_change" } else { "last_change" }
    expect made.text_at("lacking.0.{side}") == "2027-01-10T{time}.000Z"
    expect made.json_at("lacking.0.interrupted") == "{is_during}"
    expect january.reopen(made).body == made.body
  })
}

// No reference is likelier to suit than one that starts with its frame, and takes no time.
test "a shortage is called interrupted just when no upload cures it" (
  length: Second,
  changes: [(Second, Bool); 2],
) with scenarios {
  with_flat_alone(january => {
    began = "2027-01-20T00:00:02Z"
    flat = Shot { kind: "flat", start: began, seconds: "{length}" }.add(january.root)
    for (second, is_of_darks) in changes {
      january.log("2027-01-20T00:00:0{second}Z", if is_of_darks { "dark" } else { "bias" })
    }

    made = select(january.root, [flat])
    _ = Shot { kind: "dark", start: began }.add(january.root)
    is_cured = select(january.root, [flat]).int_at("files.0.references.dark.size") == 1
    expect january.reopen(made).json_at("lacking.0.interrupted") == "{not is_cured}"
  })
}

test "a held flat that a change interrupted is short, unless a complete set is preferred"
    with scenarios {
  with_one_of_each(january => {
    january.add("L", 9, Shot { kind: "flat", seconds: "60" }, time: "12:00:00")
    january.log("2027-01-09T12:00:30Z", "dark")
    short = january.ask(have: ["L"])
    expect files_in(short) == "S" and january.left_out(short) == [`L {dark:[]}`]
    expect january.lacking(short) == ["L dark 0/1"]
    expect short.json_at("lacking.0.interrupted") == "true"

    made = january.ask(have: ["L"], prefer: "complete")
    expect files_in(made) == "S F9 D8 B7" and is_complete(made)
    expect made.json_at("left_out") == "[]" and january.passed_over(made) == ["S flat L [dark]"]
  })
}
