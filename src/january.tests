// An archive of January 2027 whose frames go by short names, for scenes about which are chosen.
import json
import server/scenarios { Reply, TestClient }
import ./observatory { Shot, column, define, log_in, pull, with_server }

// `ids` has the frames' ids by name. A name that it lacks stands for itself.
pub data January { root: TestClient, ids: Map<Text, Text> = Map() }

// Each file has 100 bytes.
pub fn January.add(edit self, name: Str, day: Int, shot: Shot, time: Str = "00:00:00") {
  path = Shot { ..shot, start: "2027-01-{day.zero_pad(2)}T{time}Z", name }.path()
  @ids[name] = @root.call_with_bytes("POST", path, name.pad_end(100)).text_at("id")
}

pub fn January.id(self, name: Str) -> Text { @ids.get(name) else name }

pub fn January.withdraw(self, names: [Str]) {
  for name in names { expect pull(@root, @id(name)).status() == 200 }
}

// Logs a change that invalidates one kind, or else all of them.
pub fn January.log(self, at: Str, kind: Text? = none) {
  var change = json.object().put("at", at).put("description", "Rewired")
  if kind is some(only) { change = change.put("invalidates", [only]) }
  expect @root.post("/instruments/ccd/changes", change.finish()).status() == 201
}

// Asks for a manifest, by default for S. The body has the other fields only if they're given.
pub fn January.ask(
  self,
  exposures: List<Text> = ["S"],
  exclude: List<Text>? = none,
  have: List<Text>? = none,
  prefer: Text? = none,
) -> Reply {
  var body = json.object().put("exposures", exposures)

  // These are in the opposite order to their refusals, which mustn't go by the body's order.
  if have is some(names) { body = body.put("have", names) }
  if exclude is some(names) { body = body.put("exclude", names) }
  if prefer is some(word) { body = body.put("prefer", word) }
  @send(body.finish())
}

// Sends a body that `ask` can't write. Each frame in it goes by its name.
pub fn January.send(self, body: Str) -> Reply {
  var sent = Text(body)
  for name, id in @ids { sent = sent.replace(json.quote(name), json.quote(id)) }
  @root.post("/manifests", sent)
}

// The manifest that this reply made, as it reads now.
pub fn January.reopen(self, made: Reply) -> Reply { @root.get("/manifests/{made.text_at("id")}") }

// A 409's code and frame, as in "withdrawn F9".
pub fn January.conflict(self, refused: Reply) -> Text {
  expect refused.status() == 409
  "{refused.text_at("error")} {@part(refused, "frame")}"
}

pub fn times(count: Size, name: Text) -> List<Text> { List.filled(count, name) }

// A part of the reply, with names in place of ids, and no quotes.
pub fn January.part(self, reply: Reply, path: Str) -> Text {
  var text = Text(reply.json_at(path))
  for name, id in @ids { text = text.replace(id, name) }
  text.replace(`"`, "")
}

pub fn is_complete(reply: Reply) -> Bool { reply.json_at("complete") == "true" }

pub fn files_in(reply: Reply) -> Text { column(reply, "files", "name").join(" ") }

pub fn January.flats(self, reply: Reply) -> Text { @part(reply, "files.0.references.flat") }

// Each shortage, as in "F9 dark 0/1", where 0 were found and 1 is required.
pub fn January.lacking(self, reply: Reply) -> List<Text> {
  List.filled_by(Size(reply.int_at("lacking.size")), i => {
    (frame, kind) = (@part(reply, "lacking.{i}.frame"), reply.text_at("lacking.{i}.kind"))
    "{frame} {kind} {reply.int_at("lacking.{i}.found")}/{reply.int_at("lacking.{i}.required")}"
  })
}

// Each entry, as in "S flat F9 [dark]", where F9 was passed over and lacks a dark.
pub fn January.passed_over(self, reply: Reply) -> List<Text> {
  List.filled_by(Size(reply.int_at("passed_over.size")), i => {
    ["frame", "kind", "reference", "lacks"]
      .map(field => @part(reply, "passed_over.{i}.{field}"))
      .join(" ")
  })
}

// Each entry, as in "F9 {dark:[D8]}". They may come in any order, so this sorts them.
pub fn January.left_out(self, reply: Reply) -> List<Text> {
  List
    .filled_by(Size(reply.int_at("left_out.size")), i => {
      "{@part(reply, "left_out.{i}.frame")} {@part(reply, "left_out.{i}.references")}"
    })
    .sorted()
}

// An empty archive, in which a science frame needs flats. The other three kinds are as given.
fn with_kinds(bias: Str, dark: Str, flat: Str, scene: fn(edit January)) {
  with_server(() => {
    var january = January { root: log_in("root") }
    _ = define(january.root, "bias", bias)
    _ = define(january.root, "dark", dark)
    _ = define(january.root, "flat", flat)
    _ = define(january.root, "science", `{"needs":["flat"]}`)
    scene(edit january)
  })
}

// A flat needs a dark of its own length, and a dark needs a bias of its own temperature.
fn with_strict_kinds(flat: Str, scene: fn(edit January)) {
  bias = `{"needs":[],"matching":{"degrees_apart":1}}`
  dark = `{"needs":["bias"],"matching":{"exposure_seconds_apart":0}}`
  with_kinds(bias, dark, flat, scene)
}

// A flat is named for its day. S needs two, and the two that are nearest to it have no dark.
pub fn with_five_flats(scene: fn(edit January)) {
  flat = `{"needs":["dark"],"frames":2,"matching":{"same_filter":true,"days_apart":7}}`
  with_strict_kinds(flat, january => {
    january.add("B", 1, Shot { kind: "bias" })
    january.add("D", 2, Shot { kind: "dark", seconds: "5" })
    january.add("S", 10, Shot { kind: "science", seconds: "300" })
    for day in [8, 12, 14] {
      january.add("F{day}", day, Shot { kind: "flat", seconds: "5" })
    }

    for day in [9, 11] {
      january.add("F{day}", day, Shot { kind: "flat", seconds: "7" })
    }

    scene(edit january)
  })
}

// S takes F9 and F11, and T takes F14 and F11. F9 and F14 lead to D2 and B1, and F11 to D19 and
// B20.
pub fn with_two_nights(scene: fn(edit January)) {
  with_strict_kinds(`{"needs":["dark"],"frames":2}`, january => {
    for day in [1, 20] { january.add("B{day}", day, Shot { kind: "bias" }) }
    january.add("D2", 2, Shot { kind: "dark", seconds: "5" })
    january.add("D19", 19, Shot { kind: "dark", seconds: "7" })
    for day in [9, 14] {
      january.add("F{day}", day, Shot { kind: "flat", seconds: "5" })
    }

    january.add("F11", 11, Shot { kind: "flat", seconds: "7" })
    january.add("S", 10, Shot { kind: "science", seconds: "300" })
    january.add("T", 13, Shot { kind: "science", seconds: "300" })
    scene(edit january)
  })
}

// S needs a flat, and has F9. That needs a dark, and a dark needs a bias, but there are none yet.
pub fn with_flat_alone(scene: fn(edit January)) {
  with_kinds(`{"needs":[]}`, `{"needs":["bias"]}`, `{"needs":["dark"]}`, january => {
    january.add("F9", 9, Shot { kind: "flat" })
    january.add("S", 10, Shot { kind: "science", seconds: "300" })
    scene(edit january)
  })
}

// S takes F9, which takes D8, which takes B7. D12 is spare.
pub fn with_one_of_each(scene: fn(edit January)) {
  with_flat_alone(january => {
    january.add("B7", 7, Shot { kind: "bias" })
    for day in [8, 12] { january.add("D{day}", day, Shot { kind: "dark" }) }
    scene(edit january)
  })
}
