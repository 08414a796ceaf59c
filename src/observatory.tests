// Helpers for the scenes, which run the real server on a simulated network, disk and clock.
import json
import server/scenarios { Reply, TestClient, anonymous, as_user }
import ./main

pub fn with_server(scene: fn()) {
  scenarios.run(main.main, settings: ["ADMIN_NAME=root", "ADMIN_PASSWORD=root password"], scene)
}

pub fn sign_up(name: Str) -> TestClient {
  as_user(name).with_login(anonymous().post("/join", "name={name}&password={name}+password", :form))
}

pub fn log_in(name: Str) -> TestClient {
  as_user(name)
    .with_login(anonymous().post("/login", "name={name}&password={name}+password", :form))
}

// Signs someone up, and has the admin give them a role.
pub fn hire(name: Str, role: Str) -> TestClient {
  joined = anonymous().post("/join", "name={name}&password={name}+password", :form)
  body = json.object().put("role", role).finish()
  expect log_in("root").put("/members/{joined.text_at("id")}/role", body).status() == 204
  as_user(name).with_login(joined)
}

// One field of each item in a list of the reply.
pub fn column(reply: Reply, list: Str, field: Str) -> List<Text> {
  List.filled_by(Size(reply.int_at("{list}.size")), i => reply.text_at("{list}.{i}.{field}"))
}

// A field of this member's entry in the list of members.
pub fn listed_field(admin: TestClient, name: Str, field: Str) -> Text {
  listed = admin.get("/members")
  at = column(listed, "items", "name").find(name) else panic("they joined")
  listed.text_at("items.{at}.{field}")
}

pub fn path_of(admin: TestClient, name: Str) -> Text {
  "/members/{listed_field(admin, name, "id")}"
}

// Defines a kind for the instrument that the scenes call "ccd".
pub fn define(curator: TestClient, name: Str, body: Str) -> Reply {
  curator.put("/instruments/ccd/kinds/{name}", body)
}

// A frame to upload. Unless it has a `start`, it was taken at 20:00 on a day of February 2027.
pub data Shot {
  instrument: Text = "ccd",
  kind: Text,
  day: Int = 1,
  start: Text? = none,
  seconds: Text = "0",
  filter: Text = "R",
  temperature: Text = "-100",
  name: Text = "frame.fits",
}

pub fn Shot.pixels(self) -> Text { "pixels of {self}" }

pub fn Shot.path(self) -> Text {
  start = @start else "2027-02-{@day.zero_pad(2)}T20:00:00Z"
  "/frames?instrument={@instrument}&kind={@kind}&name={@name}&start={start.replace("+", "%2B")}"
    + "&exposure_seconds={@seconds}&filter={@filter}&temperature={@temperature}"
}

pub fn Shot.send(self, operator: TestClient) -> Reply {
  operator.call_with_bytes("POST", @path(), @pixels())
}

// Uploads the frame, and returns its id.
pub fn Shot.add(self, operator: TestClient) -> Text { @send(operator).text_at("id") }

pub fn pull(operator: TestClient, id: Str) -> Reply {
  operator.post("/frames/{id}/withdrawal", `{"reason":"Light leak"}`)
}

// Asks for a manifest.
pub fn select(astronomer: TestClient, exposures: [Text]) -> Reply {
  astronomer.post("/manifests", json.object().put("exposures", exposures).finish())
}

pub fn expect_bad_field(reply: Reply, field: Str) {
  expect reply.status() == 400
  expect reply.text_at("error") == "bad_request" and reply.text_at("field") == field
}

// Times at the ends of the years 0000 to 9999, and whether each is inside them in UTC.
pub const extreme_times: List<(Text, Bool)> = [
  ("9999-12-31T23:59:59-23:00", false),
  ("9999-12-31T23:59:60Z", false),
  ("0000-01-01T00:00:00+01:00", false),
  ("0000-01-01T00:59:59.9999999+01:00", false),
  ("9999-12-31T23:59:59.999999Z", true),
  ("0000-01-01T00:00:00Z", true),
]
