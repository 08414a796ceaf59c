// Tests that find every route by themselves. Each feature's scenes are beside its routes.
import server/access_test { Customer }
import server/request_search
import server/scenarios
import ./observatory { Shot, define, hire, log_in, pull, select, sign_up, with_server }

// Each astronomer is a customer. The archive is shared between them.
fn set_up_customer(name: Str) -> Customer {
  (owner, spare, root) = (sign_up(name), log_in(name), log_in("root"))
  _ = define(root, "bias", `{"needs":[]}`)
  _ = define(root, "dark", `{"needs":["bias"]}`)
  _ = define(root, "flat", `{"needs":["bias","dark"],"frames":2,"matching":{"same_filter":true}}`)
  cleaned = `{"at":"2027-02-01T12:00:00Z","description":"Cleaned","invalidates":["flat","dark"]}`
  _ = root.post("/instruments/ccd/changes", cleaned)
  time = "20:{name.size.zero_pad(2)}:00Z"  // Each customer has exposures of their own.
  bias = Shot { kind: "bias", start: "2027-02-02T{time}" }.add(root)
  flat = Shot { kind: "flat", start: "2027-02-02T{time}" }.add(root)
  _ = select(owner, [flat, bias])
  _ = pull(root, Shot { kind: "bias", start: "2027-02-03T{time}" }.add(root))
  _ = owner.get("/frames?instrument=ccd&kind=bias")
  Customer {
    people: [owner],
    staff: [root, hire("{name}-curator", "curator"), hire("{name}-operator", "operator")],
    staff_only: [
      "/members/*",
      "POST /frames/*",
      "PUT /instruments/:instrument/kinds/:name",
      "POST /instruments/:instrument/changes",
      "DELETE /instruments/:instrument/changes/:id",
    ],
    leavers: [(spare, spare.new_request("POST", "/logout", ""))],
  }
}

test "each route keeps astronomers apart, and out of the staff's work" with scenarios {
  set_time_limit(5m)
  access_test.run(with_server, set_up_customer, [
    :shared("/kinds"),
    :shared("GET /frames/*"),
    :shared("POST /manifests"),  // Anyone may select any frame.
    :shared("GET /instruments/:instrument/changes"),
  ])
}

// This sends thousands of generated requests, and fails if one breaks a rule in state.stet, causes
// a panic or gets a 500.
test "no sequence of requests breaks a rule" (seed: request_search.Seed) with scenarios {
  request_search.run(with_server, seed, set_up_customer)
}
