import server/scenarios { day, wait }
import ./observatory as site { Shot, define, hire, sign_up, with_server }

test "an admin gives a role, and can take it away" with scenarios {
  with_server(() => {
    (cy, root) = (hire("cy", "curator"), site.log_in("root"))
    expect define(cy, "bias", `{"needs":[]}`).status() == 201

    listed = root.get("/members")
    at = if listed.text_at("items.0.name") == "cy" { 0 } else { 1 }
    expect listed.text_at("items.{at}.role") == "curator"
    second = root.get("/members?cursor={root.get("/members?limit=1").text_at("next")}")
    expect second.json_at("items") == "[{listed.json_at("items.1")}]"

    path = "/members/{listed.text_at("items.{at}.id")}/role"
    expect cy.put(path, `{"role":"admin"}`).status() == 403
    expect root.put(path, `{"role":"operator"}`).status() == 204
    expect define(cy, "bias", `{"needs":[]}`).status() == 403
  })
}

test "an old session needs the password to delete the account" with scenarios {
  with_server(() => {
    ann = sign_up("ann")
    wait(day)
    expect ann.delete("/me").status() == 403
    expect ann.call("DELETE", "/me", `{"password":"ann password"}`).status() == 204
  })
}

test "an admin removes a member, and the frames that they uploaded stay" with scenarios {
  with_server(() => {
    (cy, root) = (hire("cy", "curator"), site.log_in("root"))
    _ = define(cy, "bias", `{"needs":[]}`)
    frame = Shot { kind: "bias", day: 1 }.send(cy)
    path = "/members/{frame.text_at("uploaded_by")}"
    expect sign_up("ann").delete(path).status() == 403
    expect root.delete(path).status() == 204
    wait(1m)
    expect cy.get("/kinds").status() == 401 and root.get(frame.text_at("url")).status() == 200
  })
}
