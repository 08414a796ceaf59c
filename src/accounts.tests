import tasks
import server/scenarios {
  TestClient, anonymous, becomes_true, checkpoint, day, run_command, start, stored_rows, wait,
}
import ./main
import ./observatory as site {
  Shot, column, define, hire, listed_field, path_of, sign_up, with_server,
}

test "an admin gives a role, and can take it away" with scenarios {
  with_server(() => {
    (cy, root) = (hire("cy", "curator"), site.log_in("root"))
    expect define(cy, "bias", `{"needs":[]}`).status() == 201

    expect listed_field(root, "cy", "role") == "curator"
    listed = root.get("/members")
    second = root.get("/members?cursor={root.get("/members?limit=1").text_at("next")}")
    expect second.json_at("items") == "[{listed.json_at("items.1")}]"

    path = "{path_of(root, "cy")}/role"
    expect cy.put(path, `{"role":"admin"}`).status() == 403
    expect root.put(path, `{"role":"operator"}`).status() == 204
    expect define(cy, "bias", `{"needs":[]}`).status() == 403
  })
}

test "an old session needs the password to delete the account" with scenarios {
  with_server(() => {
    ann = sign_up("ann")
    wait(day)
    expect ann.delete("/me").status() == 403
    expect ann.call("DELETE", "/me", `{"password":"ann password"}`).status() == 204
  })
}

test "logging out ends that session, and no other" with scenarios {
  with_server(() => {
    (first, second) = (site.log_in("root"), site.log_in("root"))
    expect second.post("/logout", "").status() == 204
    expect second.get("/kinds").status() == 401 and first.get("/kinds").status() == 200
  })
}

test "the last admin may leave, and a new one takes over the archive" with scenarios {
  with_server(() => {
    (root, shot) = (site.log_in("root"), Shot { kind: "bias" })
    _ = define(root, "bias", `{"needs":[]}`)
    url = shot.send(root).text_at("url")
    expect root.delete("/me").status() == 204

    start(["ADMIN_NAME=second", "ADMIN_PASSWORD=second password"])
    second = site.log_in("second")
    expect column(second.get("/members"), "items", "name") == ["second"]
    expect second.get(url).body == shot.pixels()
  })
}

test "an admin removes a member, and the frames that they uploaded stay" with scenarios {
  with_server(() => {
    (cy, root) = (hire("cy", "curator"), site.log_in("root"))
    _ = define(cy, "bias", `{"needs":[]}`)
    frame = Shot { kind: "bias", day: 1 }.send(cy)
    path = "/members/{frame.text_at("uploaded_by")}"
    expect sign_up("ann").delete(path).status() == 403
    expect root.delete(path).status() == 204
    wait(1m)
    expect cy.get("/kinds").status() == 401 and root.get(frame.text_at("url")).status() == 200
  })
}

// Joins or logs in, with `code` in the Join-Code header.
fn enter(path: Str, name: Str, code: Str?) -> scenarios.Reply {
  var client = anonymous()
  if code is some(sent) { client = client.with_header("Join-Code", sent) }
  client.post(path, "name={name}&password={name}+password", :form)
}

fn expect_no_entry(name: Str, code: Str?) {
  refused = enter("/join", name, code)
  expect refused.status() == 403 and refused.text_at("error") == "join_code"
  expect not refused.contains("clear-skies")
}

test "with a join code, joining needs exactly that and logging in doesn't" with scenarios {
  with_server(() => {
    since = checkpoint()
    start(["JOIN_CODE=clear-skies"])
    for name in ["ann", "root", ""] { expect_no_entry(name, none) }
    for wrong in ["", "Clear-Skies", "clear", "clear-skies2"] { expect_no_entry("ann", wrong) }
    expect enter("/login", "ann", none).status() == 401

    joined = enter("/join", "ann", "clear-skies")
    expect joined.status() == 200 and not joined.contains("clear-skies")
    expect enter("/join", "root", "clear-skies").status() == 409

    start(["JOIN_CODE=new-moon"])
    expect enter("/login", "ann", none).status() == 200
    expect_no_entry("bo", "clear-skies")
    expect enter("/join", "bo", "new-moon").status() == 200
    expect since.places_reached("clear-skies").is_empty()
    expect not since.output().contains("clear-skies")
  })
}

test "a join code that nobody could send stops the server from starting" with scenarios {
  scenarios.run(main.main, autostart: false, () => {
    code = each("", "clear-skies ")
    ended = run_command("JOIN_CODE='{code}'")
    expect ended.exit_code == 2 and ended.stderr.contains("JOIN_CODE")
    expect ended.stderr.contains("it's empty") == code.is_empty()
    expect not ended.stderr.contains("clear-skies")
  })
}

fn demote(by: TestClient, path: Str) -> scenarios.Reply {
  by.put("{path}/role", `{"role":"astronomer"}`)
}

test "an admin demotes or removes any other, and not themselves" with scenarios {
  with_server(() => {
    (bob, eve, cy) = (hire("bob", "admin"), hire("eve", "admin"), hire("cy", "curator"))
    root = site.log_in("root")
    _ = define(root, "bias", `{"needs":[]}`)
    frame = Shot { kind: "bias", day: 1 }.send(root)
    _ = site.select(root, [frame.text_at("id")])

    expect demote(root, path_of(root, "bob")).status() == 204
    expect site.pull(bob, frame.text_at("id")).status() == 403
    expect bob.get("/members").status() == 403

    eves = path_of(root, "eve")
    expect demote(cy, eves).status() == 403 and cy.delete(eves).status() == 403
    for refused in [demote(eve, eves), eve.delete(eves)] {
      expect refused.status() == 403 and refused.text_at("error") == "outranked"
    }

    roots = path_of(eve, "root")
    expect eve.delete(roots).status() == 204 and root.get("/kinds").status() == 401
    expect eve.delete(roots).status() == 404 and demote(eve, roots).status() == 404
    expect eve.get(frame.text_at("url")).status() == 200
    expect becomes_true(1m, () => stored_rows("manifests").is_empty())

    // ADMIN_NAME is still root.
    start([])
    expect enter("/login", "root", none).status() == 401
  })
}

test "of two admins who oust each other at once, one succeeds and is still an admin"
    with scenarios {
  with_server(() => {
    admins = [hire("bob", "admin"), site.log_in("root")]
    rivals = [path_of(admins[0], "root"), path_of(admins[0], "bob")]
    removes = [each(false, true), each(false, true)]
    replies = simulate(only: [], () => tasks.map_index(2, i => {
      if removes[i] { admins[i].delete(rivals[i]) } else { demote(admins[i], rivals[i]) }
    }))

    expect replies.count(reply => reply.status() == 204) == 1
    for i, reply in replies {
      refusal = if removes[1 - i] { 401 } else { 403 }
      expect admins[i].get("/members").status() == if reply.status() == 204 { 200 } else { refusal }
    }
  })
}

type Person = root | bob | eve | cy

// With no `role`, it's a removal.
data Order { by: Person, of: Person, role: Role? }

test "an admin has power over everyone else, and nobody else has any" (orders: [Order; 8])
    with scenarios {
  with_server(() => {
    clients = [
      site.log_in("root"),
      hire("bob", "admin"),
      hire("eve", "admin"),
      hire("cy", "curator"),
    ]
    paths = Person.all.map(person => path_of(clients[0], person.name))
    var roles: [Role?; 4] = [:admin, :admin, :admin, :curator]
    for Order { by, of, role } in orders {
      (client, path) = (clients[Int(by)], paths[Int(of)])
      reply = if role is some(given) {
        client.put("{path}/role", json.object().put("role", given.name).finish())
      } else {
        client.delete(path)
      }

      expect reply.status() == match (roles[Int(by)], roles[Int(of)]) {
        (none, _) => 401
        (some(:admin), none) => 404
        (some(:admin), _) if by != of => 204
        else => 403
      }

      if reply.status() == 204 { roles[Int(of)] = role }
      are_admins = clients.map(each => each.get("/members").status() == 200)
      expect are_admins == roles.map(each => each is some(:admin)) and are_admins.has(true)
    }
  })
}
