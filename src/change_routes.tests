import server/scenarios
import ./observatory { define, expect_bad_field, extreme_times, hire, sign_up, with_server }

const path = "/instruments/ccd/changes"

test "an operator logs changes, which are listed in the order that they happened" with scenarios {
  with_server(() => {
    (ann, olu, cy) = (sign_up("ann"), hire("olu", "operator"), hire("cy", "curator"))
    _ = define(cy, "flat", `{"needs":[]}`)
    cleaned = `{"at":"2027-02-02T12:00:00+02:00","description":"Cleaned","invalidates":["flat"]}`
    expect olu.post(path, cleaned).status() == 201
    expect olu.post(path, `{"at":"2027-02-01T12:00:00Z","description":"Rewired"}`).status() == 201
    expect ann.post(path, cleaned).status() == 403

    listed = ann.get(path)
    expect listed.int_at("items.size") == 2 and listed.text_at("items.0.description") == "Rewired"
    expect listed.text_at("items.1.at") == "2027-02-02T10:00:00.000Z"
  })
}

test "a change to a misspelled instrument or kind is refused" with scenarios {
  with_server(() => {
    cy = hire("cy", "curator")
    _ = define(cy, "flat", `{"needs":[]}`)
    rewired = `{"at":"2027-02-01T12:00:00Z","description":"Rewired"}`
    expect cy.post("/instruments/cc/changes", rewired).status() == 404
    cleaned = `{"at":"2027-02-01T12:00:00Z","description":"Cleaned","invalidates":["flats"]}`
    expect cy.post(path, cleaned).text_at("error") == "unknown_kind"
    expect cy.get(path).int_at("items.size") == 0
  })
}

test "a change is in the years 0000 to 9999" with scenarios {
  with_server(() => {
    cy = hire("cy", "curator")
    _ = define(cy, "flat", `{"needs":[]}`)
    for (time, is_inside) in extreme_times {
      reply = cy.post(path, `{"at":"TIME","description":"Rewired"}`.replace("TIME", time))
      if is_inside { expect reply.status() == 201 } else { expect_bad_field(reply, "at") }
    }

    expect cy.get(path).int_at("items.size") == 2
  })
}

test "only a curator retracts a change" with scenarios {
  with_server(() => {
    (olu, cy) = (hire("olu", "operator"), hire("cy", "curator"))
    _ = define(cy, "flat", `{"needs":[]}`)
    id = olu.post(path, `{"at":"2027-02-01T12:00:00Z","description":"Rewired"}`).text_at("id")
    expect olu.delete("{path}/{id}").status() == 403
    expect cy.delete("{path}/{id}").status() == 204
    expect cy.delete("{path}/{id}").status() == 404
    expect cy.get(path).int_at("items.size") == 0
  })
}
