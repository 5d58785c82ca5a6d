// These tests run the real server on a simulated network, disk and clock.
import json
import server/access_test { Customer }
import server/request_search
import server/scenarios { TestClient, anonymous, as_user }

fn with_server(scenario: fn()) { scenarios.run(main, scenario) }

fn sign_up(name: Str) -> TestClient {
  as_user(name).with_login(anonymous().post("/join", "name={name}&password={name}+password", :form))
}

fn log_in(name: Str) -> TestClient {
  as_user(name)
    .with_login(anonymous().post("/login", "name={name}&password={name}+password", :form))
}

// Returns the new laboratory's path.
fn found_lab(manager: TestClient, name: Str) -> Text {
  reply = manager.post("/labs", json.object().put("name", name).finish())
  expect reply.status() == 201
  "/labs/{reply.text_at("id")}"
}

fn hire(manager: TestClient, lab: Str, name: Str) -> TestClient {
  technician = sign_up(name)
  expect manager.put("{lab}/staff/{name}", `{"role":"technician"}`).status() == 204
  technician
}

test "a manager appoints and dismisses staff, and a technician can't" with scenarios {
  with_server(() => {
    ann = sign_up("ann")
    lab = found_lab(ann, "Water")
    tom = hire(ann, lab, "tom")
    expect tom.get("/labs").text_at("labs.0.role") == "technician"
    expect tom.get("{lab}/staff").int_at("staff.size") == 2
    expect tom.delete("{lab}/staff/ann").status() == 403
    expect tom.put("{lab}/staff/tom", `{"role":"manager"}`).status() == 403
    expect ann.delete("{lab}/staff/ann").text_at("error") == "own_role"

    expect ann.delete("{lab}/staff/tom").status() == 204
    expect tom.get("{lab}/staff").status() == 404
    expect tom.get("/labs").int_at("labs.size") == 0
  })
}

fn set_up_customer(name: Str) -> Customer {
  (manager, spare) = (sign_up(name), log_in(name))
  lab = found_lab(manager, "{name}'s laboratory")
  (technician, leaver) = (hire(manager, lab, "{name}-tech"), hire(manager, lab, "{name}-leaver"))
  Customer {
    people: [manager, technician],
    leavers: [
      (spare, spare.new_request("POST", "/logout", "")),
      (leaver, manager.new_request("DELETE", "{lab}/staff/{name}-leaver", "")),
    ],
  }
}

test "each route keeps customers apart" with scenarios {
  set_time_limit(5m)

  // An account belongs to no one laboratory, so a manager may appoint anyone by name.
  access_test.run(with_server, set_up_customer, [
    :shared_input("PUT /labs/:lab/staff/:name", "name"),
  ])
}

test "no sequence of requests breaks a rule" (seed: request_search.Seed) with scenarios {
  request_search.run(with_server, seed, set_up_customer)
}
