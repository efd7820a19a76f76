// These tests run the real server on a simulated network, disk and clock.
import json
import server/scenarios { TestClient, anonymous, as_user, kill, start }

fn with_server(scene: fn()) {
  scenarios.run(main, settings: ["STEWARD_NAME=head", "STEWARD_PASSWORD=head password"], scene)
}

fn credentials(name: Str) -> Text {
  json.object().put("name", name).put("password", "{name} password").finish()
}

fn log_in(name: Str) -> TestClient {
  as_user(name).with_login(anonymous().post("/login", credentials(name)))
}

// A contractor who is signed in.
data Firm { id: Text, client: TestClient }

fn add_firm(steward: TestClient, name: Str) -> Firm {
  id = steward.post("/contractors", credentials(name)).text_at("id")
  Firm { id, client: log_in(name) }
}

test "only a steward adds a contractor, whose account survives a crash" with scenarios {
  with_server(() => {
    acme = add_firm(log_in("head"), "acme")
    expect acme.client.post("/contractors", credentials("bora")).status() == 403
    expect anonymous().post("/contractors", credentials("bora")).status() == 401

    kill()
    start([])
    expect log_in("head").post("/contractors", credentials("acme")).status() == 409
    expect log_in("acme").post("/logout", "").status() == 204
  })
}

test "a steward disables a contractor, and only the head steward disables a steward"
    with scenarios {
  with_server(() => {
    head = log_in("head")
    deniz_id = head.post("/stewards", credentials("deniz")).text_at("id")
    _ = head.post("/stewards", credentials("emre"))
    (deniz, emre) = (log_in("deniz"), log_in("emre"))
    acme = add_firm(deniz, "acme")
    expect deniz.get("/accounts").int_at("accounts.size") == 4

    expect deniz.put("/accounts/{acme.id}/disabled", `{"disabled":true}`).status() == 204
    expect acme.client.post("/logout", "").status() == 401
    expect anonymous().post("/login", credentials("acme")).status() == 403
    expect deniz.put("/accounts/{acme.id}/disabled", `{"disabled":false}`).status() == 204
    expect anonymous().post("/login", credentials("acme")).status() == 200

    expect emre.put("/accounts/{deniz_id}/disabled", `{"disabled":true}`).status() == 403
    expect head.put("/accounts/{deniz_id}/disabled", `{"disabled":true}`).status() == 204
    expect deniz.get("/accounts").status() == 401
  })
}

test "a contractor replaces the password that the steward chose" with scenarios {
  with_server(() => {
    acme = add_firm(log_in("head"), "acme").client
    change = `{"old_password":"acme password","new_password":"only we know it"}`
    expect acme.post("/password", change).status() == 200
    expect anonymous().post("/login", credentials("acme")).status() == 401
    expect anonymous().post("/login", `{"name":"acme","password":"only we know it"}`).status()
      == 200
  })
}

// The outline of a rectangle, as JSON.
fn rectangle(min_x: Int, min_y: Int, max_x: Int, max_y: Int) -> Text {
  json.encode([(min_x, min_y), (max_x, min_y), (max_x, max_y), (min_x, max_y)])
}

fn district(name: Str, boundary: Str) -> Text { "\{\"name\":\"{name}\",\"boundary\":{boundary}}" }

test "a steward draws districts, which everyone with an account can see" with scenarios {
  with_server(() => {
    head = log_in("head")
    acme = add_firm(head, "acme").client
    sisli = district("Şişli", rectangle(0, 0, 9, 9))
    expect acme.put("/districts/sisli", sisli).status() == 403
    expect head.put("/districts/sisli", sisli).status() == 204
    expect acme.get("/districts").json_at("districts")
      == `[{"id":"sisli","name":"Şişli","boundary":[[0,0],[9,0],[9,9],[0,9]]}]`
    expect anonymous().get("/districts").status() == 401
  })
}

test "a corner that's off the grid is refused, and never rounded" with scenarios {
  with_server(() => {
    head = log_in("head")
    for corner in ["[0,9.5]", "[0,1000000001]", "[0]", "[0,9,9]", "[5,0]"] {
      reply = head.put("/districts/sisli", district("Şişli", "[[0,0],[9,0],{corner}]"))
      expect reply.status() == 400
    }
  })
}
