// These tests run the real server on a simulated network, disk and clock.
import json
import server/scenarios { TestClient, anonymous, as_user, kill, start }

fn with_server(scene: fn()) {
  scenarios.run(main, settings: ["STEWARD_NAME=head", "STEWARD_PASSWORD=head password"], scene)
}

fn credentials(name: Str) -> Text {
  json.object().put("name", name).put("password", "{name} password").finish()
}

fn log_in(name: Str) -> TestClient {
  as_user(name).with_login(anonymous().post("/login", credentials(name)))
}

// A contractor who is signed in.
data Firm { id: Text, client: TestClient }

fn add_firm(steward: TestClient, name: Str) -> Firm {
  id = steward.post("/contractors", credentials(name)).text_at("id")
  Firm { id, client: log_in(name) }
}

test "only a steward adds a contractor, whose account survives a crash" with scenarios {
  with_server(() => {
    acme = add_firm(log_in("head"), "acme")
    expect acme.client.post("/contractors", credentials("bora")).status() == 403
    expect anonymous().post("/contractors", credentials("bora")).status() == 401

    kill()
    start([])
    expect log_in("head").post("/contractors", credentials("acme")).status() == 409
    expect log_in("acme").post("/logout", "").status() == 204
  })
}
