// A scene runs the real server on a simulated network, disk and clock. The two here try every
// route. The others are in src/scenes, by subject.
import server/access_test { Customer }
import server/request_search
import server/scenarios
import ./scenes/helpers/bodies {
  all_of_e, april, corridor, grant, record, rectangle, restore, revoke, set_expiry, trim, withdraw,
}
import ./scenes/helpers/requests {
  add_boreholes, add_firm, correct, download, download_all, log_in, look_for, make, search_for,
  set_disabled, visible_to,
}
import ./scenes/helpers/setups { draw_city }

pub fn with_server(scene: fn()) {
  scenarios.run(main, settings: ["STEWARD_NAME=head", "STEWARD_PASSWORD=head password"], scene)
}

// Makes a contractor with ground of their own, for the next two tests. Those find every route by
// themselves, and this sends one working request to each that they couldn't guess.
fn set_up_customer(name: Str) -> Customer {
  head = draw_city()
  (firm, other) = (add_firm(head, name), add_firm(head, "{name}2"))
  y = if name == access_test.names[0] { 10 } else { 50 }
  _ = add_boreholes(head, [record("{name}-borehole", "west", 10, y)])
  _ = correct(head, record("{name}-borehole", "west", 11, y))
  _ = make(head, grant("{name}-grant", firm, rectangle(0, y, 20, y + 10)))
  _ = make(head, withdraw("{name}-patch", firm, rectangle(0, y, 5, y + 5)))
  _ = make(head, trim("{name}-grant", rectangle(0, y, 15, y + 10)))
  _ = make(head, set_expiry("{name}-grant", april))
  _ = make(head, restore("{name}-patch"))
  _ = make(head, grant("{name}-spare", firm, rectangle(0, y, 5, y + 5)))
  _ = make(head, revoke("{name}-spare"))
  for is_disabled in [true, false] { _ = set_disabled(head, other.id, is_disabled) }

  filters = `"min_depth_cm":100,"soils":["clay"],"drilled_since":"2026-01-01"`
  _ = visible_to(firm)
  for shape in [
    copy all_of_e,
    "\"area\":{rectangle(0, 0, 99, 99)}",
    corridor([(0, y), (20, y)], 5),
  ] {
    _ = look_for(firm.client, [shape, filters])
    _ = search_for(firm.client, [shape, filters])
  }

  _ = download(firm.client, "{name}-borehole")
  _ = download_all(firm.client, ["{name}-borehole"])

  spare = log_in(name)
  Customer {
    people: [firm.client],
    staff: [head],
    staff_only: [
      "/accounts/*",
      "/contractors/*",
      "/stewards",
      "/changes/*",
      "/patches",
      "PUT /districts/:id",
      "/boreholes",
      "/boreholes/:id",
    ],
    leavers: [(spare, spare.new_request("POST", "/logout", ""))],
  }
}

test "each route keeps contractors apart" with scenarios {
  set_time_limit(5m)
  access_test.run(with_server, set_up_customer, [:shared_reply("GET /districts")])
}

test "no sequence of requests breaks a rule" (seed: request_search.Seed) with scenarios {
  set_time_limit(5m)
  request_search.run(with_server, seed, set_up_customer)
}
