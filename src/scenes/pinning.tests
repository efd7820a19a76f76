// Which grants and edits are refused because they would pin a borehole.
import json
import tasks
import server/scenarios { anonymous, kill, Reply, start, TestClient, wait }
import ../main { with_server }
import ./helpers/bodies {
  all_of_e, april, credentials, Firm, grant, new_year, nicked, record, rectangle, restore,
  set_expiry, trim, usual_findings, window, withdraw,
}
import ./helpers/replies { expect_refusal, ids_in }
import ./helpers/requests {
  add_boreholes, add_firm, approve, correct, log_in, make, preview_of, put_district, search_for,
  set_disabled,
}
import ./helpers/setups { draw_e, drill }

// The districts, the boreholes and every account's grants, as a steward sees them.
fn whole_map(steward: TestClient) -> List<Text> {
  var paths: List<Text> = ["/districts", "/boreholes", "/patches"]
  accounts = steward.get("/accounts")
  for i in 1..accounts.int_at("accounts.size") {
    paths.push("/contractors/{accounts.text_at("accounts.{i}.id")}/grants")
  }

  paths.map(path => steward.get(path).body)
}

// Expects the request to be refused for pinning a borehole, with these names in its message, and to
// change nothing.
fn expect_would_reveal(steward: TestClient, names: [Str], send: fn() -> Reply) {
  before = whole_map(steward)
  reply = send()
  expect_refusal(reply, "would_reveal", 409)
  for name in names { expect reply.text_at("message").contains(name) }

  expect whole_map(steward) == before
}

test "a grant has to leave a hidden borehole somewhere else to be" with scenarios {
  with_server(() => {
    head = draw_e()
    acme = add_firm(head, "Acme")
    drill(head, "E1", 100, 100)
    expect_would_reveal(head, ["E1", "Acme"], () => preview_of(head, grant("g", acme, nicked)))

    expect make(head, grant("g", acme, "[[0,0],[100,0],[100,98],[98,100],[0,100]]")) == ""
    reply = search_for(acme.client, [window(0, 0, 100, 100)])
    expect ids_in(reply) == "" and reply.int_at("districts.0.boreholes") == 1
  })
}

test "several grants can't close in on a borehole" with scenarios {
  with_server(() => {
    head = draw_e()
    acme = add_firm(head, "Acme")
    drill(head, "E1", 50, 50)
    _ = make(head, grant("west", acme, rectangle(0, 0, 49, 100)))
    _ = make(head, grant("east", acme, rectangle(51, 0, 100, 100)))
    _ = make(head, grant("south", acme, rectangle(0, 0, 100, 49)))
    closing = grant("north", acme, rectangle(0, 51, 100, 100))
    expect_would_reveal(head, ["E1", "Acme"], () => preview_of(head, closing))
    _ = make(head, grant("north", acme, rectangle(0, 52, 100, 100)))
  })
}

test "a grant can't take a borehole's last alternative, even at a distant corner" with scenarios {
  with_server(() => {
    head = draw_e()
    acme = add_firm(head, "Acme")
    drill(head, "E1", 100, 100)
    _ = make(head, grant("most", acme, "[[5,0],[100,0],[100,99],[99,100],[0,100],[0,5]]"))
    closing = grant("corner", acme, rectangle(0, 0, 1, 1))
    expect_would_reveal(head, ["E1", "Acme"], () => preview_of(head, closing))
  })
}

test "a grant is refused for a borehole that was added after its preview" with scenarios {
  with_server(() => {
    head = draw_e()
    change = grant("g", add_firm(head, "Acme"), nicked)
    previewed = preview_of(head, change)
    drill(head, "E1", 100, 100)
    expect_would_reveal(head, ["E1", "Acme"], () => approve(head, change, previewed))
  })
}

test "a renewal is refused for a borehole that was added while it had expired" with scenarios {
  with_server(() => {
    head = draw_e()
    _ = make(head, grant("g", add_firm(head, "Acme"), nicked, "2027-03-01T10:00:00Z"))
    wait(1h)
    renewal = set_expiry("g", april)
    previewed = preview_of(head, renewal)
    drill(head, "E1", 100, 100)
    expect_would_reveal(head, ["E1", "Acme"], () => preview_of(head, renewal))
    expect_would_reveal(head, ["E1", "Acme"], () => approve(head, renewal, previewed))
  })
}

test "a borehole can't be added or moved to where it's pinned, even for a disabled contractor"
    with scenarios {
  with_server(() => {
    head = draw_e()
    (acme, bora) = (add_firm(head, "Acme"), add_firm(head, "Bora"))
    _ = make(head, grant("a", acme, nicked))
    _ = make(head, grant("b", bora, nicked))
    expect set_disabled(head, bora.id, true).status() == 204

    batch = [record("E1", "E", 10, 10), record("E2", "E", 100, 100)]
    expect_would_reveal(head, ["E2", "Acme", "Bora"], () => add_boreholes(head, batch))
    expect add_boreholes(head, batch).text_at("field") == "boreholes[1]"

    drill(head, "E1", 10, 10)
    moved = record("E1", "E", 100, 100)
    expect_would_reveal(head, ["E1", "Acme", "Bora"], () => correct(head, moved))
  })
}

test "a refusal names every contractor concerned, however many there are" with scenarios {
  with_server(() => {
    head = draw_e()
    names = List.filled_by(40, i => "Marmara-Ground-Works-{i.zero_pad(8)}")
    for name in names {
      id = head.post("/contractors", credentials(name)).text_at("id")
      _ = make(head, grant(name, Firm { id, client: anonymous() }, nicked))
    }

    reply = add_boreholes(head, [record("E1", "E", 100, 100)])
    expect_refusal(reply, "would_reveal", 409)
    expect names.filter(name => not reply.text_at("message").contains(name)) == []
  })
}

test "a redrawn district has to share more than a borehole's point with its old outline"
    with scenarios {
  with_server(() => {
    head = draw_e()
    drill(head, "E1", 100, 100)
    beyond = rectangle(100, 100, 200, 200)
    expect_would_reveal(head, ["E1"], () => put_district(head, "E", "E", beyond))
    expect put_district(head, "E", "E", rectangle(99, 99, 200, 200)).status() == 204
  })
}

test "taking ground away may pin a borehole, and that holds up nothing else" with scenarios {
  with_server(() => {
    head = draw_e()
    acme = add_firm(head, "Acme")
    drill(head, "E1", 100, 100)
    _ = make(head, grant("g", acme, rectangle(0, 0, 100, 100)))
    expect make(head, trim("g", nicked)) == "Acme -E1"

    kill()
    start([])
    deeper = record("E1", "E", 100, 100, usual_findings.replace("1200", "1300"))
    expect correct(head, deeper).status() == 204
    expect put_district(head, "E", "Eyüp", rectangle(0, 0, 100, 100)).status() == 204
    _ = make(head, grant("h", acme, rectangle(0, 0, 10, 10)))

    // Another borehole isn't pinned there already.
    expect_would_reveal(head, ["E2"], () => add_boreholes(head, [record("E2", "E", 100, 100)]))
  })
}

test "a patch neither pins a borehole nor excuses a grant that does" with scenarios {
  with_server(() => {
    head = draw_e()
    acme = add_firm(head, "Acme")
    drill(head, "E1", 100, 100)
    _ = make(head, withdraw("p", none, rectangle(0, 0, 100, 100)))
    expect_would_reveal(head, ["E1", "Acme"], () => preview_of(head, grant("g", acme, nicked)))

    _ = make(head, grant("g", acme, rectangle(0, 0, 100, 100)))
    _ = make(head, withdraw("tight", none, rectangle(100, 100, 101, 101)))
    expect make(head, restore("p")) == ""
    drill(head, "E2", 100, 100)
  })
}

test "a borehole in the grid's corner has no alternative beyond it" with scenarios {
  with_server(() => {
    (head, far) = (log_in("head"), each(1_000_000_000, -1_000_000_000))
    acme = add_firm(head, "Acme")
    expect put_district(head, "E", "E", rectangle(0, 0, far, far)).status() == 204
    drill(head, "E1", far, far)
    near = far - far.sign()
    area = json.encode([(0, 0), (far, 0), (far, near), (near, far), (0, far)])
    expect_would_reveal(head, ["E1", "Acme"], () => preview_of(head, grant("g", acme, area)))
  })
}

test "when a grant races with an edit that it would pin, only one is made" with scenarios {
  with_server(() => {
    head = draw_e()
    acme = add_firm(head, "Acme")
    kind = each("batch", "correction", "redraw")
    if kind == "redraw" {
      _ = put_district(head, "E", "E", rectangle(0, 0, 200, 200))
      drill(head, "E1", 100, 100)
    } else {
      _ = put_district(head, "F", "F", rectangle(200, 0, 300, 100))
      _ = add_boreholes(head, [record("E1", "F", 250, 50)])
    }

    change = grant("g", acme, nicked)
    previewed = preview_of(head, change)
    replies = simulate(only: [], () => tasks.map_index(2, i => match (i, kind) {
      (0, _) => approve(head, change, previewed)
      (_, "batch") => add_boreholes(head, [record("E2", "E", 100, 100)])
      (_, "correction") => correct(head, record("E1", "E", 100, 100))
      else => put_district(head, "E", "E", rectangle(0, 0, 100, 100))
    }))

    expect replies.map(reply => reply.status()).sorted() is [201 | 204, 409]
  })
}

test "a redraw's refusal names anyone only if no real contractor is concerned" with scenarios {
  with_server(() => {
    head = draw_e()
    acme = add_firm(head, "acme")
    drill(head, "A", 100, 100)
    beyond = rectangle(100, 100, 200, 200)
    ungranted = put_district(head, "E", "E", beyond)
    expect_refusal(ungranted, "would_reveal", 409)
    expect ungranted.text_at("message") == "that would reveal the position of A to acme"

    _ = make(head, grant("g", acme, rectangle(0, 0, 100, 100), new_year(2040)))
    granted = put_district(head, "E", "E", beyond)
    expect_refusal(granted, "would_reveal", 409)
    expect granted.text_at("message") == "that would reveal the position of A to anyone"
  })
}

test "a pinned borehole may change its district, but another may not join it" with scenarios {
  with_server(() => {
    head = draw_e()
    acme = add_firm(head, "acme")
    drill(head, "A", 100, 100)
    _ = make(head, grant("g", acme, rectangle(0, 0, 100, 100), new_year(2040)))
    _ = make(head, trim("g", nicked))
    expect put_district(head, "F", "F", rectangle(50, 50, 100, 100)).status() == 204

    expect correct(head, record("A", "F", 100, 100)).status() == 204
    reply = search_for(acme.client, [all_of_e])
    expect reply.text_at("districts.0.id") == "E" and reply.int_at("districts.0.boreholes") == 0
    expect reply.text_at("districts.1.id") == "F" and reply.int_at("districts.1.boreholes") == 1
    expect_would_reveal(head, ["B", "acme"], () => add_boreholes(head, [
      record("B", "F", 100, 100),
    ]))
  })
}
