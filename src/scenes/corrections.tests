// What contractors get once a borehole is corrected, and while it is.
import tasks
import server/scenarios { TestClient }
import ../main { with_server }
import ./helpers/bodies {
  findings, Firm, grant, record, rectangle, restore, revoke, window, withdraw,
}
import ./helpers/replies { ids_in, listed }
import ./helpers/requests {
  add_firm, correct, download, downloads_of, make, preview_of, search_for, visible_to,
}
import ./helpers/setups { draw_city, drill_a_row, route, survey_e }

test "searches, previews and downloads follow a borehole that's corrected across a boundary"
    with scenarios {
  with_server(() => {
    head = draw_city()
    drill_a_row(head)
    acme = add_firm(head, "acme")
    _ = make(head, grant("g", acme, rectangle(0, 0, 30, 30)))
    _ = make(head, withdraw("p", acme, rectangle(0, 20, 10, 30)))
    expect visible_to(acme) == "a b c"

    expect correct(head, record("a", "west", 10, 20)).status() == 204  // onto the patch's corner
    expect correct(head, record("c", "west", 31, 10)).status() == 204  // just off the grant
    expect correct(head, record("d", "west", 30, 30)).status() == 204  // onto the grant's corner
    expect downloads_of(head, acme) == "-a +b -c"
    expect listed(preview_of(head, revoke("g"))) == "acme -b* -d"
    expect listed(preview_of(head, restore("p"))) == "acme +a*"
    expect visible_to(acme) == "b d"
    expect ids_in(search_for(acme.client, [window(30, 30, 30, 30)])) == "d"
    for id in ["a", "c"] { expect download(acme.client, id).status() == 404 }

    expect correct(head, record("a", "west", 11, 20)).status() == 204  // just off the patch
    expect correct(head, record("c", "west", 30, 10)).status() == 204  // back onto the grant's edge
    expect downloads_of(head, acme) == "+a +b +c +d"
    expect listed(preview_of(head, revoke("g"))) == "acme -a* -b* -c* -d*"
    expect listed(preview_of(head, restore("p"))) == ""
    expect visible_to(acme) == "a b c d"
    expect download(acme.client, "a").body == record("a", "west", 11, 20)
  })
}

// Two searches race with a correction that takes their one record away. Expects each to send that
// record as it was, or nothing, and returns whether either sent it.
fn race_correction(steward: TestClient, firm: Firm, members: [Text], was: Str, now: Str) -> Bool {
  replies = simulate(only: [], () => tasks.map_index(3, i => {
    if i == 1 { correct(steward, now) } else { search_for(firm.client, members) }
  }))

  expect replies[1].status() == 204
  sent = [replies[0].json_at("boreholes"), replies[2].json_at("boreholes")]
  expect sent.all(it => it == "[]" or it == "[{was}]")
  sent.any(it => it != "[]")
}

test "a search that races with a correction never sends the position that's out of bounds"
    with scenarios {
  with_server(() => {
    head = draw_city()
    drill_a_row(head)
    acme = add_firm(head, "acme")
    _ = make(head, grant("g", acme, rectangle(0, 0, 10, 10)))
    (was, now) = (record("a", "west", 10, 10), record("a", "west", 77, 88))
    was_sent = race_correction(head, acme, [window(0, 0, 99, 99)], was, now)
    expect downloads_of(head, acme) == if was_sent { "-a" } else { "" }
  })
}

test "a search that races with a correction never sends a record that's outside its window"
    with scenarios {
  with_server(() => {
    head = draw_city()
    drill_a_row(head)
    acme = add_firm(head, "acme")
    _ = make(head, grant("g", acme, rectangle(0, 0, 99, 99)))
    (was, now) = (record("a", "west", 10, 10), record("a", "west", 77, 88))
    was_sent = race_correction(head, acme, [window(0, 0, 10, 10)], was, now)
    expect downloads_of(head, acme) == if was_sent { "+a" } else { "" }
  })
}

test "a search that races with a correction never sends a record that has stopped matching"
    with scenarios {
  with_server(() => {
    (head, acme) = survey_e()
    was = record("C", "E", 37, 34, findings("2024-07-01", [("sand", 2000)]))
    (from, to) = each(("37", "36"), ("2000", "1999"), ("sand", "silt"), ("07-01", "06-30"))
    filters = `"min_depth_cm":2000,"soils":["sand"],"drilled_since":"2024-07-01"`
    was_sent = race_correction(head, acme, [route, filters], was, was.replace(from, to))
    expect downloads_of(head, acme) == if was_sent { "+C" } else { "" }
  })
}
