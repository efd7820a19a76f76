// When an approval is accepted: only while its list is right, and only once.
import tasks
import server/scenarios { day, wait }
import ../main { with_server }
import ./helpers/bodies { april, grant, record, rectangle, revoke, set_expiry }
import ./helpers/replies { expect_stale, listed }
import ./helpers/requests { add_boreholes, add_firm, approve, correct, make, preview_of }
import ./helpers/setups { draw_city, draw_e, drill_a_row }

test "a change is refused unless its own list was previewed, and is still right" with scenarios {
  with_server(() => {
    head = draw_city()
    drill_a_row(head)
    acme = add_firm(head, "acme")
    change = grant("g", acme, rectangle(0, 0, 20, 20))
    previewed = preview_of(head, change)
    expect head.post("/changes", "\{\"change\":{change}}").status() == 400
    expect approve(acme.client, change, previewed).status() == 403
    expect approve(head, grant("g", acme, rectangle(0, 0, 21, 20)), previewed).status() == 409

    _ = add_boreholes(head, [record("f", "west", 1, 1)])
    expect_stale(approve(head, change, previewed))

    // A borehole that isn't on the list makes no difference.
    again = preview_of(head, change)
    _ = add_boreholes(head, [record("g", "west", 90, 90)])
    expect approve(head, change, again).status() == 204
  })
}

test "a preview is out of date once an overlapping grant has expired" with scenarios {
  with_server(() => {
    head = draw_city()
    drill_a_row(head)
    acme = add_firm(head, "acme")
    _ = make(head, grant("long", acme, rectangle(0, 0, 20, 20)))
    _ = make(head, grant("short", acme, rectangle(0, 0, 20, 20), "2027-03-02T00:00:00Z"))
    previewed = preview_of(head, revoke("long"))
    expect listed(previewed) == "acme ~a ~b"

    wait(day)
    expect_stale(approve(head, revoke("long"), previewed))
  })
}

test "a correction cancels a preview only if it alters the list" with scenarios {
  with_server(() => {
    head = draw_city()
    drill_a_row(head)
    _ = make(head, grant("g", add_firm(head, "acme"), rectangle(0, 0, 20, 20)))
    previewed = preview_of(head, revoke("g"))

    expect correct(head, record("b", "west", 21, 10)).status() == 204
    expect_stale(approve(head, revoke("g"), previewed))

    // The list is as long as it was, but has another borehole.
    expect correct(head, record("c", "west", 20, 10)).status() == 204
    expect_stale(approve(head, revoke("g"), previewed))

    expect correct(head, record("b", "west", 5, 5)).status() == 204
    expect correct(head, record("c", "west", 30, 10)).status() == 204
    expect approve(head, revoke("g"), previewed).status() == 204
  })
}

test "when two stewards each revoke one of two overlapping grants, only one succeeds"
    with scenarios {
  with_server(() => {
    head = draw_city()
    drill_a_row(head)
    acme = add_firm(head, "acme")
    for i in 0..2 { _ = make(head, grant("g{i}", acme, rectangle(0, 0, 20, 20))) }

    // Each is told that nothing would be lost.
    previews = List.filled_by(2, i => preview_of(head, revoke("g{i}")))
    statuses = simulate(only: [], () => {
      tasks.map_index(2, i => approve(head, revoke("g{i}"), previews[i]).status())
    })

    expect statuses.sorted() == [204, 409]
  })
}

test "an approval that's sent three times at once works once, even if it alters nothing"
    with scenarios {
  with_server(() => {
    head = draw_city()
    _ = make(head, grant("g", add_firm(head, "acme"), rectangle(0, 0, 20, 20), april))
    change = set_expiry("g", april)
    previewed = preview_of(head, change)
    statuses = simulate(only: [], () => {
      tasks.map_index(3, _ => approve(head, change, previewed).status())
    })

    expect statuses.sorted() == [204, 409, 409]
  })
}

test "whatever fails, an acknowledged change is kept and a retry succeeds" with scenarios {
  with_server(() => {
    head = draw_city()
    drill_a_row(head)
    change = grant("g", add_firm(head, "acme"), rectangle(0, 0, 20, 20))
    (previewed, retrier) = (preview_of(head, change), head.with_header("idempotency-key", "k"))
    reply = simulate(() => approve(retrier, change, previewed))
    if reply.end is :status(204) { expect preview_of(head, change).status() == 409 }

    expect approve(retrier, change, previewed).status() == 204
    expect listed(preview_of(head, revoke("g"))) == "acme -a -b"
  })
}

test "a retry of a grant that has since been revoked gets its first reply, and changes nothing"
    with scenarios {
  with_server(() => {
    head = draw_e()
    acme = add_firm(head, "Acme")
    change = grant("g", acme, rectangle(0, 0, 20, 20))
    (previewed, retrier) = (preview_of(head, change), head.with_header("idempotency-key", "k"))
    expect approve(retrier, change, previewed).status() == 204
    _ = make(head, revoke("g"))

    expect approve(retrier, change, previewed).status() == 204
    expect_stale(approve(head.with_header("idempotency-key", "other"), change, previewed))
    expect acme.client.get("/me/grants").json_at("grants") == "[]"
  })
}
