// That a contractor's replies are the same wherever an unlicensed borehole is.
import server/scenarios { anonymous, Reply, TestClient, wait }
import server/two_worlds
import ../main { with_server }
import ./helpers/bodies {
  corridor, findings, grant, nicked, record, rectangle, trim, window, withdraw,
}
import ./helpers/replies { expect_pages }
import ./helpers/requests {
  add_boreholes, add_firm, correct, download, download_all, look_for, make, own_downloads_of,
  search_for, visible_to,
}
import ./helpers/setups { draw_city, drill_a_row, route, share_e, survey_e }

// Acme is licensed for "a" to "c" apart from a patch, and "secret" is at one of two hidden places.
test "a contractor can't tell where in its district an unlicensed borehole is" with scenarios {
  set_time_limit(2m)
  two_worlds.run(with_server, worlds => {
    head = draw_city()
    drill_a_row(head)
    acme = add_firm(head, "acme")
    _ = make(head, grant("g", acme, rectangle(0, 0, 30, 30)))
    _ = make(head, withdraw("p", acme, rectangle(0, 20, 10, 30)))
    _ = worlds.secretly_either(
      owner: head,
      outsiders: [acme.client, anonymous()],
      () => add_boreholes(head, [record("secret", "west", 10, 20)]),  // on the patch's corner
      () => add_boreholes(head, [record("secret", "west", 77, 88)]),  // outside the grant
    )

    for area in [window(10, 20, 10, 20), window(77, 88, 77, 88), window(0, 0, 50, 50)] {
      _ = search_for(acme.client, [area])
      _ = search_for(acme.client, [area, `"limit":1`, `"after":"b"`])
    }

    _ = download(acme.client, "secret")
  })
}

// Makes each correction, and returns the steward's list of boreholes.
fn correct_all(steward: TestClient, records: [Text]) -> Reply {
  for corrected in records { expect correct(steward, corrected).status() == 204 }
  steward.get("/boreholes")
}

// The hidden ids sort among the licensed ones, where they could alter a page or its `next`.
test "nor can they tell which way hidden boreholes were moved, whatever hides them" with scenarios {
  set_time_limit(2m)
  two_worlds.run(with_server, worlds => {
    head = draw_city()
    drill_a_row(head)
    (acme, bora) = (add_firm(head, "acme"), add_firm(head, "bora"))
    _ = make(head, grant("g", acme, rectangle(0, 0, 30, 30)))
    _ = make(head, trim("g", rectangle(0, 0, 30, 20)))
    _ = make(head, grant("brief", acme, rectangle(60, 60, 70, 70), "2027-03-01T10:00:00Z"))
    _ = make(head, grant("theirs", bora, rectangle(80, 80, 90, 90)))
    _ = make(head, withdraw("p", none, rectangle(0, 0, 5, 5)))
    wait(1h)

    // They're trimmed off, expired, Bora's, withdrawn from all, and on the border with the east.
    hidden: List<(Int, Int)> = [(30, 21), (60, 60), (85, 85), (5, 5), (100, 50)]
    ids: List<Text> = ["a1", "b1", "c1", "c2", "z"]
    _ = add_boreholes(head, ids.map(id => record(id, "west", 99, 99)))
    placings = [copy hidden, hidden[1..] + hidden[..1]].map(places => {
      List.filled_by(ids.size, i => record(ids[i], "west", places[i].0, places[i].1))
    })

    _ = worlds.secretly_either(
      owner: head,
      outsiders: [acme.client],
      () => correct_all(head, placings[0]),
      () => correct_all(head, placings[1]),
    )

    for (x, y) in hidden { _ = search_for(acme.client, [window(x, y, x, y)]) }
    expect_pages(["a", "b", "c"], 1, paging => {
      search_for(acme.client, [window(0, 0, 30, 21), paging])
    })

    for id in ids { _ = download(acme.client, id) }
  })
}

// "B2" sorts among the licensed ids, and passes every filter.
test "no shape, filter or selection tells where an unlicensed borehole is" with scenarios {
  set_time_limit(2m)
  two_worlds.run(with_server, worlds => {
    (head, acme) = survey_e()
    _ = make(head, withdraw("p", acme, rectangle(48, 36, 50, 40)))
    found = findings("2024-07-01", [("sand", 2000)])
    _ = worlds.secretly_either(
      owner: head,
      outsiders: [acme.client],
      () => add_boreholes(head, [record("B2", "E", 48, 36, found)]),  // under the patch
      () => add_boreholes(head, [record("B2", "E", 90, 10, found)]),  // off the grant
    )

    filters = `"min_depth_cm":2000,"soils":["sand","rock"],"drilled_since":"2024-01-01","limit":1`
    for shape in [copy route, corridor([(90, 10)], 0), copy `"area":[[0,0],[48,36],[48,0]]`] {
      for members in [copy shape, "{shape},{filters}"] {
        _ = look_for(acme.client, [members])
        _ = search_for(acme.client, [members])
      }
    }

    expect download_all(acme.client, ["B", "B2"]).json_at("unavailable") == `["B2"]`
  })
}

// B ends up under a patch or off the grant, and C may or may not have stayed where it was sent.
test "a contractor's own list doesn't tell where an unlicensed download has gone" with scenarios {
  set_time_limit(2m)
  two_worlds.run(with_server, worlds => {
    (head, acme, _) = share_e()
    _ = download_all(acme.client, ["A", "B", "C", "D"])
    _ = make(head, withdraw("p", acme, rectangle(30, 30, 37, 40)))
    _ = worlds.secretly_either(
      owner: head,
      outsiders: [acme.client],
      () => correct_all(head, [record("B", "E", 30, 30), record("C", "E", 37, 34)]),
      () => correct_all(head, [record("B", "E", 77, 88), record("C", "E", 31, 39)]),
    )

    expect own_downloads_of(acme, page_size: 1) == "+A(10,10) -B -C +D(38,35)"
  })
}

// This is where rule 3 stops, as README.md says: taking ground away can pin a borehole.
test "a summary counts a borehole even at the one point of its district that's unlicensed"
    with scenarios {
  with_server(() => {
    head = draw_city()
    _ = add_boreholes(head, [record("corner", "west", 100, 100)])
    acme = add_firm(head, "acme")
    _ = make(head, grant("g", acme, rectangle(0, 0, 100, 100)))
    _ = make(head, trim("g", nicked))

    reply = search_for(acme.client, [window(0, 0, 99, 99)])
    expect reply.int_at("districts.0.boreholes") == 1 and visible_to(acme) == ""
  })
}
