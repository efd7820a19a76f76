// What a preview lists, and how it marks what was downloaded or located.
import server/scenarios { day, kill, start, wait }
import ../main { with_server }
import ./helpers/bodies {
  all_of_e, change_of, grant, new_year, record, rectangle, restore, revoke, set_expiry, trim,
  window, withdraw,
}
import ./helpers/replies { expect_refusal, expect_stale, ids_in, listed }
import ./helpers/requests {
  add_firm, approve, correct, download, log_in, look_for, make, preview_of, search_for,
}
import ./helpers/setups { draw_city, draw_e, drill, drill_a_row, route, survey_e }

test "a preview lists what a grant would give, and changes nothing" with scenarios {
  with_server(() => {
    head = draw_city()
    drill_a_row(head)
    acme = add_firm(head, "acme")
    change = grant("g", acme, rectangle(20, 10, 39, 20))
    for _ in 0..2 { expect listed(preview_of(head, change)) == "acme +b +c" }

    expect listed(preview_of(head, grant("g", acme, rectangle(0, 11, 99, 20)))) == ""
    expect preview_of(acme.client, change).status() == 403
    expect preview_of(head, change.replace(acme.id, "nobody")).text_at("error")
      == "unknown_contractor"

    // A misspelled field mustn't turn one contractor's patch into everyone's.
    misspelled =
      change_of("withdraw", [("id", "p"), ("contracter", acme.id)], `,"area":[[0,0],[1,0],[0,1]]`)
    expect preview_of(head, misspelled).status() == 400
  })
}

test "each kind of change lists what every contractor gains or loses, allowing for overlaps"
    with scenarios {
  with_server(() => {
    head = draw_city()
    drill_a_row(head)
    (acme, bora) = (add_firm(head, "acme"), add_firm(head, "bora"))
    expect make(head, grant("a1", acme, rectangle(0, 0, 30, 20))) == "acme +a +b +c"
    expect make(head, grant("a2", acme, rectangle(30, 0, 40, 20))) == "acme +d"
    expect make(head, grant("b1", bora, rectangle(30, 0, 50, 20))) == "bora +c +d +e"
    expect make(head, trim("a1", rectangle(0, 0, 10, 10))) == "acme -b"
    expect make(head, withdraw("p", none, rectangle(40, 10, 50, 20))) == "acme -d bora -d -e"
    expect make(head, withdraw("q", bora, rectangle(0, 0, 40, 10))) == "bora -c"
    expect make(head, restore("p")) == "acme +d bora +e"
    expect make(head, revoke("a2")) == "acme -c -d"

    wait(31 * day)
    renewal = set_expiry("a1", "2028-01-01T00:00:00Z")
    expect make(log_in("head"), renewal) == "acme +a"
  })
}

test "shortening a grant lists what will be lost when it ends" with scenarios {
  with_server(() => {
    head = draw_e()
    acme = add_firm(head, "Acme")
    for (id, at) in [("A", 10), ("B", 40), ("C", 45), ("D", 20)] { drill(head, id, at, at) }

    _ = make(head, grant("g", acme, rectangle(0, 0, 50, 50), new_year(2040)))
    _ = make(head, grant("h", acme, rectangle(30, 30, 42, 42), new_year(2035)))
    _ = make(head, withdraw("p", none, rectangle(15, 15, 25, 25)))
    _ = download(acme.client, "A")

    a = `{"borehole":"A","downloaded":true,"located":true}`
    b = `{"borehole":"B","downloaded":false,"located":false}`
    c = `{"borehole":"C","downloaded":false,"located":false}`
    shortening = set_expiry("g", new_year(2030))
    previewed = preview_of(head, shortening)
    expect previewed.int_at("contractors.size") == 1
    expect previewed.json_at("contractors.0.gains") == "[]"
    expect previewed.json_at("contractors.0.losses") == "[]"
    expect previewed.json_at("contractors.0.losses_at_expiry") == "[{a},{b},{c}]"

    // "h" ends at that very moment, and B was held for longer.
    tied = preview_of(head, set_expiry("g", new_year(2035)))
    expect tied.json_at("contractors.0.losses_at_expiry") == "[{a},{b},{c}]"
    for year in [2040, 2045] {
      expect preview_of(head, set_expiry("g", new_year(year))).json_at("contractors") == "[]"
    }

    expect preview_of(head, revoke("g")).json_at("contractors.0.losses_at_expiry") == "[{b}]"

    drill(head, "F", 5, 5)
    expect_stale(approve(head, shortening, previewed))

    again = preview_of(head, shortening)
    _ = download(acme.client, "C")
    expect approve(head, shortening, again).status() == 204
  })
}

test "a change lists a borehole that another grant keeps, but not for as long" with scenarios {
  with_server(() => {
    head = draw_e()
    drill(head, "A", 10, 10)
    acme = add_firm(head, "Acme")
    for id in ["g", "h"] {
      _ = make(head, grant(id, acme, rectangle(0, 0, 50, 50), new_year(2040)))
    }

    expect download(acme.client, "A").status() == 200
    previewed = preview_of(head, revoke("h"))
    expect listed(previewed) == ""
    expect make(head, set_expiry("g", new_year(2030))) == ""
    expect_stale(approve(head, revoke("h"), previewed))

    for change in [
      revoke("h"),
      trim("h", rectangle(20, 20, 50, 50)),
      set_expiry("h", new_year(2029)),
      set_expiry("h", new_year(2035)),
    ] {
      expect listed(preview_of(head, change)) == "Acme ~A*"
    }

    expect listed(preview_of(head, revoke("g"))) == ""
  })
}

test "a borehole is lost either at once or at an expiry, and never from under a patch"
    with scenarios {
  with_server(() => {
    head = draw_e()
    acme = add_firm(head, "Acme")
    for (id, at) in [("A", 10), ("B", 40), ("C", 45), ("D", 20), ("F", 35)] {
      drill(head, id, at, at)
    }

    _ = make(head, grant("g", acme, rectangle(0, 0, 50, 50), new_year(2040)))
    _ = make(head, grant("h", acme, rectangle(30, 30, 42, 42), new_year(2035)))
    _ = make(head, withdraw("p", none, rectangle(15, 15, 25, 25)))
    _ = make(head, withdraw("q", none, rectangle(34, 34, 36, 36)))
    for (change, expected) in [
      (revoke("g"), "Acme -A -C ~B"),
      (set_expiry("g", new_year(2030)), "Acme ~A ~B ~C"),
      (set_expiry("g", new_year(2045)), ""),
      (revoke("h"), ""),
      (withdraw("r", none, rectangle(39, 39, 41, 41)), "Acme -B"),
    ] {
      expect listed(preview_of(head, change)) == expected
    }
  })
}

test "a preview marks what that contractor has downloaded, by a search or by id" with scenarios {
  with_server(() => {
    head = draw_city()
    drill_a_row(head)
    (acme, bora) = (add_firm(head, "acme"), add_firm(head, "bora"))
    _ = make(head, grant("a1", acme, rectangle(0, 0, 30, 20)))
    _ = make(head, grant("b1", bora, rectangle(0, 0, 30, 20)))

    // This search looks ahead to "b", to see if there's another page, but doesn't send it.
    _ = search_for(acme.client, [window(0, 0, 99, 99), `"limit":1`])
    _ = download(bora.client, "c")
    expect make(head, withdraw("p", none, rectangle(0, 0, 99, 99)))
      == "acme -a* -b -c bora -a -b -c*"
    expect make(head, restore("p")) == "acme +a* +b +c bora +a +b +c*"
  })
}

test "a preview marks what's located, even after a restart, and a later look doesn't spoil it"
    with scenarios {
  with_server(() => {
    (head, acme) = survey_e()
    _ = download(acme.client, "A")
    _ = look_for(acme.client, [route])

    kill()
    start([])
    previewed = preview_of(head, revoke("g"))
    expect listed(previewed) == "Acme -A* -B^ -C^ -D -F"
    expect ids_in(look_for(acme.client, [all_of_e])) == "A B C D F"
    expect approve(head, revoke("g"), previewed).status() == 204
  })
}

test "only what was sent is located, for that contractor, in every list and after a correction"
    with scenarios {
  with_server(() => {
    (head, acme) = survey_e()
    _ = make(head, grant("h", add_firm(head, "Bora"), rectangle(0, 0, 20, 20)))
    expect_refusal(look_for(acme.client, [route, `"soils":[]`]), "bad_request")
    expect_refusal(look_for(acme.client, [`"area":[[0,0],[99,99],[99,0],[0,99]]`]), "bad_polygon")

    // This looks ahead to C, to see if there's another page, but doesn't send it.
    expect look_for(acme.client, [route, `"limit":2`]).text_at("next") == "B"
    expect correct(head, record("B", "E", 5, 90)).status() == 204

    shortening = set_expiry("g", "2027-03-02T00:00:00Z")
    expect listed(preview_of(head, shortening)) == "Acme ~A^ ~B^ ~C ~D ~F"
    expect make(head, withdraw("p", none, rectangle(0, 0, 100, 100)))
      == "Acme -A^ -B^ -C -D -F Bora -A"
    expect make(head, restore("p")) == "Acme +A^ +B^ +C +D +F Bora +A"
  })
}
