// How stewards keep the districts and the boreholes.
import server/scenarios { anonymous }
import ../main { with_server }
import ./helpers/bodies { record, rectangle }
import ./helpers/replies { expect_refusal }
import ./helpers/requests { add_boreholes, add_firm, correct, log_in, put_district }
import ./helpers/setups { draw_city, draw_e }

test "a steward draws districts, which everyone with an account can see" with scenarios {
  with_server(() => {
    head = log_in("head")
    acme = add_firm(head, "acme").client
    expect put_district(acme, "sisli", "Şişli", rectangle(0, 0, 9, 9)).status() == 403
    expect put_district(head, "sisli", "Şişli", rectangle(0, 0, 9, 9)).status() == 204
    expect acme.get("/districts").json_at("districts")
      == `[{"id":"sisli","name":"Şişli","boundary":[[0,0],[9,0],[9,9],[0,9]]}]`
    expect anonymous().get("/districts").status() == 401
  })
}

test "a corner that's off the grid is refused, and never rounded" with scenarios {
  with_server(() => {
    head = log_in("head")
    for corner in ["[0,9.5]", "[0,1000000001]", "[0]", "[0,9,9]", "[5,0]"] {
      reply = put_district(head, "sisli", "Şişli", "[[0,0],[9,0],{corner}]")
      expect reply.status() == 400
    }
  })
}

test "a district can't be redrawn to leave out one of its boreholes" with scenarios {
  with_server(() => {
    head = draw_city()
    _ = add_boreholes(head, [record("0", "west", 50, 50), record("b", "east", 150, 50)])
    expect put_district(head, "west", "Fatih", rectangle(0, 0, 49, 99)).status() == 409
    expect put_district(head, "west", "Fatih", rectangle(0, 0, 50, 99)).status() == 204
  })
}

test "a steward adds, lists and corrects boreholes, and a contractor can do none of that"
    with scenarios {
  with_server(() => {
    head = draw_city()
    records = [record("a", "west", 100, 5), record("b", "east", 100, 5)]
    expect add_boreholes(head, records).int_at("added") == 2
    expect head.get("/boreholes/a").body == records[0]

    next = head.get("/boreholes?limit=1").text_at("next")
    expect head.get("/boreholes?from={next}").json_at("boreholes") == "[{records[1]}]"

    moved = record("a", "east", 150, 7)
    expect correct(head, moved).status() == 204
    expect correct(head, record("c", "east", 150, 7)).status() == 404
    expect head.get("/boreholes/a").body == moved

    acme = add_firm(head, "acme").client
    expect acme.get("/boreholes").status() == 403 and acme.get("/boreholes/a").status() == 403
    expect correct(acme, moved).status() == 403
    expect add_boreholes(acme, [record("c", "west", 1, 1)]).status() == 403
  })
}

test "a batch with one bad borehole adds none, and says which it was" with scenarios {
  with_server(() => {
    head = draw_city()
    good = record("a", "west", 1, 1)
    for (bad, code) in [
      (record("a", "west", 2, 2), "id_taken"),
      (record("b", "north", 2, 2), "unknown_district"),
      (record("b", "west", 101, 2), "outside_district"),
    ] {
      reply = add_boreholes(head, [good, bad])
      expect reply.text_at("error") == code and reply.text_at("field") == "boreholes[1]"
    }

    upside_down = record("b", "west", 2, 2).replace("1200", "150")
    expect add_boreholes(head, [good, upside_down]).text_at("field") == "boreholes[1].layers"
    expect head.get("/boreholes").int_at("boreholes.size") == 0
  })
}

test "an unknown borehole isn't found" with scenarios {
  with_server(() => expect_refusal(draw_e().get("/boreholes/Z"), "not_found", 404))
}
