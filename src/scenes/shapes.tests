// Searches of an area, and along a corridor.
import server/scenarios
import ../main { with_server }
import ./helpers/bodies { all_of_e, corridor, grant, rectangle }
import ./helpers/replies { expect_refusal, ids_in }
import ./helpers/requests {
  add_firm, downloads_of, log_in, make, preview_of, put_district, search_for,
}
import ./helpers/setups { drill, route, summary_of_e, survey_e }

test "a search of an area includes its boundary, and downloads nothing else" with scenarios {
  with_server(() => {
    (head, acme) = survey_e()
    reply = search_for(acme.client, [`"area":[[0,0],[80,60],[80,0]]`])
    expect ids_in(reply) == "B F" and reply.json_at("districts") == summary_of_e
    expect downloads_of(head, acme) == "+B +F"

    // This one misses E, but its bounding rectangle touches E's.
    expect search_for(acme.client, [`"area":[[100,200],[200,100],[200,200]]`]).json_at("districts")
      == summary_of_e
    expect search_for(acme.client, [`"area":[[101,200],[200,100],[200,200]]`]).json_at("districts")
      == "[]"
  })
}

test "a search takes one shape, and its area is refused like a grant's" with scenarios {
  with_server(() => {
    (head, acme) = survey_e()
    bow_tie = "[[0,0],[10,10],[10,0],[0,10]]"
    for (outline, code) in [
      (bow_tie, "bad_polygon"),
      ("[]", "bad_polygon"),
      ("[[0,0],[9,0],[0,1000000001]]", "bad_request"),
    ] {
      expect_refusal(search_for(acme.client, [`"area":` + outline]), code)
      expect_refusal(preview_of(head, grant("h", acme, outline)), code)
    }

    expect_refusal(search_for(acme.client, []), "bad_request")
    for outline in [rectangle(0, 0, 50, 50), copy bow_tie] {
      expect_refusal(search_for(acme.client, [all_of_e, `"area":` + outline]), "bad_request")
    }

    expect downloads_of(head, acme) == ""
    expect ids_in(search_for(acme.client, [all_of_e, `"area":null`])) == "A B C D F"
  })
}

test "a search along a route finds what's within its width, and downloads nothing else"
    with scenarios {
  with_server(() => {
    (head, acme) = survey_e()
    reply = search_for(acme.client, [route])
    expect ids_in(reply) == "A B C" and reply.json_at("districts") == summary_of_e
    expect downloads_of(head, acme) == "+A +B +C"
    expect ids_in(search_for(acme.client, [corridor([(0, 0), (80, 60)], 4)])) == "A B"
    expect ids_in(search_for(acme.client, [corridor([(0, 0), (80, 60)], 0)])) == "B"

    first = search_for(acme.client, [route, `"limit":2`])
    expect ids_in(first) == "A B" and first.text_at("next") == "B"
    second = search_for(acme.client, [route, `"limit":2`, `"after":"B"`])
    expect ids_in(second) == "C" and second.json_at("next") == "null"
  })
}

test "a corridor has round ends, and its line may be one point or repeat them" with scenarios {
  with_server(() => {
    acme = survey_e().1.client
    expect ids_in(search_for(acme, [corridor([(13, 14), (13, 90)], 5)])) == "A"
    expect ids_in(search_for(acme, [corridor([(13, 14)], 5)])) == "A"
    expect ids_in(search_for(acme, [corridor([(14, 14), (14, 90)], 5)])) == ""
    expect ids_in(search_for(acme, [corridor([(10, 10), (50, 5), (10, 10), (10, 10)], 0)])) == "A F"

    expect search_for(acme, [corridor([(105, 50)], 5)]).json_at("districts") == summary_of_e
    expect search_for(acme, [corridor([(105, 50)], 4)]).json_at("districts") == "[]"

    // This circle misses E, but its bounding rectangle touches E's corner.
    expect search_for(acme, [corridor([(105, 105)], 5)]).json_at("districts") == summary_of_e
  })
}

test "a corridor needs 1 to 1,000 grid points, and a whole width up to 1,000,000" with scenarios {
  with_server(() => {
    (head, acme) = survey_e()
    for members in [
      "{all_of_e},{route}",
      "\"area\":{rectangle(0, 0, 50, 50)},{route}",
      corridor([], 5),
      corridor(List.filled(1_001, (10, 10)), 5),
      corridor([(1_000_000_001, 0)], 5),
      corridor([(10, 10)], -1),
      corridor([(10, 10)], 1_000_001),
      `"corridor":{"line":[[10,10]],"within":0.5}`,
      `"corridor":{"line":[[10,10]]}`,
    ] {
      expect_refusal(search_for(acme.client, [members]), "bad_request")
    }

    expect downloads_of(head, acme) == ""
    expect ids_in(search_for(acme.client, [corridor(List.filled(1_000, (10, 10)), 0)])) == "A"
  })
}

test "the widest corridor across the whole grid isn't rounded" with scenarios {
  with_server(() => {
    (head, far) = (log_in("head"), 1_000_000_000)
    acme = add_firm(head, "Acme")
    expect put_district(head, "E", "E", rectangle(-far, -far, far, far)).status() == 204
    _ = make(head, grant("g", acme, rectangle(-far, -far, far, far)))
    drill(head, "P", -600_000, 800_000)
    drill(head, "Q", -599_999, 800_001)
    drill(head, "R", far, 999_000_000)

    line = [(-800_000_000, -600_000_000), (800_000_000, 600_000_000)]
    expect ids_in(search_for(acme.client, [corridor(line, 1_000_000)])) == "P"
    expect ids_in(search_for(acme.client, [corridor([(far, far)], 1_000_000)])) == "R"
  })
}
