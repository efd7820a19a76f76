// A search's records, pages, summaries and filters.
import server/scenarios
import ../main { with_server }
import ./helpers/bodies { all_of_e, grant, new_year, record, rectangle, window, withdraw }
import ./helpers/replies { expect_pages, expect_refusal, ids_in }
import ./helpers/requests {
  add_boreholes, add_firm, correct, downloads_of, make, own_downloads_of, search_for, visible_to,
}
import ./helpers/setups { draw_city, draw_e, drill_a_row, summary_of_e, survey_e }

test "a search returns each licensed record in its window once, in full" with scenarios {
  with_server(() => {
    head = draw_city()
    drill_a_row(head)
    (acme, bora) = (add_firm(head, "acme"), add_firm(head, "bora"))
    _ = make(head, grant("g1", acme, rectangle(10, 10, 30, 20)))
    _ = make(head, grant("g2", acme, "[[0,0],[60,0],[20,20]]"))  // "d" is on its slanted edge.
    expect visible_to(acme) == "a b c d"
    expect visible_to(bora) == ""

    reply = search_for(acme.client, [window(40, 10, 50, 10)])
    expect reply.json_at("boreholes") == "[{record("d", "west", 40, 10)}]"
    expect reply.int_at("districts.0.boreholes") == 5

    _ = make(head, withdraw("p", acme, "[[10,0],[30,20],[30,0]]"))  // "b" and "c" are on its edges.
    expect visible_to(acme) == "a d"
  })
}

test "a search comes in pages, and the last licensed record ends them" with scenarios {
  with_server(() => {
    head = draw_city()
    drill_a_row(head)
    acme = add_firm(head, "acme")
    _ = make(head, grant("g", acme, rectangle(0, 0, 40, 20)))
    first = search_for(acme.client, [window(0, 0, 99, 99), `"limit":2`])
    expect ids_in(first) == "a b" and first.text_at("next") == "b"

    second = search_for(acme.client, [window(0, 0, 99, 99), `"limit":2`, `"after":"b"`])
    expect ids_in(second) == "c d" and second.json_at("next") == "null"
  })
}

test "a search summarizes whole districts, wherever its window falls in them" with scenarios {
  with_server(() => {
    head = draw_city()
    acme = add_firm(head, "acme").client
    _ = add_boreholes(head, [record("a", "west", 5, 5), record("b", "west", 90, 90)])

    fatih = `{"id":"west","name":"Fatih","boreholes":2,"mean_depth_m":12,"main_soil":"clay"}`
    uskudar = `{"id":"east","name":"Üsküdar","boreholes":0,"mean_depth_m":null,"main_soil":null}`
    expect search_for(acme, [window(5, 5, 5, 5)]).json_at("districts") == "[{fatih}]"
    expect search_for(acme, [window(6, 6, 6, 6)]).json_at("districts") == "[{fatih}]"
    expect search_for(acme, [window(100, 0, 100, 0)]).json_at("districts") == "[{uskudar},{fatih}]"
    expect search_for(acme, [window(201, 0, 300, 0)]).json_at("districts") == "[]"
    expect search_for(acme, [window(6, 6, 5, 6)]).status() == 400

    // A correction moves the borehole from one summary to the other.
    _ = correct(head, record("a", "east", 150, 7))
    both = search_for(acme, [window(0, 0, 200, 100)])
    expect both.int_at("districts.0.boreholes") == 1 and both.int_at("districts.1.boreholes") == 1
  })
}

test "a borehole has to pass every filter, and a summary stays whole" with scenarios {
  with_server(() => {
    acme = survey_e().1.client
    for (filters, ids) in [
      (`"min_depth_cm":2000`, "B C F"),
      (`"min_depth_cm":0`, "A B C D F"),
      (`"min_depth_cm":2000000`, ""),
      (`"soils":["peat","rock"]`, "B F"),
      (`"soils":["fill","fill"]`, "B"),
      (`"drilled_since":"2024-07-01"`, "C D"),
      (`"drilled_since":"2023-12-31"`, "B C D"),
      (`"drilled_since":"2024-07-01","min_depth_cm":2000,"limit":1`, "C"),
      (`"drilled_since":"2020-01-01","min_depth_cm":1201,"soils":["clay"]`, "D"),
      (`"drilled_since":null,"min_depth_cm":null,"soils":null`, "A B C D F"),
    ] {
      reply = search_for(acme, [all_of_e, filters])
      expect ids_in(reply) == ids and reply.json_at("next") == "null"
      expect reply.json_at("districts") == summary_of_e
    }
  })
}

test "a filter that's outside the rules is refused" with scenarios {
  with_server(() => {
    (head, acme) = survey_e()
    for filter in [
      `"min_depth_cm":-1`,
      `"min_depth_cm":2000001`,
      `"soils":[]`,
      `"soils":["cheese"]`,
      `"drilled_since":"2023-02-29"`,
      `"drilled_since":"2024-07-01T00:00:00Z"`,
    ] {
      expect_refusal(search_for(acme.client, [all_of_e, filter]), "bad_request")
    }

    // If a misspelled filter were ignored, everything would be downloaded.
    expect_refusal(search_for(acme.client, [all_of_e, `"soil":["clay"]`]), "unknown_name")
    expect downloads_of(head, acme) == ""
  })
}

test "a search and every other list are in the order of the ids' bytes" with scenarios {
  with_server(() => {
    head = draw_e()
    acme = add_firm(head, "acme")
    records = ["a", "B", "A", "9", "10"].map(id => record(id, "E", 10, 10))
    expect add_boreholes(head, records).status() == 201

    expect make(head, grant("g", acme, rectangle(0, 0, 50, 50), new_year(2040)))
      == "acme +10 +9 +A +B +a"
    expect_pages(["10", "9", "A", "B", "a"], 2, paging => {
      search_for(acme.client, [all_of_e, paging])
    })

    expect own_downloads_of(acme, page_size: 2)
      == "+10(10,10) +9(10,10) +A(10,10) +B(10,10) +a(10,10)"
    expect ids_in(head.get("/boreholes")) == "10 9 A B a"
  })
}
