// Downloads of one id or a selection, and that every record that was sent is on record.
import tasks
import server/scenarios { anonymous }
import ../main { with_server }
import ./helpers/bodies { grant, record, rectangle, revoke, window, withdraw }
import ./helpers/replies { expect_refusal, ids_in, listed }
import ./helpers/requests {
  add_firm, approve, download, download_all, downloads_of, look_for, make, preview_of, search_for,
  visible_to,
}
import ./helpers/setups { draw_city, drill_a_row, route, survey_e }

test "a download by id can't tell an unlicensed borehole from a missing one" with scenarios {
  with_server(() => {
    head = draw_city()
    drill_a_row(head)
    acme = add_firm(head, "acme")
    _ = make(head, grant("g", acme, rectangle(0, 0, 10, 10)))
    expect download(acme.client, "a").body == record("a", "west", 10, 10)

    hidden = download(acme.client, "b")
    expect hidden.status() == 404
    expect hidden.body == download(acme.client, "z").body
  })
}

test "a selection gives its licensed records in order, and downloads only those" with scenarios {
  with_server(() => {
    (head, acme) = survey_e()
    _ = look_for(acme.client, [route])
    expect make(head, withdraw("p", none, rectangle(39, 29, 41, 31))) == "Acme -B^"

    reply = download_all(acme.client, ["Z", "C", "H", "B", "A", "C", "Z"])
    expect reply.json_at("boreholes")
      == "[{head.get("/boreholes/A").body},{head.get("/boreholes/C").body}]"
    expect reply.json_at("unavailable") == `["B","H","Z"]`
    expect downloads_of(head, acme) == "+A +C"
    expect ids_in(look_for(acme.client, [route])) == "A C"

    expect download_all(head, ["A"]).body == `{"boreholes":[],"unavailable":["A"]}`
    expect download_all(anonymous(), ["A"]).status() == 401
  })
}

test "a selection has 1 to 200 ids" with scenarios {
  with_server(() => {
    (head, acme) = survey_e()
    most = List.filled_by(200, i => if i == 0 { "A" } else { "Z{i}" })
    expect_refusal(download_all(acme.client, []), "bad_request")
    expect_refusal(download_all(acme.client, most + most[..1]), "bad_request")
    expect_refusal(download_all(acme.client, ["A", "not an id"]), "bad_request")
    expect_refusal(acme.client.post("/downloads", `{}`), "bad_request")
    expect downloads_of(head, acme) == ""

    reply = download_all(acme.client, most)
    expect ids_in(reply) == "A" and reply.int_at("unavailable.size") == 199
  })
}

test "a look or a selection that's repeated with its idempotency key is judged afresh"
    with scenarios {
  with_server(() => {
    (head, acme) = survey_e()
    looker = acme.client.with_header("idempotency-key", "look")
    downloader = acme.client.with_header("idempotency-key", "download")
    expect ids_in(look_for(looker, [route])) == "A B C"
    expect ids_in(download_all(downloader, ["A"])) == "A"

    _ = make(head, revoke("g"))
    expect ids_in(look_for(looker, [route])) == ""
    expect download_all(downloader, ["A"]).body == `{"boreholes":[],"unavailable":["A"]}`
  })
}

test "whatever fails, a record that was sent is on record" with scenarios {
  with_server(() => {
    head = draw_city()
    drill_a_row(head)
    acme = add_firm(head, "acme")
    _ = make(head, grant("g", acme, rectangle(0, 0, 20, 20)))

    // The later search has nothing to save, but still mustn't answer until the earlier one's saved.
    replies =
      simulate(() => tasks.map_index(2, _ => search_for(acme.client, [window(0, 0, 99, 99)])))
    for reply in replies {
      if reply.end is :status(200) {
        expect ids_in(reply) == "a b"
        expect listed(preview_of(head, revoke("g"))) == "acme -a* -b*"
      }
    }
  })
}

test "a download that races with a revocation doesn't stop it, and is on record if it was sent"
    with scenarios {
  with_server(() => {
    head = draw_city()
    drill_a_row(head)
    acme = add_firm(head, "acme")
    _ = make(head, grant("g", acme, rectangle(0, 0, 10, 10)))
    previewed = preview_of(head, revoke("g"))
    replies = simulate(only: [], () => tasks.map_index(3, i => {
      if i == 1 {
        approve(head, revoke("g"), previewed)
      } else {
        search_for(acme.client, [window(0, 0, 99, 99)])
      }
    }))

    expect replies[1].status() == 204 and visible_to(acme) == ""
    was_sent = ids_in(replies[0]) == "a" or ids_in(replies[2]) == "a"
    on_record = head.get("/contractors/{acme.id}/downloads")
    expect on_record.int_at("downloads.size") == if was_sent { 1 } else { 0 }
    if was_sent {
      expect on_record.json_at("downloads.0.still_licensed") == "false"
    }
  })
}

test "whatever fails, a selection that races with a revocation is on record if it was sent"
    with scenarios {
  with_server(() => {
    (head, acme) = survey_e()
    previewed = preview_of(head, revoke("g"))
    replies = simulate(() => tasks.map_index(3, i => {
      if i == 1 {
        approve(head, revoke("g"), previewed)
      } else {
        download_all(acme.client, ["A", "B"])
      }
    }))

    for reply in [replies[0], replies[2]] {
      if reply.end is not :status(200) { continue }
      if ids_in(reply) == "" {
        expect reply.json_at("unavailable") == `["A","B"]`
      } else {
        expect ids_in(reply) == "A B" and reply.json_at("unavailable") == "[]"
        expect downloads_of(head, acme)
          == if ids_in(look_for(acme.client, [route])) == "" { "-A -B" } else { "+A +B" }
      }
    }
  })
}
