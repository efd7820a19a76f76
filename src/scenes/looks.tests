// Looks, which locate boreholes without downloading them.
import tasks
import server/scenarios { anonymous }
import ../main { with_server }
import ./helpers/bodies { findings, grant, record, rectangle, revoke, withdraw }
import ./helpers/replies { ids_in, listed }
import ./helpers/requests {
  add_firm, approve, correct, download, downloads_of, look_for, make, preview_of,
}
import ./helpers/setups { route, summary_of_e, survey_e }

test "a look has no layers, says what the caller has downloaded, and isn't a download"
    with scenarios {
  with_server(() => {
    (head, acme) = survey_e()
    bora = add_firm(head, "Bora")
    _ = make(head, grant("h", bora, rectangle(0, 0, 60, 100)))
    _ = download(bora.client, "B")
    _ = download(acme.client, "A")

    reply = look_for(acme.client, [route])
    expect reply.json_at("boreholes")
      == `[{"id":"A","district":"E","position":{"x":10,"y":10},"drilled_on":"2020-01-01",`
        + `"depth_cm":1200,"downloaded":true},`
        + `{"id":"B","district":"E","position":{"x":40,"y":30},"drilled_on":"2024-06-30",`
        + `"depth_cm":3000,"downloaded":false},`
        + `{"id":"C","district":"E","position":{"x":37,"y":34},"drilled_on":"2024-07-01",`
        + `"depth_cm":2000,"downloaded":false}]`
    expect reply.json_at("next") == "null" and reply.json_at("districts") == summary_of_e
    expect look_for(acme.client, [route]).body == reply.body
    expect downloads_of(head, acme) == "+A"
  })
}

test "a look needs an account, and a steward's has only summaries" with scenarios {
  with_server(() => {
    (head, _) = survey_e()
    expect look_for(anonymous(), [route]).status() == 401
    reply = look_for(head, [route])
    expect ids_in(reply) == "" and reply.json_at("districts") == summary_of_e
  })
}

test "whatever fails, a position that was sent is on record" with scenarios {
  with_server(() => {
    (head, acme) = survey_e()

    // The later look has nothing to save, but still mustn't answer until the earlier one's saved.
    replies = simulate(() => tasks.map_index(2, _ => look_for(acme.client, [route])))
    for reply in replies {
      if reply.end is :status(200) {
        expect ids_in(reply) == "A B C"
        expect listed(preview_of(head, revoke("g"))) == "Acme -A^ -B^ -C^ -D -F"
      }
    }
  })
}

test "a look that races with a revocation or a correction locates just what it sends"
    with scenarios {
  with_server(() => {
    (head, acme) = survey_e()
    previewed = preview_of(head, revoke("g"))
    rival = each("revocation", "off the license", "off the route", "too shallow")
    deep = findings("2024-06-30", [("fill", 200), ("rock", 3000)])
    shallow = findings("2024-06-30", [("rock", 2999)])
    replies = simulate(only: [], () => tasks.map_index(3, i => match (i, rival) {
      (1, "revocation") => approve(head, revoke("g"), previewed)
      (1, "off the license") => correct(head, record("B", "E", 64, 48, deep))
      (1, "off the route") => correct(head, record("B", "E", 40, 90, deep))
      (1, _) => correct(head, record("B", "E", 40, 30, shallow))
      else => look_for(acme.client, [route, `"min_depth_cm":3000`])
    }))

    expect replies[1].status() == 204
    sent = [replies[0].json_at("boreholes"), replies[2].json_at("boreholes")]
    as_it_was = `[{"id":"B","district":"E","position":{"x":40,"y":30},"drilled_on":"2024-06-30",`
      + `"depth_cm":3000,"downloaded":false}]`
    expect sent.all(it => it == "[]" or it == as_it_was)

    _ = make(head, grant("whole", acme, rectangle(0, 0, 100, 100)))
    b = if sent.all(it => it == "[]") { "B" } else { "B^" }
    expect make(head, withdraw("p", acme, rectangle(0, 0, 100, 100))) == "Acme -A -{b} -C -D -F -H"
  })
}
