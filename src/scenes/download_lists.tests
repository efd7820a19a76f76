// A steward's list of what a contractor has downloaded, and the contractor's own.
import tasks
import time
import server/scenarios { anonymous, day, kill, start, wait }
import ../main { with_server }
import ./helpers/bodies {
  all_of_e, grant, record, rectangle, revoke, set_expiry, trim, window, withdraw,
}
import ./helpers/replies { downloads_in, expect_refusal, ids_in, listed }
import ./helpers/requests {
  add_firm, approve, correct, download, download_all, downloads_of, look_for, make, own_list,
  preview_of, search_for, visible_to,
}
import ./helpers/setups { draw_city, drill_a_row, share_e }

test "a list of downloads has one contractor's records, and says which are still licensed"
    with scenarios {
  with_server(() => {
    head = draw_city()
    drill_a_row(head)
    (acme, bora) = (add_firm(head, "acme"), add_firm(head, "bora"))
    _ = make(head, grant("a1", acme, rectangle(0, 0, 30, 20), "2027-03-02T00:00:00Z"))
    _ = make(head, grant("b1", bora, rectangle(0, 0, 50, 20)))
    expect downloads_of(head, acme) == ""

    _ = visible_to(acme)
    _ = download(bora.client, "e")
    expect downloads_of(head, acme) == "+a +b +c" and downloads_of(head, bora) == "+e"

    _ = make(head, withdraw("p", acme, rectangle(20, 10, 25, 20)))
    expect downloads_of(head, acme) == "+a -b +c"

    wait(day)
    expect downloads_of(head, acme) == "-a -b -c" and downloads_of(head, bora) == "+e"
    expect head.get("/contractors/nobody/downloads").status() == 404
  })
}

test "a download keeps the time when its record was first sent" with scenarios {
  with_server(() => {
    head = draw_city()
    drill_a_row(head)
    acme = add_firm(head, "acme")
    _ = make(head, grant("g", acme, rectangle(0, 0, 20, 20)))

    // "a" is sent twice, and "b" only the second time.
    var spans = List<(Moment, Moment)>()
    for max_x in [10, 20] {
      wait(1h)
      asked_at = Clock.now()
      _ = search_for(acme.client, [window(0, 0, max_x, 20)])
      spans.push((asked_at, Clock.now()))
    }

    expect correct(head, record("a", "west", 11, 11)).status() == 204
    kill()
    start([])
    on_record = head.get("/contractors/{acme.id}/downloads")
    for i, (asked_at, answered_at) in spans {
      first_at = time.parse(on_record.text_at("downloads.{i}.first_at")) else panic("a time")
      expect asked_at.ms() <= first_at.ms() <= answered_at.ms()
    }
  })
}

const no_downloads = `{"downloads":[],"next":null}`

test "a contractor's own list is empty at first, and a look adds nothing to it" with scenarios {
  with_server(() => {
    (_, acme, _) = share_e()
    expect own_list(acme).body == no_downloads
    expect ids_in(look_for(acme.client, [all_of_e])) == "A B C D"
    expect own_list(acme).body == no_downloads
  })
}

test "a contractor's own list is the steward's with positions, whichever way they downloaded"
    with scenarios {
  with_server(() => {
    (head, acme, _) = share_e()
    _ = download_all(acme.client, ["C"])
    wait(1m)
    expect download(acme.client, "B").status() == 200
    wait(1m)
    _ = search_for(acme.client, [window(0, 0, 20, 20)])

    (own, stewards) = (own_list(acme), head.get("/contractors/{acme.id}/downloads"))
    expect downloads_in(own) == "+A(10,10) +B(40,30) +C(37,34)"
    for i, id in ["A", "B", "C"] {
      first_at = stewards.json_at("downloads.{i}.first_at")
      fields = "\"borehole\":\"{id}\",\"first_at\":{first_at},\"still_licensed\":true"
      position = head.get("/boreholes/{id}").json_at("position")
      expect stewards.json_at("downloads.{i}") == "\{{fields}}"
      expect own.json_at("downloads.{i}") == "\{{fields},\"position\":{position}}"
    }

    first = acme.client.get("/me/downloads?limit=2")
    expect downloads_in(first) == "+A(10,10) +B(40,30)"
    second = acme.client.get("/me/downloads?limit=2&from={first.text_at("next")}")
    expect downloads_in(second) == "+C(37,34)" and second.json_at("next") == "null"
  })
}

test "a contractor's own list shows a correction, and keeps the first download's time"
    with scenarios {
  with_server(() => {
    (head, acme, _) = share_e()
    expect download(acme.client, "B").status() == 200
    first_at = own_list(acme).text_at("downloads.0.first_at")
    wait(1m)
    expect correct(head, record("B", "E", 42, 31)).status() == 204
    corrected = own_list(acme)
    expect downloads_in(corrected) == "+B(42,31)"
      and corrected.text_at("downloads.0.first_at") == first_at

    expect download(acme.client, "B").status() == 200
    expect own_list(acme).body == corrected.body

    kill()
    start([])
    expect own_list(acme).body == corrected.body
  })
}

test "a contractor's own list has nobody else's downloads, and a steward's is empty"
    with scenarios {
  with_server(() => {
    (head, acme, bora) = share_e()
    expect download(acme.client, "A").status() == 200
    expect download(bora.client, "D").status() == 200
    expect downloads_in(own_list(acme)) == "+A(10,10)"
      and downloads_in(own_list(bora)) == "+D(38,35)"
    for id in ["A", "B", "C", "D"] { expect head.get("/boreholes/{id}").status() == 200 }

    expect head.get("/me/downloads").body == no_downloads

    // Nor does another list's cursor lead into that list, whichever account sorts first.
    expect download(acme.client, "B").status() == 200
    expect download(bora.client, "C").status() == 200
    for (firm, other) in [(acme, bora), (bora, acme)] {
      for from in [other.client.get("/me/downloads?limit=1").text_at("next"), "nonsense"] {
        expect firm.client.get("/me/downloads?from={from}").body == own_list(firm).body
      }
    }
  })
}

test "reading their own list marks nothing, and doesn't spoil an approval" with scenarios {
  with_server(() => {
    (head, acme, _) = share_e()
    expect download(acme.client, "A").status() == 200
    previewed = preview_of(head, revoke("g"))
    expect downloads_in(own_list(acme)) == "+A(10,10)"

    again = preview_of(head, revoke("g"))
    expect again.body == previewed.body and listed(again) == "Acme -A* -B -C -D"
    expect approve(head, revoke("g"), previewed).status() == 204
  })
}

test "a contractor's own list needs an account, and a limit of 1 to 1,000" with scenarios {
  with_server(() => {
    (_, acme, _) = share_e()
    expect anonymous().get("/me/downloads").status() == 401
    for limit in [0, 1_001] {
      expect_refusal(acme.client.get("/me/downloads?limit={limit}"), "bad_request")
    }

    expect acme.client.get("/me/downloads?limit=1000").body == no_downloads
    expect acme.client.get("/contractors/{acme.id}/downloads").status() == 403
  })
}

test "a download stays listed when its license ends, but has no position until it's licensed again"
    with scenarios {
  with_server(() => {
    (head, acme, _) = share_e()
    expect download(acme.client, "B").status() == 200
    licensed = own_list(acme).body
    match each("correction", "patch", "trim", "revocation", "expiry") {
      "correction" => expect correct(head, record("B", "E", 61, 30)).status() == 204
      "patch" => _ = make(head, withdraw("p", acme, rectangle(40, 30, 50, 40)))
      "trim" => _ = make(head, trim("g", rectangle(0, 0, 39, 100)))
      "revocation" => _ = make(head, revoke("g"))
      else => {
        _ = make(head, set_expiry("g", "2027-03-01T10:00:00Z"))
        wait(1h)
      }
    }

    unlicensed = licensed.replace(`true,"position":{"x":40,"y":30}`, `false,"position":null`)
    expect own_list(acme).body == unlicensed and downloads_in(own_list(acme)) == "-B"

    expect correct(head, record("B", "E", 77, 88)).status() == 204
    expect own_list(acme).body == unlicensed

    _ = make(head, grant("anew", acme, rectangle(70, 80, 77, 88)))
    expect downloads_in(own_list(acme)) == "+B(77,88)"
  })
}

test "a list that races with downloads and a correction is right for some moment" with scenarios {
  with_server(() => {
    (head, acme, bora) = share_e()
    expect download(acme.client, "B").status() == 200
    replies = simulate(only: [], () => tasks.map_index(5, i => match i {
      1 => correct(head, record("B", "E", 77, 88))
      2 => download_all(acme.client, ["A"])
      3 => download_all(bora.client, ["C"])
      else => own_list(acme)
    }))

    for reply in [replies[0], replies[4]] {
      expect downloads_in(reply) is "+B(40,30)" | "-B" | "+A(10,10) +B(40,30)" | "+A(10,10) -B"
    }

    expect downloads_in(own_list(acme)) == "+A(10,10) -B"
      and downloads_in(own_list(bora)) == "+C(37,34)"
  })
}

test "paging through their own list while it grows skips and repeats nothing" with scenarios {
  with_server(() => {
    (_, acme, _) = share_e()
    _ = download_all(acme.client, ["B", "D"])
    first = acme.client.get("/me/downloads?limit=1")
    _ = download_all(acme.client, ["A", "B", "C"])
    rest = acme.client.get("/me/downloads?from={first.text_at("next")}")
    expect downloads_in(first) == "+B(40,30)" and downloads_in(rest) == "+C(37,34) +D(38,35)"
  })
}
