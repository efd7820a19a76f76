// Who sees the grants and patches, and when a grant ends.
import time
import server/scenarios { day, kill, start, wait }
import ../main { with_server }
import ./helpers/bodies { Firm, grant, rectangle, trim, withdraw }
import ./helpers/replies { expect_refusal }
import ./helpers/requests { add_firm, download, make, visible_to }
import ./helpers/setups { draw_city, draw_e, drill_a_row }

test "a contractor sees their own grants, and only stewards see patches" with scenarios {
  with_server(() => {
    head = draw_city()
    (acme, bora) = (add_firm(head, "acme"), add_firm(head, "bora"))
    _ = make(head, grant("g", acme, "[[0,0],[9,0],[0,9]]", "2027-03-02T00:00:00Z"))
    _ = make(head, trim("g", "[[0,0],[5,0],[0,5]]"))
    _ = make(head, withdraw("p", none, "[[0,0],[1,0],[0,1]]"))

    own = acme.client.get("/me/grants")
    expect own.json_at("grants")
      == `[{"id":"g","area":[[0,0],[9,0],[0,9]],`
        + `"trims":[[[0,0],[5,0],[0,5]]],"expires_at":"2027-03-02T00:00:00.000Z","expired":false}]`
    expect head.get("/contractors/{acme.id}/grants").body == own.body
    expect bora.client.get("/me/grants").json_at("grants") == "[]"
    expect bora.client.get("/contractors/{acme.id}/grants").status() == 403

    expect head.get("/patches").json_at("patches") == `[{"id":"p","area":[[0,0],[1,0],[0,1]]}]`
    expect acme.client.get("/patches").status() == 403

    wait(day)
    expect acme.client.get("/me/grants").json_at("grants.0.expired") == "true"
  })
}

test "access ends when a contract expires, even for a repeated request" with scenarios {
  with_server(() => {
    head = draw_city()
    drill_a_row(head)
    acme = add_firm(head, "acme")
    repeater = Firm { ..acme, client: acme.client.with_header("idempotency-key", "k") }
    _ = make(head, grant("g", acme, rectangle(0, 0, 20, 20), "2027-03-01T13:00:00+03:00"))
    wait(50m)
    expect visible_to(repeater) == "a b"

    wait(10m)
    expect visible_to(repeater) == ""
    expect download(acme.client, "a").status() == 404
  })
}

test "an expiry that's as late as a client can write is kept, and can be read back" with scenarios {
  with_server(() => {
    head = draw_city()
    drill_a_row(head)
    acme = add_firm(head, "acme")
    expiry = each("9999-12-31T23:59:59.999999Z", "9999-12-31T23:59:59-23:59")
    expect make(head, grant("g", acme, rectangle(0, 0, 10, 10), expiry)) == "acme +a"

    kill()
    start([])
    expect visible_to(acme) == "a"
    expect time.parse(acme.client.get("/me/grants").text_at("grants.0.expires_at"))
      == time.parse(expiry)
  })
}

test "an unknown contractor's grants aren't found" with scenarios {
  with_server(() => expect_refusal(draw_e().get("/contractors/nobody/grants"), "not_found", 404))
}

test "a patch that's withdrawn from one contractor is listed with their id" with scenarios {
  with_server(() => {
    head = draw_e()
    acme = add_firm(head, "acme")
    _ = make(head, withdraw("p", acme, rectangle(0, 0, 50, 50)))
    expect head.get("/patches").text_at("patches.0.contractor") == acme.id
  })
}
