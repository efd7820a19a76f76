// Who makes and disables accounts, and how they log in.
import server/scenarios { anonymous, kill, start }
import ../main { with_server }
import ./helpers/bodies { all_of_e, credentials, grant, new_year, rectangle, revoke }
import ./helpers/replies { expect_refusal, ids_in, listed }
import ./helpers/requests { add_firm, download, log_in, make, preview_of, search_for, set_disabled }
import ./helpers/setups { draw_e, drill }

test "only a steward adds a contractor, whose account survives a crash" with scenarios {
  with_server(() => {
    acme = add_firm(log_in("head"), "acme")
    expect acme.client.post("/contractors", credentials("bora")).status() == 403
    expect anonymous().post("/contractors", credentials("bora")).status() == 401

    kill()
    start([])
    expect log_in("head").post("/contractors", credentials("acme")).status() == 409
    expect log_in("acme").post("/logout", "").status() == 204
  })
}

test "a steward disables a contractor, and only the head steward disables a steward"
    with scenarios {
  with_server(() => {
    head = log_in("head")
    deniz_id = head.post("/stewards", credentials("deniz")).text_at("id")
    _ = head.post("/stewards", credentials("emre"))
    (deniz, emre) = (log_in("deniz"), log_in("emre"))
    acme = add_firm(deniz, "acme")
    expect deniz.get("/accounts").int_at("accounts.size") == 4

    expect set_disabled(deniz, acme.id, true).status() == 204
    expect acme.client.post("/logout", "").status() == 401
    expect anonymous().post("/login", credentials("acme")).status() == 403
    expect set_disabled(deniz, acme.id, false).status() == 204
    expect anonymous().post("/login", credentials("acme")).status() == 200

    expect set_disabled(emre, deniz_id, true).status() == 403
    expect set_disabled(head, deniz_id, true).status() == 204
    expect deniz.get("/accounts").status() == 401
  })
}

test "the list of accounts says which are disabled" with scenarios {
  with_server(() => {
    head = log_in("head")
    acme = add_firm(head, "acme")
    _ = set_disabled(head, acme.id, true)
    listing = head.get("/accounts")
    expect listing.json_at("accounts.0.disabled") == "false"
    expect listing.json_at("accounts.1.disabled") == "true"
  })
}

test "an account reads the same when it's made, listed or logged in to" with scenarios {
  with_server(() => {
    head = log_in("head")
    made = head.post(each("/contractors", "/stewards"), credentials("deniz"))
    expect made.status() == 201
    expect head.get("/accounts").json_at("accounts.1") == made.body

    session = anonymous().post("/login", credentials("deniz"))
    expect session.body.replace(`,"token":` + session.json_at("token"), "") == made.body
  })
}

test "a contractor replaces the password that the steward chose" with scenarios {
  with_server(() => {
    acme = add_firm(log_in("head"), "acme").client
    change = `{"old_password":"acme password","new_password":"only we know it"}`
    expect acme.post("/password", change).status() == 200
    expect anonymous().post("/login", credentials("acme")).status() == 401
    expect anonymous().post("/login", `{"name":"acme","password":"only we know it"}`).status()
      == 200
  })
}

test "nobody disables the head steward, who can't do it either" with scenarios {
  with_server(() => {
    head = log_in("head")
    head_id = head.get("/accounts").text_at("accounts.0.id")
    expect head.post("/stewards", credentials("deniz")).status() == 201
    expect_refusal(set_disabled(log_in("deniz"), head_id, true), "outranked", 403)
    expect_refusal(set_disabled(head, head_id, true), "outranked", 403)
    expect head.get("/accounts").status() == 200
  })
}

test "a disabled contractor keeps their grants, and still appears in previews" with scenarios {
  with_server(() => {
    head = draw_e()
    acme = add_firm(head, "acme")
    drill(head, "A", 10, 10)
    drill(head, "B", 20, 20)
    _ = make(head, grant("g", acme, rectangle(0, 0, 50, 50), new_year(2040)))
    expect download(acme.client, "A").status() == 200

    expect set_disabled(head, acme.id, true).status() == 204
    expect head.get("/contractors/{acme.id}/grants").text_at("grants.0.id") == "g"
    expect listed(preview_of(head, revoke("g"))) == "acme -A* -B"

    expect set_disabled(head, acme.id, false).status() == 204
    expect ids_in(search_for(log_in("acme"), [all_of_e])) == "A B"
  })
}
