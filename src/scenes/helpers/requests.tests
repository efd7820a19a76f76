// The requests that the scenes send, each in one place.
import json
import server/scenarios { anonymous, as_user, Reply, TestClient }
import ./bodies { credentials, Firm, window }
import ./replies { downloads_in, ids_in, listed }

pub fn log_in(name: Str) -> TestClient {
  as_user(name).with_login(anonymous().post("/login", credentials(name)))
}

pub fn add_firm(steward: TestClient, name: Str) -> Firm {
  id = steward.post("/contractors", credentials(name)).text_at("id")
  Firm { id, client: log_in(name) }
}

pub fn set_disabled(steward: TestClient, account: Str, is_disabled: Bool) -> Reply {
  steward.put("/accounts/{account}/disabled", "\{\"disabled\":{is_disabled}}")
}

pub fn put_district(steward: TestClient, id: Str, name: Str, boundary: Str) -> Reply {
  steward.put("/districts/{id}", "\{\"name\":\"{name}\",\"boundary\":{boundary}}")
}

pub fn add_boreholes(steward: TestClient, records: [Text]) -> Reply {
  steward.post("/boreholes", "\{\"boreholes\":[{records.join(",")}]}")
}

// Replaces the record that has this one's id. The id goes in the path, and not in the body.
pub fn correct(steward: TestClient, corrected: Str) -> Reply {
  id = json.parse(corrected).at("id").text() catch _ { panic("that is no record") }
  steward.put("/boreholes/{id}", corrected.replace("\"id\":\"{id}\",", ""))
}

pub fn preview_of(steward: TestClient, change: Str) -> Reply {
  steward.post("/changes/preview", "\{\"change\":{change}}")
}

pub fn approve(steward: TestClient, change: Str, previewed: Reply) -> Reply {
  steward.post(
    "/changes",
    "\{\"change\":{change},\"fingerprint\":{previewed.json_at("fingerprint")}}",
  )
}

// Previews the change and makes it, and returns what was listed.
pub fn make(steward: TestClient, change: Str) -> Text {
  previewed = preview_of(steward, change)
  expect approve(steward, change, previewed).status() == 204
  listed(previewed)
}

pub fn search_for(client: TestClient, members: [Text]) -> Reply {
  client.post("/search", "\{{members.join(",")}}")
}

pub fn look_for(client: TestClient, members: [Text]) -> Reply {
  client.post("/look", "\{{members.join(",")}}")
}

// The ids of all the records that a search of the whole city returns.
pub fn visible_to(firm: Firm) -> Text { ids_in(search_for(firm.client, [window(0, 0, 200, 100)])) }

pub fn download(client: TestClient, id: Str) -> Reply {
  client.post("/boreholes/{id}/download", "")
}

pub fn download_all(client: TestClient, ids: [Text]) -> Reply {
  client.post("/downloads", "\{\"ids\":{json.encode(ids)}}")
}

pub fn own_list(firm: Firm) -> Reply { firm.client.get("/me/downloads") }

// Follows a list through its pages, of which all but the last have to be full.
pub fn pages_of(client: TestClient, path: Str, field: Str, page_size: Int) -> List<Reply> {
  var pages = List<Reply>(), from = ""
  loop {
    page = client.get("{path}?limit={page_size}&from={from}")
    pages.push(page)
    if page.json_at("next") == "null" { return pages }
    expect page.int_at("{field}.size") == page_size
    from = page.text_at("next")
  }
}

// A steward's list of what the firm has downloaded, as `downloads_in` writes it.
pub fn downloads_of(steward: TestClient, firm: Firm, page_size: Int = 2) -> Text {
  pages = pages_of(steward, "/contractors/{firm.id}/downloads", "downloads", page_size)
  pages.map(page => downloads_in(page)).join(" ")
}

// The firm's own list of the same.
pub fn own_downloads_of(firm: Firm, page_size: Int) -> Text {
  pages = pages_of(firm.client, "/me/downloads", "downloads", page_size)
  pages.map(page => downloads_in(page)).join(" ")
}
