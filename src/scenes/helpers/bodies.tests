// The JSON that the scenes send, and the contractors that it names.
import json
import server/scenarios { TestClient }

// A contractor who is signed in.
pub data Firm { id: Text, client: TestClient }

pub fn credentials(name: Str) -> Text {
  json.object().put("name", name).put("password", "{name} password").finish()
}

// The outline of a rectangle, as JSON.
pub fn rectangle(min_x: Int, min_y: Int, max_x: Int, max_y: Int) -> Text {
  json.encode([(min_x, min_y), (max_x, min_y), (max_x, max_y), (min_x, max_y)])
}

// All of the square from (0, 0) to (100, 100) but that last corner.
pub const nicked = "[[0,0],[100,0],[100,99],[99,100],[0,100]]"

// What a record says was found, as JSON members.
pub const usual_findings = `"drilled_on":"2026-05-04","groundwater_cm":420,"layers":[`
  + `{"soil":"fill","bottom_cm":150},{"soil":"clay","bottom_cm":1200,"description":"stiff"}]`

// Other findings, with none of the optional fields. Each layer is a soil and its bottom.
pub fn findings(date: Str, layers: [(Text, Int)]) -> Text {
  strata = layers.map(((soil, bottom)) => "\{\"soil\":\"{soil}\",\"bottom_cm\":{bottom}}")
  "\"drilled_on\":\"{date}\",\"layers\":[{strata.join(",")}]"
}

// A record, exactly as the server sends it back.
pub fn record(id: Str, district: Str, x: Int, y: Int, found: Str = usual_findings) -> Text {
  "\{\"id\":\"{id}\",\"district\":\"{district}\",\"position\":\{\"x\":{x},\"y\":{y}},{found}}"
}

// A search's members are written without their braces, so that they can be combined.
pub fn window(min_x: Int, min_y: Int, max_x: Int, max_y: Int) -> Text {
  "\"window\":\{\"min_x\":{min_x},\"min_y\":{min_y},\"max_x\":{max_x},\"max_y\":{max_y}}"
}

pub const all_of_e = window(0, 0, 100, 100)

pub fn corridor(line: [(Int, Int)], within: Int) -> Text {
  "\"corridor\":\{\"line\":{json.encode(line)},\"within\":{within}}"
}

// A scene begins on 2027-03-01, so this is a month later.
pub const april = "2027-04-01T00:00:00Z"

pub fn new_year(year: Int) -> Text { "{year}-01-01T00:00:00Z" }

pub fn change_of(kind: Str, fields: [(Text, Text)], shape: Str = "") -> Text {
  members = fields.map(((name, value)) => ",{json.quote(name)}:{json.quote(value)}").join("")
  "\{\"type\":\"{kind}\"{members}{shape}}"
}

pub fn grant(id: Str, firm: Firm, area: Str, expiry: Str = april) -> Text {
  change_of(
    "grant",
    [("id", id), ("contractor", firm.id), ("expires_at", expiry)],
    ",\"area\":{area}",
  )
}

pub fn trim(id: Str, keep: Str) -> Text { change_of("trim", [("grant", id)], ",\"keep\":{keep}") }

pub fn set_expiry(id: Str, expiry: Str) -> Text {
  change_of("set_expiry", [("grant", id), ("expires_at", expiry)])
}

pub fn revoke(id: Str) -> Text { change_of("revoke", [("grant", id)]) }

pub fn withdraw(id: Str, firm: Firm?, area: Str) -> Text {
  var fields: List<(Text, Text)> = [("id", id)]
  if firm is some(only) { fields.push(("contractor", only.id)) }
  change_of("withdraw", fields, ",\"area\":{area}")
}

pub fn restore(id: Str) -> Text { change_of("restore", [("patch", id)]) }
