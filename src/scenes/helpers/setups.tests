// The districts, boreholes and grants that the scenes begin with.
import server/scenarios { TestClient }
import ./bodies { findings, Firm, grant, record, rectangle }
import ./requests { add_boreholes, add_firm, log_in, make, put_district }

// Draws two districts, which meet along x = 100, and returns the head steward.
pub fn draw_city() -> TestClient {
  head = log_in("head")
  expect put_district(head, "west", "Fatih", rectangle(0, 0, 100, 100)).status() == 204
  expect put_district(head, "east", "Üsküdar", rectangle(100, 0, 200, 100)).status() == 204
  head
}

// Adds the boreholes "a" to "e", at x = 10, 20, 30, 40 and 50 along y = 10.
pub fn drill_a_row(steward: TestClient) {
  ids: List<Text> = ["a", "b", "c", "d", "e"]
  records = List.filled_by(5, i => record(ids[i], "west", 10 * (i + 1), 10))
  expect add_boreholes(steward, records).status() == 201
}

// The district "E" is the square from (0, 0) to (100, 100). Returns the head steward.
pub fn draw_e() -> TestClient {
  head = log_in("head")
  expect put_district(head, "E", "E", rectangle(0, 0, 100, 100)).status() == 204
  head
}

// Adds a borehole to E.
pub fn drill(steward: TestClient, id: Str, x: Int, y: Int) {
  expect add_boreholes(steward, [record(id, "E", x, y)]).status() == 201
}

// Drills six boreholes in E, and licenses Acme for all but H. Returns the head steward and Acme.
pub fn survey_e() -> (TestClient, Firm) {
  head = draw_e()
  records = [
    record("A", "E", 10, 10, findings("2020-01-01", [("clay", 1200)])),
    record("B", "E", 40, 30, findings("2024-06-30", [("fill", 200), ("rock", 3000)])),
    record("C", "E", 37, 34, findings("2024-07-01", [("sand", 2000)])),
    record("D", "E", 38, 35, findings("2025-03-01", [("clay", 1999)])),
    record("F", "E", 50, 5, findings("2019-05-05", [("peat", 300), ("clay", 2500)])),
    record("H", "E", 72, 54, findings("2025-01-01", [("rock", 4000)])),
  ]

  expect add_boreholes(head, records).status() == 201
  acme = add_firm(head, "Acme")
  _ = make(head, grant("g", acme, rectangle(0, 0, 60, 100)))
  (head, acme)
}

// What any search of `survey_e` says of its district.
pub const summary_of_e =
  `[{"id":"E","name":"E","boreholes":6,"mean_depth_m":24,"main_soil":"rock"}]`

// A corridor through `survey_e`. B and H are on its line. C is exactly 5 from it, and D is 5.2.
pub const route = `"corridor":{"line":[[0,0],[80,60]],"within":5}`

// Drills A to D in E, and licenses Acme and Bora for them. Returns the head steward and the two.
pub fn share_e() -> (TestClient, Firm, Firm) {
  head = draw_e()
  for (id, x, y) in [("A", 10, 10), ("B", 40, 30), ("C", 37, 34), ("D", 38, 35)] {
    drill(head, id, x, y)
  }

  (acme, bora) = (add_firm(head, "Acme"), add_firm(head, "Bora"))
  _ = make(head, grant("g", acme, rectangle(0, 0, 60, 100)))
  _ = make(head, grant("h", bora, rectangle(0, 0, 60, 100)))
  (head, acme, bora)
}
