// The routes by which stewards keep the survey.
import error
import json { Json }
import server/http { Created, Request, Response, SignedIn, Staff }
import server/verbs { Verbs }
import ./borehole { Borehole, Record }
import ./holding { all_holdings }
import ./id { Id }
import ./polygon { Outline, Polygon }
import ./redraw
import ./state { database }
import ./survey { District, Name }
import ./survey_edits

pub fn add_routes(edit router: http.Router<Text>) {
  router.read("GET /districts", list_districts)

  // Redrawing a whole city tests each borehole against each contractor's grants. A review
  // keeps a copy of them all, and catching up holds several such copies at once.
  // Only `time_limit` is a total. `cpu` limits each stretch of computing that keeps other tasks
  // from running.
  router.with(http.Options { time_limit: 5m, cpu: 60s, memory: 1 << 30 }, group => {
    group.write("PUT /districts/:id", put_district)
  })

  router.read("GET /boreholes", list_boreholes)
  router.read("GET /boreholes/:id", show_borehole)
  router.with(http.Options { max_body: 4 << 20, cpu: 2s }, group => {
    // allow(mass-assignment): a steward sets every field of a borehole
    group.write("POST /boreholes", add_boreholes)

    // allow(mass-assignment): a steward sets every field of a borehole
    group.write("PUT /boreholes/:id", correct_borehole)
  })
}

data DistrictReply { id: Text, name: Text, boundary: Outline }
data DistrictList is Json { districts: List<DistrictReply> }

fn list_districts(_: SignedIn<Text>, request: Request) -> DistrictList {
  database.read(request, state => {
    districts = state.survey.districts.all().to_list().map(((id, district)) => {
      DistrictReply { id, name: district.name, boundary: district.boundary.outline() }
    })

    DistrictList { districts }
  })
}

data NewDistrict is Json { name: Name, boundary: Outline }

fn put_district(steward: Staff<Text>, request: Request, id: Id, new: NewDistrict) -> Response {
  district = District { name: new.name, boundary: Polygon(new.boundary) }
  drawing = review_until_brief(request, id, district)
  database.write(request, steward, (state, tx) => {
    survey_edits.put_district(edit state, drawing, tx.now)
    http.empty(204)
  })
}

// A review that takes less than this leaves little to be checked while other writers wait.
const brief_review = 500ms

// Other writers wait while the store's change checks whatever was saved during the last review. So
// this catches up until a review is brief, or is no briefer than the one before.
fn review_until_brief(request: Request, id: Id, district: District) -> redraw.Drawing {
  var began_at = Clock.now(), previous_duration = forever
  var drawing = database.read(request, state => redraw.review(state, id, district, began_at))
  loop {
    duration = Clock.now() - began_at
    if duration < brief_review or duration >= previous_duration { return drawing }

    (began_at, previous_duration) = (Clock.now(), duration)
    drawing = database.read(request, state => drawing.caught_up(state, began_at))
  }
}

type BoreholePageSize = Int where 1 <= it <= 500
data BoreholeQuery is http.Query { from: Text = "", limit: BoreholePageSize = 100 }

data RecordList { boreholes: List<Record>, next: Text? }
RecordList is Json { writes_null = true }

fn list_boreholes(_: Staff<Text>, request: Request, query: BoreholeQuery) -> RecordList {
  database.read(request, state => {
    page = state.survey.page_of_records(query.from, query.limit)
    RecordList { boreholes: page.items, next: page.next }
  })
}

fn show_borehole(_: Staff<Text>, id: Id) -> Record {
  error.found(database.state().survey.record(id))
}

type Batch = List<Record> where 1 <= it.size <= 1_000
data NewBoreholes is Json { boreholes: Batch }
data Added is Json { added: Int }

// Adds all of the boreholes, or none. A refusal names the first one that's at fault.
fn add_boreholes(steward: Staff<Text>, request: Request, new: NewBoreholes) -> Response {
  database.write(request, steward, (state, tx) => {
    holdings = all_holdings(state)
    spec before = state.survey
    for i, record in new.boreholes {
      invariant state.survey.comes_from(before)

      field = "boreholes[{i}]"
      if state.survey.has_borehole(record.id) {
        fail error.with_field(error.conflict("that id is in use", code: "id_taken"), field)
      }

      borehole = record.borehole.value
      survey_edits.put_borehole(edit state, record.id, borehole, holdings, tx.now) catch refusal {
        fail error.with_field(refusal, field)
      }
    }

    Created(Added { added: new.boreholes.size }).respond()
  })
}

fn correct_borehole(steward: Staff<Text>, request: Request, id: Id, new: Borehole) -> Response {
  database.write(request, steward, (state, tx) => {
    if not state.survey.has_borehole(id) { fail error.not_found() }
    survey_edits.put_borehole(edit state, id, new, all_holdings(state), tx.now)
    http.empty(204)
  })
}
