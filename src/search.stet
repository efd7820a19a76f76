// The routes by which contractors get records. They're writes, since each record that's sent is
// saved as downloaded, or as looked at. None uses `database.write`, which would store the reply for
// a repeated idempotency key and so let it outlast the license.
import error
import json { Json }
import time
import server/http { Request, SignedIn }
import server/rules
import server/verbs { Verbs }
import ./access { Delivery, Page, Search, SearchPageSize }
import ./borehole { Depth, Record, Sighting, Soil }
import ./corridor { Corridor, Line }
import ./criteria { any_borehole, Criteria }
import ./grid { Distance, Rectangle }
import ./id { Id }
import ./polygon { Outline, Polygon }
import ./shape { Shape }
import ./state { database }
import ./tally { Summary }

pub fn add_routes(edit router: http.Router<Text>) {
  // A page of the largest records takes longer to encode than the usual limit allows, and so does a
  // scan of a whole city along the longest line.
  router.with(http.Options { cpu: 10s }, group => {
    group.write("POST /search", search)
    group.write("POST /look", look)
    group.write("POST /downloads", download_selection)
  })

  router.write("POST /boreholes/:id/download", download)
}

type Soils = List<Soil> where not it.is_empty(), "can't be empty"
data CorridorBody { line: Line, within: Distance }

data SearchBody is Json {
  window: Rectangle? = none,
  area: Outline? = none,
  corridor: CorridorBody? = none,
  min_depth_cm: Depth? = none,
  soils: Soils? = none,
  drilled_since: time.Date? = none,
  after: Id? = none,
  limit: SearchPageSize = 100,
}

fn SearchBody.to_search(self) -> Search {
  shape: Shape = match (@window, @area, @corridor) {
    (some(window), none, none) => :window(window)
    (none, some(outline), none) => :area(Polygon(outline))
    (none, none, some(corridor)) => :corridor(Corridor(corridor.line, corridor.within))
    else => fail error.bad_request("a search takes exactly one of window, area and corridor")
  }

  criteria = Criteria {
    shape,
    min_depth_cm: @min_depth_cm,
    soils: @soils.map(soils => Set.of(soils)),
    drilled_since: @drilled_since,
  }

  Search { criteria, after: @after, limit: @limit }
}

data Results { boreholes: List<Record>, next: Id?, districts: List<Summary> }
Results is Json { writes_null = true }

fn search(caller: SignedIn<Text>, request: Request, body: SearchBody) -> Results {
  wanted = body.to_search()
  page = look_up(caller, request, wanted)
  boreholes = hand_over(caller, page.ids, wanted.criteria)
  Results { boreholes, next: page.next, districts: page.districts }
}

data Sightings { boreholes: List<Sighting>, next: Id?, districts: List<Summary> }
Sightings is Json { writes_null = true }

fn look(caller: SignedIn<Text>, request: Request, body: SearchBody) -> Sightings {
  wanted = body.to_search()
  page = look_up(caller, request, wanted)
  boreholes = database.change(rules.caller(caller), (state, tx) => {
    access.show(edit state, tx, page.ids, wanted.criteria)
  })

  Sightings { boreholes, next: page.next, districts: page.districts }
}

// The scan is done as a read, so that it doesn't hold up other writers.
fn look_up(caller: SignedIn<Text>, request: Request, wanted: Search) -> Page {
  now = Clock.now()
  database.read(request, state => access.look_up(state, caller.id, wanted, now))
}

// An unlicensed borehole gets the same 404 as one that doesn't exist.
fn download(caller: SignedIn<Text>, id: Id) -> Record {
  error.found(hand_over(caller, [id], any_borehole).first())
}

type Ids = List<Id> where 1 <= it.size <= 200, "must be 1 to 200 ids"
data Selection is Json { ids: Ids }

fn download_selection(caller: SignedIn<Text>, selection: Selection) -> Delivery {
  database.change(
    rules.caller(caller),
    (state, tx) => access.deliver(edit state, tx, selection.ids),
  )
}

fn hand_over(caller: SignedIn<Text>, ids: [Id], criteria: Criteria) -> List<Record> {
  database.change(
    rules.caller(caller),
    (state, tx) => access.hand_over(edit state, tx, ids, criteria),
  )
}
