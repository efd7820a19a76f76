// The routes by which contractors get records. They're writes, since each record that's sent is
// saved as downloaded.
import error
import json { Json }
import server/http { Request, Response, SignedIn }
import server/rules
import server/verbs { Verbs }
import ./access
import ./borehole { Record }
import ./grid { Rectangle }
import ./id { Id }
import ./state { database }
import ./tally { Summary }

pub fn add_routes(edit router: http.Router<Text>) {
  router.write("POST /search", search)
  router.write("POST /boreholes/:id/download", download)
}

type PageSize = Int where 1 <= it <= 200
data Search is Json { window: Rectangle, after: Id? = none, limit: PageSize = 100 }

data Results { boreholes: List<Record>, next: Id?, districts: List<Summary> }
Results is Json { writes_null = true }

fn search(caller: SignedIn<Text>, request: Request, wanted: Search) -> Response {
  Search { window, after, limit } = wanted
  now = Clock.now()

  // The scan is done as a read, so that it doesn't hold up other writers.
  (found, districts) = database.read(request, state => {
    (access.find(state, caller.id, window, after, limit + 1, now), state.survey.summaries(window))
  })

  next: Id? = if found.size > limit { found[limit - 1] } else { none }
  database.write(request, as_contractor(caller), (state, tx) => {
    boreholes = access.hand_over(edit state, tx, found.first_items(limit))
    http.json_of(200, Results { boreholes, next, districts })
  })
}

// An unlicensed borehole gets the same 404 as one that doesn't exist.
fn download(caller: SignedIn<Text>, request: Request, id: Id) -> Response {
  database.write(request, as_contractor(caller), (state, tx) => {
    records = access.hand_over(edit state, tx, [id])
    http.json_of(200, error.found(records.first()))
  })
}

// This ignores any idempotency key, since a stored reply would outlast the license for it.
fn as_contractor(caller: SignedIn<Text>) -> rules.Actor<Text> {
  rules.caller(caller).ignore_idempotency_key()
}
