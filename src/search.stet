// The routes by which contractors get records. They're writes, since each record that's sent is
// saved as downloaded.
import error
import json { Json }
import server/http { Request, SignedIn }
import server/rules
import server/verbs { Verbs }
import ./access { Search }
import ./borehole { Record }
import ./grid { Rectangle, whole_grid }
import ./id { Id }
import ./state { database }
import ./tally { Summary }

pub fn add_routes(edit router: http.Router<Text>) {
  // A page of the largest records takes longer to encode than the usual limit allows.
  router.with(http.Options { cpu: 10s }, group => group.write("POST /search", search))
  router.write("POST /boreholes/:id/download", download)
}

data Results { boreholes: List<Record>, next: Id?, districts: List<Summary> }
Results is Json { writes_null = true }

fn search(caller: SignedIn<Text>, request: Request, wanted: Search) -> Results {
  now = Clock.now()

  // The scan is done as a read, so that it doesn't hold up other writers.
  page = database.read(request, state => access.look_up(state, caller.id, wanted, now))
  boreholes = hand_over(caller, page.ids, wanted.window)
  Results { boreholes, next: page.next, districts: page.districts }
}

// An unlicensed borehole gets the same 404 as one that doesn't exist.
fn download(caller: SignedIn<Text>, id: Id) -> Record {
  error.found(hand_over(caller, [id], whole_grid).first())
}

// This isn't a `database.write`, which would store the reply for a repeated idempotency key and so
// let it outlast the license.
fn hand_over(caller: SignedIn<Text>, ids: [Id], window: Rectangle) -> List<Record> {
  database.change(
    rules.caller(caller),
    (state, tx) => access.hand_over(edit state, tx, ids, window),
  )
}
