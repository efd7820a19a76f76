// The routes by which contractors search.
import json { Json }
import server/http { Request, SignedIn }
import server/verbs { Verbs }
import ./grid { Rectangle }
import ./state { database }
import ./tally { Summary }

pub fn add_routes(edit router: http.Router<Text>) { router.write("POST /search", search) }

data Search is Json { window: Rectangle }
data Results is Json { districts: List<Summary> }

fn search(_: SignedIn<Text>, request: Request, wanted: Search) -> Results {
  database.read(request, state => Results { districts: state.survey.summaries(wanted.window) })
}
