// The routes by which stewards change boundaries.
import json { Json }
import server/http { Request, Staff }
import server/verbs { Verbs }
import ./boundaries { Change }
import ./preview { Preview }
import ./state { database }

pub fn add_routes(edit router: http.Router<Text>) {
  router.read("POST /changes/preview", preview_change)
}

data Proposal is Json { change: Change }

fn preview_change(_: Staff<Text>, request: Request, proposal: Proposal) -> Preview {
  now = Clock.now()
  database.read(request, state => preview.preview(state, proposal.change, now))
}
