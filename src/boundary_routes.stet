// The routes by which stewards change boundaries.
import json { Json }
import server/http { Request, Response, Staff }
import server/verbs { Verbs }
import ./boundaries { Change }
import ./preview { Preview }
import ./state { database }

pub fn add_routes(edit router: http.Router<Text>) {
  router.read("POST /changes/preview", preview_change)
  router.write("POST /changes", make_change)
}

data Proposal is Json { change: Change }

fn preview_change(_: Staff<Text>, request: Request, proposal: Proposal) -> Preview {
  now = Clock.now()
  database.read(request, state => preview.preview(state, proposal.change, now))
}

data Approval is Json { change: Change, fingerprint: Text }

fn make_change(steward: Staff<Text>, request: Request, approval: Approval) -> Response {
  now = Clock.now()
  reviewed = database.read(request, state => {
    preview.review(state, approval.change, approval.fingerprint, now)
  })

  database.write(request, steward, (state, tx) => {
    preview.commit(edit state, reviewed, tx.now)
    http.empty(204)
  })
}
