// The routes by which stewards change boundaries, and the lists of what has been downloaded.
import error
import json { Json }
import server/http { Request, Response, SignedIn, Staff }
import server/verbs { Verbs }
import ./access
import ./boundaries { Change }
import ./id { Id }
import ./preview { Preview }
import ./state { database }

pub fn add_routes(edit router: http.Router<Text>) {
  // A change for every contractor in the whole city takes seconds to list, or longer under load.
  // It has millions of entries, which is too many for a request's usual memory limit.
  router.with(http.Options { time_limit: 5m, cpu: 60s, memory: 4 << 30 }, group => {
    group.read("POST /changes/preview", preview_change)
    group.write("POST /changes", make_change)
  })

  router.read("GET /contractors/:id/downloads", list_downloads)
  router.read("GET /me/downloads", list_own_downloads)
}

data Proposal is Json { change: Change }

fn preview_change(_: Staff<Text>, request: Request, proposal: Proposal) -> Preview {
  now = Clock.now()
  database.read(request, state => preview.preview(state, proposal.change, now))
}

data Approval is Json { change: Change, fingerprint: Text }

fn make_change(steward: Staff<Text>, request: Request, approval: Approval) -> Response {
  now = Clock.now()
  reviewed = database.read(request, state => {
    preview.review(state, approval.change, approval.fingerprint, now)
  })

  database.write(request, steward, (state, tx) => {
    preview.commit(edit state, reviewed, tx.now)
    http.empty(204)
  })
}

type PageSize = Int where 1 <= it <= 1_000
data Wanted is http.Query { from: Text = "", limit: PageSize = 1_000 }

data Download { borehole: Id, first_at: Moment, still_licensed: Bool }
data DownloadList { downloads: List<Download>, next: Text? }
DownloadList is Json { writes_null = true }

fn list_downloads(_: Staff<Text>, request: Request, id: Str, wanted: Wanted) -> DownloadList {
  now = Clock.now()
  database.read(request, state => {
    if not state.contractors.has(id) { fail error.not_found() }

    page = access.list_downloads(state, id, wanted.from, wanted.limit, now)
    downloads = page.items.map(it => {
      Download { borehole: it.borehole, first_at: it.first_at, still_licensed: it.still_licensed }
    })

    DownloadList { downloads, next: page.next }
  })
}

data OwnDownloadList { downloads: List<access.Download>, next: Text? }
OwnDownloadList is Json { writes_null = true }

fn list_own_downloads(caller: SignedIn<Text>, request: Request, wanted: Wanted) -> OwnDownloadList {
  // The clock is read second, so a grant can't show a correction that was made after it expired.
  state = database.state()
  now = Clock.now()
  request.compute(() => {
    page = access.list_downloads(state, caller.id, wanted.from, wanted.limit, now)
    OwnDownloadList { downloads: page.items, next: page.next }
  })
}
