// The routes that list what a contractor has downloaded. src/search.stet has those that download.
import error
import json { Json }
import server/http { Request, SignedIn, Staff }
import server/verbs { Verbs }
import ./access { Download }
import ./id { Id }
import ./state { database }

pub fn add_routes(edit router: http.Router<Text>) {
  router.read("GET /contractors/:id/downloads", list_downloads)
  router.read("GET /me/downloads", list_own_downloads)
}

type DownloadPageSize = Int where 1 <= it <= 1_000
data DownloadQuery is http.Query { from: Text = "", limit: DownloadPageSize = 1_000 }

// A steward's list leaves out the positions.
data UnplacedDownload { borehole: Id, first_at: Moment, still_licensed: Bool }
data DownloadList { downloads: List<UnplacedDownload>, next: Text? }
DownloadList is Json { writes_null = true }

fn list_downloads(_: Staff<Text>, request: Request, id: Str, query: DownloadQuery) -> DownloadList {
  now = Clock.now()
  database.read(request, state => {
    if not state.contractors.has(id) { fail error.not_found() }

    page = access.list_downloads(state, id, query.from, query.limit, now)
    downloads = page.items.map(it => {
      UnplacedDownload {
        borehole: it.borehole,
        first_at: it.first_at,
        still_licensed: it.still_licensed,
      }
    })

    DownloadList { downloads, next: page.next }
  })
}

data OwnDownloadList { downloads: List<Download>, next: Text? }
OwnDownloadList is Json { writes_null = true }

fn list_own_downloads(
  caller: SignedIn<Text>,
  request: Request,
  query: DownloadQuery,
) -> OwnDownloadList {
  // The clock is read second, so a grant can't show a correction that was made after it expired.
  state = database.state()
  now = Clock.now()
  request.compute(() => {
    page = access.list_downloads(state, caller.id, query.from, query.limit, now)
    OwnDownloadList { downloads: page.items, next: page.next }
  })
}
