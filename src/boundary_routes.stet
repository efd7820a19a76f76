// The routes by which stewards change the boundaries, and those that show them as they stand.
import error
import json { Json }
import server/http { Request, Response, SignedIn, Staff }
import server/verbs { Verbs }
import ./boundaries { Change }
import ./id { Id }
import ./license { Grant }
import ./polygon { Outline }
import ./preview { Preview }
import ./state { database }

pub fn add_routes(edit router: http.Router<Text>) {
  // A change for every contractor in the whole city takes seconds to list, or longer under load.
  // It has millions of entries, which is too many for a request's usual memory limit.
  // Only `time_limit` is a total. `cpu` limits each stretch of computing that keeps other tasks
  // from running.
  router.with(http.Options { time_limit: 5m, cpu: 60s, memory: 4 << 30 }, group => {
    group.read("POST /changes/preview", preview_change)
    group.write("POST /changes", make_change)
  })

  router.read("GET /me/grants", list_own_grants)
  router.read("GET /contractors/:id/grants", list_grants)
  router.read("GET /patches", list_patches)
}

data Proposal is Json { change: Change }

fn preview_change(_: Staff<Text>, request: Request, proposal: Proposal) -> Preview {
  now = Clock.now()
  database.read(request, state => preview.preview(state, proposal.change, now))
}

data Approval is Json { change: Change, fingerprint: Text }

fn make_change(steward: Staff<Text>, request: Request, approval: Approval) -> Response {
  now = Clock.now()
  reviewed = database.read(request, state => {
    preview.review(state, approval.change, approval.fingerprint, now)
  })

  database.write(request, steward, (state, tx) => {
    preview.commit(edit state, reviewed, tx.now)
    http.empty(204)
  })
}

data GrantReply { id: Id, area: Outline, trims: List<Outline>, expires_at: Moment, expired: Bool }
data GrantList is Json { grants: List<GrantReply> }

fn list_own_grants(caller: SignedIn<Text>, request: Request) -> GrantList {
  now = Clock.now()
  database.read(request, state => grant_list(state.boundaries.grants_of(caller.id), now))
}

fn list_grants(_: Staff<Text>, request: Request, id: Str) -> GrantList {
  now = Clock.now()
  database.read(request, state => {
    if not state.contractors.has(id) { fail error.not_found() }
    grant_list(state.boundaries.grants_of(id), now)
  })
}

fn grant_list(grants: [(Id, Grant)], now: Moment) -> GrantList {
  GrantList {
    grants: grants.map(((id, grant)) => GrantReply {
      id,
      area: grant.area.outline(),
      trims: grant.trims.map(trim => trim.outline()),
      expires_at: grant.expires_at,
      expired: not grant.is_live(now),
    }),
  }
}

data PatchReply { id: Id, contractor: Text?, area: Outline }
data PatchList is Json { patches: List<PatchReply> }

// This is only for stewards, since a patch that's drawn around a borehole shows where it is.
fn list_patches(_: Staff<Text>, request: Request) -> PatchList {
  database.read(request, state => {
    patches = state.boundaries.patches.all().to_list().map(((id, patch)) => {
      PatchReply { id, contractor: patch.contractor, area: patch.area.outline() }
    })

    PatchList { patches }
  })
}
