// The routes for accounts. Nobody signs up by themselves: a steward makes each account.
import json { Json }
import server/http { Anyone, Created, NoLimit, Request, Response, SignedIn, Staff }
import server/members
import server/verbs { Verbs }
import ./state { Contractor, database }

pub fn add_routes(edit router: http.Router<Text>) {
  router.write("POST /logout", log_out)

  // These hash a password, so they get a longer time limit.
  router.with(members.slow, group => {
    group.write("POST /login", log_in)
    group.write("POST /contractors", add_contractor)
  })
}

// server/members limits how often this is called.
fn log_in(_: Anyone<NoLimit>, request: Request) -> Response {
  members.log_in_by_name(request, database)
}

fn log_out(caller: SignedIn<Text>, request: Request) -> Response {
  members.log_out(request, caller, database)
}

data NewAccount is Json { name: Text, password: Text }

fn add_contractor(steward: Staff<Text>, request: Request, new: NewAccount) -> Response {
  password = members.hash_password(new.password, database)
  database.write(request, steward, (state, tx) => {
    member = members.add_account(edit tx, new.name, password, database)
    state.contractors.insert(member.id, Contractor { name: member.name })
    Created(member.to_member()).respond()
  })
}
