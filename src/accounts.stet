// The routes for accounts. Nobody signs up by themselves: a steward makes each account.
import json { Json }
import server/account { Password }
import server/http { Anyone, NoLimit, Request, Response, SignedIn, Staff }
import server/members
import server/verbs { Verbs }
import ./state { Contractor, database, steward_role }

pub fn add_routes(edit router: http.Router<Text>) {
  router.write("POST /logout", log_out)
  router.read("GET /accounts", list)
  router.write("PUT /accounts/:id/disabled", set_disabled)

  // These hash a password, so they get a longer time limit.
  router.with(members.slow, group => {
    group.write("POST /login", log_in)
    group.write("POST /contractors", add_contractor)
    group.write("POST /stewards", add_steward)
    group.write("POST /password", change_password)
  })
}

// server/members limits how often this is called.
fn log_in(_: Anyone<NoLimit>, request: Request) -> Response {
  members.log_in_by_name(request, database)
}

fn log_out(caller: SignedIn<Text>, request: Request) -> Response {
  members.log_out(request, caller, database)
}

data NewAccount is Json { name: Text, password: Text }

fn add_contractor(steward: Staff<Text>, request: Request, new: NewAccount) -> Response {
  password = members.hash_password(new.password, database)
  database.write(request, steward, (state, tx) => {
    member = members.add_account(edit tx, new.name, password, database)
    state.contractors.insert(member.id, Contractor { name: member.name })
    member.to_member().to_response(201)
  })
}

fn add_steward(steward: Staff<Text>, request: Request, new: NewAccount) -> Response {
  password = members.hash_password(new.password, database)
  database.write(request, steward, (_, tx) => {
    member = members.add_account(edit tx, new.name, password, database)
    members.set_role(edit tx, member.id, steward_role, members.as_staff(steward), database)
    members.Member { ..member.to_member(), role: steward_role }.to_response(201)
  })
}

// A member as `to_response` sends one. A Member's own JSON is its saved form, with other names.
data Account {
  id: Text,
  name: Text,
  role: Int,
  disabled: Bool,
  invited: Bool,
  guest: Bool,
  unconfirmed: Bool,
}

data Accounts is Json { accounts: List<Account> }

fn list(_: Staff<Text>) -> Accounts {
  accounts = database.members().list().items.map(member => {
    members.Member { id, name, role, disabled, invited, guest, unconfirmed } = member
    Account { id, name, role, disabled, invited, guest, unconfirmed }
  })

  Accounts { accounts }
}

data Switch is Json { disabled: Bool }

// Accounts are disabled and never removed, so that what they downloaded stays on record.
fn set_disabled(steward: Staff<Text>, request: Request, id: Str, switch: Switch) -> Response {
  database.write(request, steward, (_, tx) => {
    if switch.disabled {
      members.disable(edit tx, id, members.as_staff(steward), database)
    } else {
      members.enable(edit tx, id, members.as_staff(steward), database)
    }

    http.empty(204)
  })
}

data PasswordChange is Json { old_password: Password, new_password: Password }

fn change_password(caller: SignedIn<Text>, request: Request, change: PasswordChange) -> Response {
  PasswordChange { old_password, new_password } = change
  members.new_password(request, caller, old_password, new_password, database, (_, member) => {
    member.to_response()
  })
}
