// The accounts of the people who use the service. Nobody signs up by themselves: an admin invites
// them, and hands them a code with which they choose their password.
import json { Json }
import server/account
import server/auth
import server/http { Anyone, Created, NoLimit, Reply, Request, Response, SignedIn }
import server/members
import server/password_reset
import server/verbs { Verbs }
import ./access { Admin, Employee, Role }
import ./paging { Listing, Paging }
import ./state { database }

pub fn add_routes(edit router: http.Router<Text>) {
  router.read("GET /staff", list)
  router.write("POST /staff", invite)
  router.write("PUT /staff/:id/role", set_role)
  router.write("DELETE /staff/:id", disable)
  router.write("POST /logout", log_out)

  // These hash a password, so they get a longer time limit.
  router.with(members.slow, group => {
    group.write("POST /join", join)
    group.write("POST /login", log_in)
    group.write("POST /password", change_password)
  })
}

data PersonView is Json { id: Text, name: Text, role: Role?, is_invited: Bool, is_disabled: Bool }

fn view(member: members.Member) -> PersonView {
  PersonView {
    id: member.id,
    name: member.name,
    role: access.role_of(member.role),
    is_invited: member.invited,
    is_disabled: member.disabled,
  }
}

fn list(_: Employee, wanted: Paging) -> Listing<PersonView> {
  page = database.members().list(wanted.from, wanted.limit)
  Listing { items: page.items.map(member => view(member)), next: page.next }
}

data Invitation is Json { name: Text, role: Role }

fn invite(admin: Admin, request: Request, invitation: Invitation) -> Response {
  code = auth.new_token()
  database.write(request, admin, (_, tx) => {
    permission = access.over_invitees(admin)
    member = password_reset.invite_by_hand(edit tx, invitation.name, code, permission, database)
    members.set_role(edit tx, member.id, invitation.role.rank, permission, database)
    Created(PersonView { ..view(member), role: invitation.role }).respond().with_token("code", code)
  })
}

data NewRole is Json { role: Role }

fn set_role(admin: Admin, request: Request, id: Str, new: NewRole) -> Response {
  database.write(request, admin, (_, tx) => {
    members.set_role(edit tx, id, new.role.rank, access.over_account(admin, id), database)
    http.empty(204)
  })
}

// The account stays, so that the ledger can still say who did what.
fn disable(admin: Admin, request: Request, id: Str) -> Response {
  database.write(request, admin, (_, tx) => {
    members.disable(edit tx, id, access.over_account(admin, id), database)
    http.empty(204)
  })
}

data Joining is Json { code: Text, password: account.Password }

// The library limits the guesses at this route and the next.
fn join(_: Anyone<NoLimit>, request: Request, joining: Joining) -> Response {
  password_reset.finish(
    request,
    joining.code,
    joining.password,
    database,
    (_, _) => http.empty(204),
  )
}

fn log_in(_: Anyone<NoLimit>, request: Request) -> Response {
  members.log_in_by_name(request, database)
}

fn log_out(caller: SignedIn<Text>, request: Request) -> Response {
  members.log_out(request, caller, database)
}

data Passwords is Json { password: account.Password, new_password: account.Password }

fn change_password(caller: SignedIn<Text>, request: Request, sent: Passwords) -> Response {
  members.new_password(request, caller, sent.password, sent.new_password, database, (_, member) => {
    http.json_of(200, view(member))
  })
}
