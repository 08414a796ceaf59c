// Signing up, logging in and leaving, and the roles that an admin gives out.
import error
import json { Json }
import settings
import server/account
import server/http { Anyone, NoLimit, Request, Response, SignedIn, Staff }
import server/members
import server/verbs { Verbs }
import ./access { JoinPolicy, Role }
import ./paging { Listing, Paging }
import ./state { database, State }

pub fn add_routes(edit router: http.Router<Text>) {
  router.write("POST /logout", log_out)
  router.read("GET /members", list)
  router.write("PUT /members/:id/role", set_role)
  router.write("DELETE /members/:id", remove)

  // These hash a password, so they get a longer time limit.
  router.with(members.slow, group => {
    group.write("POST /join", join)
    group.write("POST /login", log_in)
    group.write("DELETE /me", leave)
  })

  members.on_removed(edit router, database, State.remove_member)
}

// server/members limits the rate of these two itself.
fn join(_: Anyone<NoLimit>, request: Request) -> Response {
  claim before members.sign_up_by_name(_, _) { JoinPolicy.admits returned true }

  // This comes first, so that a stranger doesn't learn which names are taken.
  if not settings.Given<JoinPolicy>.get().admits(request) {
    fail error.forbidden("Joining needs the right Join-Code header.", code: "join_code")
  }

  members.sign_up_by_name(request, database)
}

fn log_in(_: Anyone<NoLimit>, request: Request) -> Response {
  members.log_in_by_name(request, database)
}

fn log_out(caller: SignedIn<Text>, request: Request) -> Response {
  members.log_out(request, caller, database)
}

// Ten minutes after logging in, a member has to send their password to do this.
fn leave(caller: SignedIn<Text>, request: Request) -> Response {
  password = account.password_if_sent(request)
  members.delete_account(request, caller, password, database, password_grace: 600s)
}

fn list(_: Staff<Text>, wanted: Paging) -> Listing<MemberView> {
  page = database.members().list(wanted.cursor, wanted.limit)
  Listing { items: page.items.map(member => view(member)), next: page.next }
}

data MemberView is Json { id: Text, name: Text, role: Role }

fn view(member: members.Member) -> MemberView {
  role = Role.all.first_where(each => each.rank == member.role) else panic("every rank is a Role's")
  MemberView { id: member.id, name: member.name, role }
}

data NewRole is Json { role: Role }

fn set_role(by: Staff<Text>, request: Request, id: Str, new: NewRole) -> Response {
  database.write(request, by, (_, tx) => {
    members.set_role(edit tx, id, new.role.rank, access.permission_over(tx, by, id), database)
    http.empty(204)
  })
}

fn remove(by: Staff<Text>, request: Request, id: Str) -> Response {
  database.write(request, by, (_, tx) => {
    members.remove_account(edit tx, id, access.permission_over(tx, by, id), database)
    http.empty(204)
  })
}
