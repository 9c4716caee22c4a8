// Who is a ranger: the roles, how a head ranger is made, and the routes with which head rangers
// choose the others.
import error
import server/http { Request, Response, Staff }
import server/members
import server/verbs { Verbs }
import ./accounts { account_id }
import ./state { database }

// Each role may do all that the lower ones may. `head_ranger_role` is the first head ranger's, and
// each later one has a higher role than those before.
pub const camper_role = 0
pub const ranger_role = 1
const head_ranger_role = 2

pub fn add_routes(edit router: http.Router<Text>) {
  router.write("PUT /rangers/:name", appoint)
  router.write("DELETE /rangers/:name", dismiss)
}

// Adds the head ranger whom the settings name, unless that name has an account. They outrank all
// who came before, since nobody can lower the highest role and accounts are never deleted.
pub fn add_head_ranger_from_env() {
  accounts = database.members()
  var role = head_ranger_role

  // For a name that has an account, `role` only decides whether the log warns that it's too low.
  if accounts.any_by_name(Env.get("RANGER_NAME") else "") is none {
    for member in accounts.list().items { role = max(role, member.role + 1) }
  }

  members.add_admin_from_env("RANGER_NAME", "RANGER_PASSWORD", database, role)
}

fn appoint(ranger: Staff<Text>, request: Request, name: Str) -> Response {
  set_role(ranger, request, name, ranger_role)
}

fn dismiss(ranger: Staff<Text>, request: Request, name: Str) -> Response {
  set_role(ranger, request, name, camper_role)
}

// `as_staff` refuses with `outranked` unless the account's role is lower than the caller's.
fn set_role(ranger: Staff<Text>, request: Request, name: Str, role: Int) -> Response {
  require_head_ranger(ranger)
  database.write(request, ranger, (_, tx) => {
    id = account_id(tx.members, name)
    members.set_role(edit tx, id, role, members.as_staff(ranger), database)
    http.empty(204)
  })
}

fn require_head_ranger(ranger: http.Staff<Text>) {
  if ranger.role < head_ranger_role { fail error.forbidden("only the head ranger may do that") }
}
