// The managers' routes for people: inviting them, and choosing who is a manager.
import error
import json { Json }
import server/auth
import server/http { Request, Response, Staff }
import server/members { Member }
import server/password_reset
import server/saved_state { Tx }
import server/verbs { Verbs }
import ./requests { Page, Paging }
import ./state { State, admin_role, database, manager_role }

pub fn add_routes(edit router: http.Router<Text>) {
  router.read("GET /people", list)
  router.write("POST /people", invite)
  router.write("POST /people/:id/code", replace_code)
  router.write("PUT /people/:id/role", set_role)
}

// 30 days, so that a code can go by post.
const code_lifetime = 720h

type Role = landholder | manager | admin
data PersonJson is Json { id: Text, name: Text, role: Role, has_joined: Bool }

fn person_json(member: Member) -> PersonJson {
  role: Role = if member.role >= admin_role {
    :admin
  } else if member.role >= manager_role {
    :manager
  } else {
    :landholder
  }

  PersonJson { id: member.id, name: member.name, role, has_joined: not member.invited }
}

fn list(_: Staff<Text>, paging: Paging) -> Page<PersonJson> {
  page = database.members().list(paging.from, paging.limit)
  Page { items: page.items.map(person_json), next: page.next }
}

data NewPerson is Json { name: Text }

fn invite(manager: Staff<Text>, request: Request, body: NewPerson) -> Response {
  database.write(request, manager, (state, tx) => {
    // For a name that's only invited, the library would end the code that they already hold.
    if tx.members.by_name(body.name) is not none { fail error.conflict(code: "taken") }
    issue_code(edit state, edit tx, manager, body.name)
  })
}

data CodeRequest is Json { resets_password: Bool = false }

// For a code that's lost or too old, or a forgotten password. The person keeps their inbox.
fn replace_code(manager: Staff<Text>, request: Request, id: Str, body: CodeRequest) -> Response {
  database.write(request, manager, (state, tx) => {
    person = error.found(tx.members.get(id))

    // They may have joined since the manager last looked, and would be shut out of their inbox.
    if not person.invited and not body.resets_password {
      fail error.conflict("this person has a password already", code: "has_joined")
    }

    members.set_password(edit tx, id, members.no_password(), members.as_staff(manager), database)
    issue_code(edit state, edit tx, manager, person.name)
  })
}

fn issue_code(edit state: State, edit tx: Tx, manager: Staff<Text>, name: Str) -> Response {
  code = auth.new_token()
  permission = members.as_staff(manager)
  person = password_reset.invite_by_hand(edit tx, name, code, permission, database, code_lifetime)
  state.inviters.put(person.id, tx.user_id)
  tx.mark_response_secret()
  http.json_of(201, person_json(person)).with_token("code", code)
}

type GivenRole = landholder | manager
data RoleChange is Json { role: GivenRole }

fn set_role(admin: Staff<Text>, request: Request, id: Str, body: RoleChange) -> Response {
  if admin.role < admin_role { fail error.forbidden(code: "admin_only") }
  database.write(request, admin, (state, tx) => {
    person = error.found(tx.members.get(id))

    // This is first, so that a caller who doesn't outrank them always gets its 403.
    role = if body.role is :manager { manager_role } else { 0 }
    members.set_role(edit tx, id, role, members.as_staff(admin), database)

    // Until they've joined, whoever holds the code could become the manager.
    if body.role is :manager and person.invited {
      fail error.conflict("this person has to join first", code: "not_joined")
    }

    if role != person.role { end_codes_from(edit state, id) }
    http.json_of(200, person_json(Member { ..person, role }))
  })
}

// For good, so that they don't work again if the manager gets the role back.
fn end_codes_from(edit state: State, manager_id: Str) {
  for (person, inviter) in state.inviters.all().to_list() {
    if inviter == manager_id { state.inviters.remove(person) }
  }
}
