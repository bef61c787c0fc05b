// Joining by invitation, and logging in and out. Nobody signs up by themselves, since whoever took
// a landholder's name would get their notices.
import error
import json { Json }
import server/account { Password }
import server/http { Anyone, NoLimit, Request, Response, SignedIn }
import server/members { Member }
import server/password_reset
import server/saved_state { Draft }
import server/verbs { Verbs }
import ./requests { known_person }
import ./state { admin_role, database, manager_role }

pub fn add_routes(edit router: http.Router<Text>) {
  router.write("POST /logout", log_out)

  // These hash a password, so they get a longer time limit. The library limits their rate.
  router.with(members.slow, group => {
    group.write("POST /join", join)
    group.write("POST /login", log_in)
    group.write("POST /password", change_password)
  })
}

// Changes nothing if the name has been used before.
pub fn add_admin_from_env() {
  people = database.members()
  is_used = Env.get("ADMIN_NAME") is some(name) and people.by_name(name) is not none

  // For a used name, the library only warns, if that person's role is lower than this.
  role = if is_used { admin_role } else { next_admin_role(people.list().items) }
  members.add_admin_from_env("ADMIN_NAME", "ADMIN_PASSWORD", database, role)
}

fn next_admin_role(people: [Member]) -> Int {
  claim result >= admin_role
  claim every person in people { person.role < result }

  var role = admin_role
  for person in people { role = max(role, person.role + 1) }
  role
}

data Join is Json { code: Text, password: Password }
data Named is Json { name: Text }

fn join(_: Anyone<NoLimit>, request: Request, body: Join) -> Response {
  password_reset.finish(
    request,
    body.code,
    body.password,
    database,
    (Draft { state, tx }, member) => {
      // Otherwise a former manager could use a code that they'd kept to read someone's inbox.
      // Older data still has rows for those codes, so the role is checked too.
      is_from_manager = state.inviters.get(member.id) is some(inviter)
        and known_person(inviter, tx.members).role >= manager_role
      if not is_from_manager {
        fail error.forbidden("ask a manager for a new code", code: "bad_code")
      }

      http.json_of(200, Named { name: member.name })
    },
  )
}

fn log_in(_: Anyone<NoLimit>, request: Request) -> Response {
  members.log_in(request, members.login_in(request, "name"), database, (_, member) => {
    // Every admin is shown with the same role, whatever their rank.
    Member { ..member, role: min(member.role, admin_role) }.to_response()
  })
}

fn log_out(caller: SignedIn<Text>, request: Request) -> Response {
  members.log_out(request, caller, database)
}

data PasswordChange is Json { old_password: Password, new_password: Password }

fn change_password(caller: SignedIn<Text>, request: Request, body: PasswordChange) -> Response {
  members.new_password(
    request,
    caller,
    body.old_password,
    body.new_password,
    database,
    (_, member) => { http.json_of(200, Named { name: member.name }) },
  )
}
