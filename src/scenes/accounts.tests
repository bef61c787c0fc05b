// Invitations, codes, passwords and the role of manager.
import tasks
import server/scenarios { anonymous, day, wait }
import /src/main { with_server }
import ./api {
  announce, give_role, ids_by_name, inbox, invite, is_conflict, join, joined, log_in, new_code,
  new_manager, reset, try_login,
}
import ./bodies { lift }
import ./farm { Farm, one_field, squares, with_farm }

with scenarios

test "a code works once, for 30 days, and a name is invited once" {
  with_server(() => {
    admin = log_in("admin")
    (ann, bob) = (invite(admin, "ann"), invite(admin, "bob"))
    expect invite(admin, "Ann").status() == 409
    wait(day * 29)
    expect join(ann, "ann password").text_at("name") == "ann"
    expect join(ann, "another password").status() == 403
    expect invite(log_in("ann"), "cy").status() == 403
    wait(day * 2)
    expect join(bob, "bob password").status() == 403

    manager = log_in("admin")
    people = manager.get("/people")
    expect people.json_at("items.1.has_joined") == "true"
    expect people.json_at("items.2.has_joined") == "false"
    expect join(new_code(manager, bob.text_at("id")), "bob password").status() == 200
  })
}

test "a new code ends the old password and its sessions" {
  with_server(() => {
    admin = log_in("admin")
    ann = joined(admin, "ann")
    id = ids_by_name(admin)["ann"]
    expect reset(anonymous(), id).status() == 401
    expect reset(ann, id).status() == 403
    expect new_code(admin, id).status() == 409
    invitation = reset(admin, id)
    expect invitation.text_at("id") == id
    expect ann.post("/logout", "").status() == 401
    expect join(invitation, "ann password").status() == 200

    change = `{"old_password":"ann password","new_password":"a better password"}`
    session = log_in("ann")
    expect session.post("/logout", "").status() == 204
    expect session.get("/inbox").status() == 401
    expect log_in("ann").post("/password", change).status() == 200
    login = anonymous().post("/login", `{"name":"ann","password":"a better password"}`)
    expect login.status() == 200
  })
}

test "a new code ends the one before it, and the person keeps their inbox" {
  with_farm(squares, Farm { admin, .. } => {
    _ = announce(admin, lift.at(0, 50))
    (manager, _) = new_manager(admin, "max")
    id = ids_by_name(admin)["ann"]
    first = reset(manager, id)
    second = new_code(admin, id)
    expect join(first, "the manager's choice").status() == 403
    expect join(second, "ann password").status() == 200
    expect join(first, "the manager's choice").status() == 403
    expect inbox(log_in("ann")) == ["affected a"]
  })
}

test "when joining races with a new code, just one of them works" {
  with_server(() => {
    admin = log_in("admin")
    invitation = invite(admin, "ann")
    statuses = simulate(only: [], () => tasks.map_index(2, i => match i {
      0 => join(invitation, "ann password").status()
      else => new_code(admin, invitation.text_at("id")).status()
    }))

    expect statuses == [200, 409] or statuses == [403, 201]
    expect try_login("ann").status() == if statuses[0] == 200 { 200 } else { 401 }
  })
}

test "only the admin makes managers, and a manager can't take over the admin" {
  with_server(() => {
    admin = log_in("admin")
    invitation = invite(admin, "max")
    max_id = invitation.text_at("id")
    expect give_role(admin, max_id, "manager").status() == 409
    _ = join(invitation, "max password")
    expect log_in("max").get("/people").status() == 403
    expect give_role(admin, max_id, "manager").text_at("role") == "manager"

    manager = log_in("max")
    _ = joined(manager, "ann")
    ids = ids_by_name(manager)
    expect give_role(manager, ids["ann"], "manager").status() == 403
    expect reset(manager, ids["admin"]).status() == 403

    expect give_role(admin, max_id, "landholder").status() == 200
    expect manager.get("/people").status() == 403
  })
}

test "only someone of a higher role can take over an account" {
  // Ann and Bob are landholders, and Max and Mel are managers.
  caller = each("ann", "max", "admin")
  target = each("ann", "bob", "max", "mel", "admin")
  is_allowed = match (caller, target) {
    ("max", "ann" | "bob") | ("admin", "ann" | "bob" | "max" | "mel") => true
    else => false
  }

  with_server(() => {
    admin = log_in("admin")
    for name in ["ann", "bob"] { _ = joined(admin, name) }
    for name in ["max", "mel"] { _ = new_manager(admin, name) }
    (id, session) = (ids_by_name(admin)[target], log_in(target))
    expect reset(anonymous(), id).status() == 401

    reply = reset(log_in(caller), id)
    expect reply.status() == if is_allowed { 201 } else { 403 }
    expect session.get("/inbox").status() == if is_allowed { 401 } else { 200 }
    expect try_login(target).status() == if is_allowed { 401 } else { 200 }
  })
}

test "a manager's unused codes end with their role" {
  with_server(() => {
    admin = log_in("admin")
    (manager, max_id) = new_manager(admin, "max")
    invitation = invite(manager, "ann")
    _ = give_role(admin, max_id, "landholder")
    expect join(invitation, "ann password").status() == 403
    replacement = new_code(admin, invitation.text_at("id"))
    expect join(replacement, "ann password").status() == 200
  })
}

test "a code that ended with its manager's role doesn't come back with the role" {
  with_server(() => {
    admin = log_in("admin")
    (manager, max_id) = new_manager(admin, "max")
    invitation = invite(manager, "ann")
    expect give_role(admin, max_id, "landholder").status() == 200
    expect give_role(admin, max_id, "manager").status() == 200
    expect join(invitation, "a thief's password").status() == 403
  })
}

type CodeStep = demote_max | promote_max | code_from_max | code_from_admin

test "a code works just if its maker has been a manager ever since" {
  set_time_limit(120s)
  steps = [each(CodeStep.all), each(CodeStep.all), each(CodeStep.all)]
  with_server(() => {
    admin = log_in("admin")
    (manager, max_id) = new_manager(admin, "max")
    var latest = invite(manager, "ann"), is_from_max = true, has_role = true, has_ended = false
    id = latest.text_at("id")
    for step in steps {
      match step {
        :demote_max => {
          expect give_role(admin, max_id, "landholder").status() == 200
          has_role = false
          if is_from_max { has_ended = true }
        }
        :promote_max => {
          expect give_role(admin, max_id, "manager").status() == 200
          has_role = true
        }
        :code_from_max if not has_role => expect new_code(manager, id).status() == 403
        :code_from_max | :code_from_admin => {
          is_from_max = step is :code_from_max
          latest = if is_from_max { new_code(manager, id) } else { new_code(admin, id) }
          has_ended = false
        }
      }
    }

    expect join(latest, "ann password").status() == if has_ended { 403 } else { 200 }
  })
}

// This is a limit that the owner has accepted (README.md).
test "a password that was set with a manager's code outlasts that manager's role" {
  with_farm(squares, Farm { admin, .. } => {
    (manager, max_id) = new_manager(admin, "max")
    id = ids_by_name(admin)["ann"]
    expect join(reset(manager, id), "ann password").status() == 200
    expect give_role(admin, max_id, "landholder").status() == 200
    _ = announce(admin, lift.at(0, 50))
    session = log_in("ann")
    expect inbox(session) == ["affected a"]

    expect reset(admin, id).status() == 201
    expect session.get("/inbox").status() == 401
  })
}

test "a refusal of a name, a code or a role says why" {
  with_farm(one_field, Farm { admin, .. } => {
    ids = ids_by_name(admin)
    expect is_conflict(invite(admin, "ann"), "taken")
    expect is_conflict(new_code(admin, ids["ann"]), "has_joined")
    expect is_conflict(give_role(admin, ids["bob"], "manager"), "not_joined")

    expect give_role(admin, ids["ann"], "manager").status() == 200
    refusal = give_role(log_in("ann"), ids["bob"], "landholder")
    expect refusal.status() == 403 and refusal.text_at("error") == "admin_only"
  })
}
