// How admins are added and ranked, and how one shuts out another.
import tasks
import server/scenarios { TestClient, checkpoint }
import /src/main { restart_with_admin, with_admins, with_old_release, with_server }
import ./api {
  give_role, ids_by_name, invite, join, joined, log_in, new_manager, one_by_one, reset, try_login,
}

with scenarios

// Everyone's, in the order that they were added.
fn roles(admin: TestClient) -> List<Text> { one_by_one(admin, "/people?", "role") }

test "a newer admin can demote an older one, whose codes end, and no restart undoes it" {
  role = each("landholder", "manager")
  with_admins(["first"], () => {
    first = log_in("first")
    invitation = invite(first, "cyd")
    restart_with_admin("second")
    second = log_in("second")
    ids = ids_by_name(second)
    for caller in [first, second] {
      expect give_role(caller, ids["second"], role).status() == 403
      expect reset(caller, ids["second"]).status() == 403
    }

    expect give_role(second, ids["first"], role).status() == 200
    expect first.get("/works").status() == if role == "manager" { 200 } else { 403 }
    expect join(invitation, "cyd password").status() == 403
    for name in ["first", "FIRST"] {
      restart_with_admin(name)
      expect roles(second) == [role, "landholder", "admin"]
    }
  })
}

test "a newer admin can reset an older one, and no restart changes a rank or undoes it" {
  with_admins(["first", "second", "third", "first"], () => {
    (first, second, third) = (log_in("first"), log_in("second"), log_in("third"))
    ids = ids_by_name(first)
    expect roles(first) == ["admin", "admin", "admin"]
    for name in ["first", "second", "third"] { expect try_login(name).int_at("role") == 2 }
    expect reset(second, ids["third"]).status() == 403
    for name in ["second", "third"] { expect reset(first, ids[name]).status() == 403 }

    invitation = reset(third, ids["second"])
    expect invitation.status() == 201
    expect try_login("second").status() == 401 and second.get("/works").status() == 401
    restart_with_admin("second")
    expect try_login("second").status() == 401

    // They come back with the rank that they had.
    expect join(invitation, "second password").status() == 200
    expect reset(log_in("second"), ids["third"]).status() == 403
    expect reset(log_in("second"), ids["first"]).status() == 201
  })
}

test "starting with the name of a landholder, a manager or someone invited adds no admin" {
  with_server(() => {
    admin = log_in("admin")
    _ = joined(admin, "ann")
    _ = new_manager(admin, "max")
    _ = invite(admin, "cyd")
    for name in ["ann", "max", "cyd"] {
      restart_with_admin(name)
      expect roles(admin) == ["admin", "landholder", "manager", "landholder"]
    }

    expect try_login("cyd").status() == 401
  })
}

test "starting with an old name logs a warning just if it isn't an admin's" {
  with_admins(["first", "second", "third"], () => {
    third = log_in("third")
    expect give_role(third, ids_by_name(third)["first"], "manager").status() == 200
    for name in ["first", "second", "third"] {
      since = checkpoint()
      restart_with_admin(name)
      expect since.was_logged("no working admin has the admin's name") == (name == "first")
    }
  })
}

test "an admin can demote or reset just the older admins, even one who's been reset" {
  names: List<Str> = ["first", "second", "third", "fourth"]
  (caller, target) = (each(0..3), each(0..3))
  was_reset = caller != target and each(false, true)
  action = each("landholder", "manager", "reset")
  with_admins(names, () => {
    (admin, newest) = (log_in(names[caller]), log_in("fourth"))
    id = ids_by_name(newest)[names[target]]
    if was_reset { expect reset(newest, id).status() == 201 }
    reply = if action == "reset" { reset(admin, id) } else { give_role(admin, id, action) }
    expect reply.status() == match action {
      _ if caller <= target => 403
      "reset" => 201
      "manager" if was_reset => 409
      else => 200
    }

    expect roles(newest)[target] == if reply.status() == 200 { action } else { "admin" }
    has_password = not was_reset and reply.status() != 201
    expect try_login(names[target]).status() == if has_password { 200 } else { 401 }
  })
}

test "a new admin outranks the rest even after older ones have gone" {
  with_admins(["first", "second", "third"], () => {
    third = log_in("third")
    for name in ["first", "second"] {
      expect give_role(third, ids_by_name(third)[name], "landholder").status() == 200
    }

    restart_with_admin("fourth")
    ids = ids_by_name(third)
    expect give_role(third, ids["fourth"], "landholder").status() == 403
    expect give_role(log_in("fourth"), ids["third"], "landholder").status() == 200
  })
}

test "an admin who races with being shut out is left with no way in" {
  with_admins(["first", "second"], () => {
    (first, second) = (log_in("first"), log_in("second"))
    ids = ids_by_name(first)
    replies = simulate(only: [], () => tasks.map_index(3, i => match i {
      0 => invite(first, "cyd")
      1 => give_role(first, ids["second"], "landholder")
      else => give_role(second, ids["first"], "landholder")
    }))

    expect replies[1].status() == 403 and replies[2].status() == 200
    last_try = if replies[0].status() == 201 {
      join(replies[0], "cyd password")
    } else {
      replies[0]
    }

    expect last_try.status() == 403

    expect reset(second, ids["first"]).status() == 201
    expect first.get("/inbox").status() == 401 and try_login("first").status() == 401
  })
}

test "admins from before there were ranks are equals, and a new one outranks them both" {
  with_old_release(["first", "second"], () => {
    restart_with_admin("third")
    ids = ids_by_name(log_in("third"))
    for (caller, target) in [("first", "second"), ("second", "first"), ("second", "third")] {
      expect give_role(log_in(caller), ids[target], "landholder").status() == 403
      expect reset(log_in(caller), ids[target]).status() == 403
    }

    expect reset(log_in("third"), ids["first"]).status() == 201
    expect give_role(log_in("third"), ids["second"], "manager").status() == 200
  })
}
