// Which plans are refused, and how work is edited, finished and canceled.
import tasks
import server/scenarios { day, wait }
import /src/main { with_server }
import ./api { announce, cancel, edit_work, inbox, is_bad_field, is_conflict, late, log_in }
import ./bodies { Dig, gate, lift, on_north }
import ./farm { Farm, one_field, squares, tenancy, with_farm }

with scenarios

test "bad work is refused, and nobody is told of it" {
  with_farm(squares, Farm { admin, ann, .. } => {
    for (dig, field) in [
      (lift.ending("2027-03-19T17:00:00Z"), "ends_at"),
      (lift.starting("2027-02-01T08:00:00Z").ending("2027-02-02T17:00:00Z"), "ends_at"),
      (lift.starting("0000-01-01T08:00:00Z"), "starts_at"),
      (Dig { ..lift, title: " " }, "title"),
      (Dig { ..lift, place: :path([(0, 0)]) }, "place.path"),
      (Dig { ..lift, place: :area([(0, 0), (9, 0), (0, 9), (9, 9)]) }, "place.area"),
    ] {
      expect is_bad_field(announce(admin, dig), field)
    }

    expect announce(ann, lift.at(0, 0)).status() == 403
    expect inbox(ann) == []
  })
}

test "those affected hear of a cancellation, and closed work can't be changed" {
  with_farm(squares, Farm { admin, ann, bob, cy, .. } => {
    canceled = announce(admin, lift.at(100, 50)).text_at("id")
    finished = announce(admin, lift.at(1000, 50)).text_at("id")
    expect cancel(admin, canceled).text_at("status") == "canceled"
    expect inbox(ann) == ["canceled"] and inbox(bob) == ["canceled"]

    for (days, status) in [(0, "planned"), (20, "under_way"), (5, "finished")] {
      wait(day * days)
      expect admin.get("/works/{finished}").text_at("status") == status
    }

    in_april = lift.starting("2027-04-01T08:00:00Z").ending("2027-04-02T17:00:00Z")
    for id in [canceled, finished] {
      expect edit_work(admin, id, in_april).status() == 409
      expect cancel(admin, id).status() == 409
    }

    expect edit_work(admin, "unknown", lift.at(0, 0)).status() == 404
    expect inbox(cy) == ["affected c"]
  })
}

const wrong_year = on_north.starting("2029-05-01T07:00:00Z").ending("2029-06-30T17:00:00Z")

test "an edit with last year in both dates is refused, and work can still finish early" {
  with_farm(tenancy, farm => {
    for (today, status) in [("04-02T09:00:00", "planned"), ("05-10T09:00:00", "under_way")] {
      farm.wait_until(today)
      before = farm.everything()
      expect is_bad_field(farm.put(wrong_year), "ends_at") and farm.everything() == before

      work = farm.admin.get("/works/{farm.work}")
      expect work.text_at("status") == status and work.int_at("revision") == 1
      for name in ["ann", "bob"] { expect farm.shown(name, "notice.version") == "1" }
      expect late(farm.admin) == []
    }

    expect farm.put(on_north.ending("05-09T17:00:00")).text_at("status") == "finished"
    expect is_conflict(farm.put(wrong_year), "closed")
  })
}

test "moving the start and finishing the work take two edits" {
  with_farm(tenancy, farm => {
    farm.wait_until("04-25T12:00:00")
    begun = on_north.starting("04-24T07:00:00")
    ended = begun.ending("04-25T10:00:00")
    expect is_bad_field(farm.put(ended), "ends_at")
    expect farm.put(begun).text_at("status") == "under_way"
    expect farm.put(ended).text_at("status") == "finished"
    expect farm.lateness() == ["ann 1314000", "bob 1314000"]
  })
}

test "an edit from an old copy is refused, and doesn't undo a move" {
  with_farm(tenancy, farm => {
    farm.wait_until("04-02T09:00:00")
    moved = on_north.at(1100, 50)
    reply = farm.put(Dig { ..moved, revision: 1 })
    expect reply.status() == 200 and reply.int_at("revision") == 2

    before = farm.everything()
    expect is_conflict(farm.put(Dig { ..on_north, title: "Cable", revision: 1 }), "stale")
    for revision in [1, 3] {
      expect is_conflict(farm.put(Dig { ..moved, revision }), "stale")
    }

    expect is_bad_field(farm.put(Dig { ..moved, raw: [("revision", `"two"`)] }), "revision")
    expect farm.put(Dig { ..moved, revision: 2 }).int_at("revision") == 2
    expect farm.everything() == before
    expect farm.shown("cy", "notice.status") == `"affected"`
      and farm.shown("cy", "notice.version") == "1"
    expect farm.shown("ann", "notice.status") == `"no_longer_affected"`

    expect farm.put(Dig { ..moved, title: "Cable" }).int_at("revision") == 3
  })
}

type Manager = Int where 0 <= it <= 2
type Destination = Int where 0 <= it <= 2

// Each turn is a manager, and where they move the work to, or none to read it. Work can return to
// an earlier place, so an old copy may have the present plan.
test "an edit that names its revision is saved just if nothing has changed since its copy" (
  turns: [(Manager, Destination?); 10],
) {
  with_farm(tenancy, farm => {
    var x = 100, copies = [1; 3], has_missed_one = [false; 3]
    for (manager, place) in turns {
      before = farm.everything()
      reply = if place is some(it) {
        farm.put(Dig { ..on_north.at(100 + 500 * it, 50), revision: copies[manager] })
      } else {
        farm.admin.get("/works/{farm.work}")
      }

      if place is some(it) and has_missed_one[manager] {
        expect is_conflict(reply, "stale") and farm.everything() == before
        continue
      }

      if place is some(it) and x != 100 + 500 * it {
        x = 100 + 500 * it
        has_missed_one = [true; 3]
      }

      expect reply.status() == 200 and reply.json_at("place.point.0") == "{x}.000"
      copies[manager] = reply.int_at("revision")
      has_missed_one[manager] = false
    }
  })
}

test "when edits of one revision race, one is saved and the rest are stale" {
  with_server(() => {
    admin = log_in("admin")
    id = announce(admin, on_north).text_at("id")
    edits = List.filled_by(3, i => Dig { ..on_north, title: "Trench {i}", revision: 1 })
    statuses =
      simulate(only: [], () => tasks.map_index(3, i => edit_work(admin, id, edits[i]).status()))
    expect statuses.sorted() == [200, 409, 409]
    expect admin.get("/works/{id}").text_at("title")
      == "Trench {statuses.find(200) else panic("one was")}"
    expect admin.get("/works/{id}").int_at("revision") == 2
  })
}

test "a revision is a whole number of any size, which only an edit may have" {
  with_farm(tenancy, farm => {
    before = farm.everything()
    retitled = Dig { ..on_north, title: "Cable" }
    for other in ["0", "-1", "2", "2.0", "18446744073709551617", "-18446744073709551615"] {
      expect is_conflict(farm.put(Dig { ..retitled, raw: [("revision", other)] }), "stale")
    }

    for bad in ["null", "1.5", "1.000000000000000000001", "1e-1", "1.0E-1", `"1"`, "true", "[1]"] {
      expect is_bad_field(farm.put(Dig { ..retitled, raw: [("revision", bad)] }), "revision")
    }

    for any_one in ["1", "null"] {
      expect is_bad_field(
        announce(farm.admin, Dig { ..retitled, raw: [("revision", any_one)] }),
        "revision",
      )
    }

    expect is_bad_field(farm.put(Dig { ..retitled, raw: [("rev", "1")] }), "rev")
    expect is_bad_field(farm.put(Dig { ..on_north, title: " ", revision: 1 }), "title")
    expect farm.everything() == before
    expect farm.put(Dig { ..retitled, raw: [("revision", "1.0")] }).int_at("revision") == 2
  })
}

test "unknown or closed work is refused first, then a stale edit, and then a wrong year" {
  with_farm(tenancy, farm => {
    stale = Dig { ..wrong_year, revision: 7 }
    expect edit_work(farm.admin, "unknown", stale).status() == 404
    expect is_conflict(farm.put(stale), "stale")
    expect is_bad_field(farm.put(Dig { ..wrong_year, revision: 1 }), "ends_at")
    expect cancel(farm.admin, farm.work).status() == 200
    expect is_conflict(farm.put(stale), "closed")
  })
}

test "an edit that leaves out the description clears it, which isn't news" {
  with_farm(one_field, farm => {
    farm.reach_ann()
    reply = farm.put(Dig { ..gate, description: none })
    expect reply.status() == 200 and reply.int_at("revision") == 2

    notice = farm.ann.get("/inbox/{farm.work}")
    expect notice.int_at("version") == 2 and notice.text_at("description") == ""
    expect notice.json_at("is_received") == "true"
    expect farm.unreached() == ["bob 04-17T07:00:00"]
  })
}

test "announcing and editing take the longest texts and the shortest work, and no more" {
  is_edit = each(false, true)
  longest = Dig { ..gate, title: "é".repeat(200), description: "é".repeat(10_000) }
  with_farm(one_field, farm => {
    [accepted, long_title, long_description, shortest] = [
      longest,
      Dig { ..longest, title: "é".repeat(201) },
      Dig { ..longest, description: "é".repeat(10_001) },
      gate.ending(gate.starts),
    ].map(dig => if is_edit { farm.put(dig) } else { announce(farm.admin, dig) })
      else panic("there are four")

    for reply in [accepted, shortest] {
      expect reply.status() == if is_edit { 200 } else { 201 }
    }

    expect is_bad_field(long_title, "title") and is_bad_field(long_description, "description")
  })
}
