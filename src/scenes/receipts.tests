// Acknowledgments, and the receipts that managers record.
import json
import tasks
import server/scenarios { day, wait }
import ./api {
  acknowledge, announce, cancel, crash_and_restart, edit_work, is_bad_field, joined, late,
  one_by_one, receipt, record,
}
import ./bodies { Dig, between, lift, moment, tomorrow }
import ./farm { Farm, Setting, neighbors, squares, time_at, with_farm }

with scenarios

test "acknowledging marks a notice as received, and reading it doesn't" {
  with_farm(neighbors, farm => {
    farm.wait_until("04-02T10:00:00")
    _ = farm.ann.get("/inbox/{farm.work}")
    unread = farm.ann.get("/inbox/{farm.work}")
    expect unread.int_at("version") == 1 and unread.json_at("is_received") == "false"
    expect time_at(unread, "parcels.0.received_at") == "null"

    reply = acknowledge(farm.ann, farm.work, 1)
    expect reply.status() == 200 and reply.json_at("is_received") == "true"
    expect time_at(reply, "parcels.0.received_at") == "04-02T10:00:00"
    expect reply.text_at("updated_at") == unread.text_at("updated_at")
    expect reply.body == farm.ann.get("/inbox/{farm.work}").body

    farm.wait_until("04-03T10:00:00")
    expect acknowledge(farm.ann, farm.work, 1).body == reply.body
    expect farm.receipts("ann") == ["1 inbox 04-02T10:00:00 by ann"]
  })
}

test "only a version that was sent to the caller can be acknowledged" {
  with_farm(neighbors, farm => {
    cyd = joined(farm.admin, "cyd")
    for version in [0, 1] {
      refusal = acknowledge(cyd, farm.work, version)
      expect refusal.status() == 404 and refusal.body == acknowledge(cyd, "unknown", version).body
    }

    expect acknowledge(farm.admin, farm.work, 1).status() == 404
    for version in [Int.min_value(), 0, 2] {
      expect is_bad_field(acknowledge(farm.ann, farm.work, version), "version")
    }

    expect farm.ann.get("/inbox").json_at("items.0.is_received") == "false"
  })
}

test "acknowledging leaves the inbox's order and the late list alone, even for closed work" {
  with_farm(squares, Farm { admin, ann, bob, .. } => {
    ids = [0, 100, 200].map(x => announce(admin, lift.at(x, 50).starting(tomorrow)).text_at("id"))
    _ = cancel(admin, ids[2])
    wait(day * 25)
    (overdue, others) = (late(admin), bob.get("/inbox").body)
    for id in ids { expect acknowledge(ann, id, 1).status() == 200 }
    expect one_by_one(ann, "/inbox?", "work") == ids.reversed()
    expect late(admin) == overdue and bob.get("/inbox").body == others
  })
}

test "a manager records letters and visits, and the earliest one counts" {
  with_farm(neighbors, farm => {
    farm.change(on: "04-02T09:00:00", Dig { ..between, title: "Cable trench" })
    farm.wait_until("04-08T09:00:00")
    expect farm.tell_bob(1, "letter", "04-05T12:00:00").status() == 200
    expect farm.shown("bob", "notice.version") == "2"
    expect farm.shown("bob", "notice.is_received") == "true"
    expect farm.received_at("bob") == ["04-05T12:00:00"]

    expect farm.tell_bob(2, "visit", "04-04T15:00:00").int_at("saved") == 1
    expect farm.received_at("bob") == ["04-04T15:00:00"]
    expect farm.tell_bob(1, "letter", "04-05T12:00:00").int_at("saved") == 0
    expect farm.receipts("bob")
      == ["1 letter 04-05T12:00:00 by admin", "2 visit 04-04T15:00:00 by admin"]
    (reply, item) = farm.delivery("bob")
    expect time_at(reply, "{item}.receipts.0.recorded_at") == "04-08T09:00:00"

    expect is_bad_field(farm.tell_bob(2, "visit", "04-01T12:00:00"), "receipts[0].at")
  })
}

test "one bad receipt refuses them all, and the reply names its field" {
  with_farm(neighbors, farm => {
    _ = joined(farm.admin, "cyd")
    farm.wait_until("04-02T10:00:00")
    now = Clock.now()
    good = receipt("bob", 1, "letter", now)
    for (bad, name) in [
      (receipt("cyd", 1, "letter", now), "person"),
      (receipt("nobody", 1, "letter", now), "person"),
      (receipt("ann", 0, "letter", now), "version"),
      (receipt("ann", 2, "letter", now), "version"),
      (receipt("ann", 1, "inbox", now), "how"),
      (receipt("ann", 1, "pigeon", now), "how"),
      (receipt("ann", 1, "letter", now + 1s), "at"),
      (receipt("ann", 1, "letter", now, "é".repeat(501)), "note"),
    ] {
      expect is_bad_field(record(farm.admin, farm.work, [good, bad]), "receipts[1].{name}")
    }

    expect is_bad_field(record(farm.admin, farm.work, List.filled(1_001, good)), "receipts")
    expect record(farm.admin, "unknown", [good]).status() == 404
    expect record(farm.ann, farm.work, [good]).status() == 403
    expect record(farm.admin, farm.work, []).int_at("saved") == 0
    expect farm.receipts("bob") == [] and farm.received_at("bob") == ["null"]
  })
}

test "a receipt may be dated from the instant that its version was sent" {
  with_farm(neighbors, farm => {
    sent_at = json.decode<Moment>(farm.shown("bob", "notice.updated_at"))
    farm.change(on: "04-02T09:00:00", Dig { ..between, title: "Cable trench" })
    expect record(farm.admin, farm.work, [receipt("bob", 1, "phone", sent_at - 1us)]).status()
      == 400
    expect record(farm.admin, farm.work, [receipt("bob", 1, "phone", sent_at)]).status() == 200
  })
}

test "a receipt may be dated at the present, to the microsecond" {
  with_farm(neighbors, farm => {
    for _ in 0..10 {
      wait(100us)
      expect record(farm.admin, farm.work, [receipt("bob", 1, "phone", Clock.now())]).status()
        == 200
    }
  })
}

test "a repeat has the same person, version, how and time, and only managers see a note" {
  with_farm(neighbors, farm => {
    farm.change(on: "04-02T09:00:00", Dig { ..between, title: "Cable trench" })
    farm.wait_until("04-03T10:00:00")
    (when, note) = (moment("04-02T10:00:00"), "é".repeat(500))
    reply = record(farm.admin, farm.work, [
      receipt("ann", 1, "letter", when, note),
      receipt("ANN", 1, "letter", when, "A repeat"),
      receipt("bob", 1, "letter", when),
      receipt("ann", 2, "letter", when),
      receipt("ann", 1, "phone", when),
      receipt("ann", 1, "letter", when + 1s),
    ])

    expect reply.int_at("saved") == 5
    expect farm.shown("ann", "receipts.0.note") == json.quote(note)
    expect farm.shown("ann", "receipts.1.note") == "null"
    for own in [acknowledge(farm.ann, farm.work, 1), farm.ann.get("/inbox")] {
      expect not own.contains("é") and not own.contains("receipts")
    }

    expect farm.receipts("ann").size == 5 and farm.received_at("ann") == ["04-02T10:00:00"]
  })
}

test "receipts that race with news and with each other are saved once, and don't cover the news" {
  with_farm(Setting { ..squares, work: lift.at(100, 140) }, farm => {
    Farm { admin, ann, .. } = farm
    letter = receipt("ann", 1, "letter", Clock.now())
    statuses = simulate(only: [], () => tasks.map_index(5, i => match i {
      0 => edit_work(admin, farm.work, lift.at(100, 50)).status()
      1 | 2 => acknowledge(ann, farm.work, 1).status()
      else => record(admin, farm.work, [letter]).status()
    }))

    expect statuses == [200, 200, 200, 200, 200]
    expect farm.receipts("ann").size == 2
    expect farm.shown("ann", "notice.is_received") == "false"
  })
}

test "whatever fails, a batch of receipts is saved whole or not at all, and a retry is safe" {
  set_time_limit(120s)
  with_farm(Setting { ..squares, work: lift.at(100, 50) }, farm => {
    Farm { admin, ann, .. } = farm
    letters: List<Text> = ["ann", "bob"].map(name => receipt(name, 1, "letter", Clock.now()))

    // One fault sets the clock back, and a receipt that's then in the future is rightly refused.
    wait(day * 7)
    reply = simulate(() => record(admin, farm.work, letters))
    saved = farm.receipts("ann").size
    expect farm.receipts("bob").size == saved and farm.unreached().size == 2 - 2 * saved
    if reply.end is :status(200) { expect saved == 1 }

    expect record(admin, farm.work, letters).int_at("saved") == 2 - 2 * saved
    crash_and_restart()
    expect farm.receipts("ann").size == 1 and farm.unreached() == []
  })
}
