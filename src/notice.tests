fn day(number: Int) -> Moment { Moment.epoch() + 24h * number }

fn trench(revision: Int, start_day: Int) -> Summary {
  Summary {
    revision,
    title: "Trench",
    starts_at: day(start_day),
    ends_at: day(99),
    is_canceled: false,
  }
}

// Each of these parcels' leases agrees 7 days.
fn on(parcels: List<ParcelId>) -> Impacts {
  Map.of(parcels, parcel => (parcel, Impact { holding: :owner, distance: 5, warning_days: 7 }))
}

fn sent(before: Notice?, work: Summary, parcels: List<ParcelId>, today: Int) -> Notice {
  revise(before, work, on(parcels), day(today)) else panic("nothing was sent")
}

test "nothing is sent to someone who has nothing new to hear" {
  expect revise(none, trench(1, 30), on([]), day(0)) is none
  first = sent(none, trench(1, 30), ["a", "b"], 0)
  expect revise(first, trench(1, 30), on(["b", "a"]), day(1)) is none
  cleared = sent(first, trench(2, 30), [], 1)
  expect cleared.status() is :no_longer_affected
  expect revise(cleared, trench(3, 30), on([]), day(2)) is none
}

test "a parcel that's added to a notice has its own warning time" {
  second = sent(sent(none, trench(1, 30), ["a"], 0), trench(2, 30), ["a", "b"], 5)
  expect second.warnings["a"].warned_at == day(0) and second.warnings["b"].warned_at == day(5)
  expect second.sent_at == day(0) and second.updated_at == day(5)
}

test "a warning outlasts a postponement, but not a much earlier start or an all clear" {
  first = sent(none, trench(1, 30), ["a"], 0)
  expect sent(first, trench(2, 31), ["a"], 5).warnings["a"].warned_at == day(0)
  expect sent(first, trench(2, 29), ["a"], 5).warnings["a"].warned_at == day(0)
  too_early = Summary { ..trench(2, 29), starts_at: day(29) - 1us }
  expect sent(first, too_early, ["a"], 5).warnings["a"].warned_at == day(5)
  cleared = sent(first, trench(2, 30), [], 3)
  expect sent(cleared, trench(3, 30), ["a"], 5).warnings["a"].warned_at == day(5)
}

test "each parcel in a notice has its own count of how far the start has come forward" {
  second = sent(sent(none, trench(1, 30), ["a"], 0), trench(2, 29), ["a", "b"], 1)
  expect revise(second, trench(2, 29), on(["a", "b"]), day(2)) is none
  third = sent(second, trench(3, 28), ["a", "b"], 2)
  expect third.warnings["a"].warned_at == day(2) and third.warnings["b"].warned_at == day(1)
  fourth = sent(third, trench(4, 27), ["a", "b"], 3)
  expect fourth.warnings["a"].warned_at == day(2) and fourth.warnings["b"].warned_at == day(3)
}

fn late_parcels(notice: Notice) -> List<ParcelId> { notice.shortfalls().map(late => late.parcel) }

test "a warning of exactly the agreed period is in time" {
  expect late_parcels(sent(none, trench(1, 7), ["a"], 0)) == []
  just_after = revise(none, trench(1, 7), on(["a"]), day(0) + 1ms) else panic("nothing was sent")
  expect late_parcels(just_after) == ["a"]
}

test "a late warning can be put right before the start, but not from then on" {
  late = sent(none, trench(1, 3), ["a"], 0)
  expect late_parcels(sent(late, trench(2, 7), ["a"], 2)) == []
  expect late_parcels(sent(late, trench(2, 3), [], 2)) == []
  expect late_parcels(sent(late, trench(2, 3), ["a"], 3)) == ["a"]
  expect late_parcels(sent(late, trench(2, 3), [], 3)) == ["a"]

  postponed = sent(late, trench(2, 30), ["a"], 3)
  expect late_parcels(sent(postponed, trench(3, 40), [], 4)) == ["a"]
}

test "each send is a new version, and the notice knows when each was sent" {
  second = sent(sent(none, trench(1, 30), ["a"], 0), trench(1, 30), ["a", "b"], 5)
  third = sent(second, trench(2, 30), ["a", "b"], 6)
  expect third.version() == 3
  expect third.time_of(1) == day(0) and third.time_of(2) == day(5) and third.time_of(3) == day(6)
  expect third.time_of(each(Int.min_value(), -1, 0, 4, Int.max_value())) is none
  expect third.warnings["a"].dated_by == 1 and third.warnings["b"].dated_by == 2
}

test "a notice from before there were versions is version 1, sent when it was last updated" {
  warnings = Map.of_pairs(on(["a"])
    .map((parcel, impact) => { (parcel, Warning { impact, warned_at: day(2) }) }))

  saved = Notice {
    work: trench(4, 30),
    warnings,
    kept_shortfalls: Set(),
    sent_at: day(0),
    updated_at: day(3),
  }

  expect saved.version() == 1 and saved.time_of(1) == day(3)
  next = sent(saved, trench(5, 30), ["a"], 4)
  expect next.version() == 2 and next.time_of(1) == day(3) and next.warnings["a"].dated_by == 1
}

fn is_news(before: Notice, work: Summary, impacts: Impacts) -> Bool {
  notice = revise(before, work, impacts, day(0)) else panic("nothing was sent")
  notice.news == notice.version()
}

test "a new status, a new warning or a nearer parcel is news, even in the same instant" {
  first = sent(none, trench(1, 30), ["a", "b"], 0)
  expect first.news == 1
  expect is_news(first, trench(2, 30), on([]))
  expect is_news(first, Summary { ..trench(2, 30), is_canceled: true }, on([]))
  expect is_news(first, trench(1, 30), on(["a", "b", "c"]))
  expect is_news(first, trench(2, 28), on(["a", "b"]))

  var nearer = on(["a", "b"])
  nearer["b"].distance -= 1
  expect is_news(first, trench(2, 30), nearer)
}

test "a small move, a postponement, a parcel fewer or a change of lease isn't news" {
  first = sent(none, trench(1, 30), ["a", "b"], 0)
  expect not is_news(first, trench(2, each(29, 30, 60)), on(["a", "b"]))
  expect not is_news(first, trench(1, 30), on(["a"]))

  var changed = on(["a", "b"])
  changed["b"] = Impact { holding: :tenant, distance: 6, warning_days: 90 }
  expect not is_news(first, trench(1, 30), changed)
}

// The latest news, once the end has been each of these many hours after the first.
fn news_after_ends(hours: [Int]) -> Int {
  var notice = sent(none, trench(1, 30), ["a"], 0)
  for at, later in hours {
    notice = sent(notice, Summary { ..trench(at + 2, 30), ends_at: day(99) + 1h * later }, ["a"], 1)
  }

  notice.news
}

test "an end is news once it's over 24 hours after the earliest one since the last news" {
  expect news_after_ends([24]) == 1 and news_after_ends([25]) == 2
  expect news_after_ends([20, 0, 20]) == 1 and news_after_ends([20, 25]) == 3
  expect news_after_ends([-500]) == 1 and news_after_ends([-25, 0]) == 3
  expect news_after_ends([25, 49]) == 2 and news_after_ends([25, 49, 50]) == 4
}

fn renamed(before: Notice, from: ParcelId, to: ParcelId, today: Int) -> Notice {
  before.renamed(from, to, day(today)) else panic("nothing was sent")
}

test "a rename is the next version, which has the same warning and isn't news" {
  var before = sent(sent(none, trench(1, 30), ["a"], 0), trench(2, 29), ["a", "b"], 1)
  before.receive(2, day(2))
  after = renamed(before, "a", "c", 5)
  expect after.warnings == Map.of_pairs([("b", before.warnings["b"]), ("c", before.warnings["a"])])
  expect after.version() == 3 and after.time_of(2) == day(1) and after.time_of(3) == day(5)
  expect after.news == 2 and after.is_received() and after.work == before.work
}

test "a notice isn't sent again if it lacks the old id, or has the new one" {
  first = sent(none, trench(1, 30), ["a", "b"], 0)
  expect first.renamed("c", "d", day(1)) is none
  expect first.renamed("a", each("a", "b"), day(1)) is none
}

test "a late warning takes the new id and is shown once, before the start or after it" {
  today = each(2, 4)
  late = sent(sent(none, trench(1, 3), ["a"], 0), trench(2, each(3, 30)), ["a"], today)
  expected: List<ParcelId> = late_parcels(late).map(_ => "b")
  after = renamed(late, "a", "b", today)
  expect late_parcels(after) == expected
  expect late_parcels(sent(after, Summary { ..after.work, revision: 3 }, ["b"], 5)) == expected
}

test "a late warning that's no longer listed keeps its id" {
  cleared = sent(sent(none, trench(1, 3), ["a"], 0), trench(2, 3), [], 4)
  again = sent(cleared, trench(3, 3), ["a"], 5)
  late = renamed(again, "a", "b", 6).shortfalls().map(it => (it.parcel, it.warned_at))
  expect late.sorted() == [("a", day(0)), ("b", day(5))]
}

test "late warnings stay apart when a parcel takes the id of one that was warned with it" {
  var notice = sent(sent(none, trench(1, 3), ["a", "b", "c"], 0), trench(1, 3), ["a", "b"], 4)
  notice = renamed(notice, "b", "c", 5)
  expect late_parcels(notice).sorted() == ["a", "c", "c"]
  notice = renamed(sent(notice, trench(1, 3), ["a"], 6), "a", "c", 7)
  expect late_parcels(notice) == ["c", "c", "c"]
  expect late_parcels(renamed(notice, "c", "d", 8)).sorted() == ["c", "c", "d"]
}

test "of entries that are as many whole seconds late, the one with the earliest start is listed" {
  var longer = on(["a"])
  longer["a"].warning_days = 8
  early = Summary { ..trench(1, 3), starts_at: day(3) + 500ms }
  later = Summary { ..trench(2, 4), starts_at: day(4) + each(0ms, 500ms, 999ms) }
  changes: List<(Summary, Impacts)> = [(early, on(["a"])), (later, longer)]

  var notice: Notice? = none
  for (work, impacts) in if each(false, true) { changes.reversed() } else { copy changes } {
    notice = revise(notice, work, impacts, day(5))
  }

  entries = notice?.late_entries() else panic("nothing was sent")
  expect entries.map(it => (it.starts_at, it.seconds_late())) == [(early.starts_at, 9 * 86_400)]
}
