// Breaks each of the store's rules on purpose, since one that allows too much is proved too.
import /src/model { Job, Plot, edge_site }
import /src/receipt { How }

// Work starts on day 1 and ends on day 5. Person 0 was warned on day 0, which was late, and
// acknowledged it.
fn rule_broken_by(
  today: Int,
  role: Int = manager_role,
  user: Str = "someone",
  change: fn(edit State) fails error.Error,
) -> Text? {
  var before = State {}
  before.parcels.put("p0", parcel_for(Plot { slot: 0, owner: 0, tenant: none, reach: 0, days: 4 }))
  before.announce("0", plan_for(Job { site: edge_site, starts: 24, ends: 5 * 24 }), hour(0))
  before.acknowledge("0", "0", 1, hour(0))
  var after = copy before
  change(edit after)
  broken_rule(before, after, today * 24, role, user)
}

fn retitle(edit state: State) {
  _ = state.works.update("0", work => {
    work.plan.title = "Crane"
    work.revision += 1
  })
}

fn retitle_notice(edit state: State) {
  _ = state.notices.update(("0", "0"), notice => notice.work.title = "Crane")
}

fn clear_notice(edit state: State) {
  _ = state.notices.update(("0", "0"), it => it.warnings.clear())
}

fn receive_notice(edit state: State) {
  _ = state.notices.update(("0", "0"), it => it.receive(1, hour(-1)))
}

test "only managers change anything but their own receipts" {
  rule = "only managers change anything but their own receipts"
  expect rule_broken_by(0, 0, state => state.parcels.remove("p0")) == rule
  expect rule_broken_by(0, 0, state => state.inviters.put("0", "1")) == rule
  expect rule_broken_by(0, 0, retitle) == rule
  expect rule_broken_by(0, 0, clear_notice) == rule
  expect rule_broken_by(0, 0, "0", retitle_notice) == rule
  expect rule_broken_by(0, 0, "1", receive_notice) == rule
  expect rule_broken_by(0, 0, "0", receive_notice) is none
}

fn add_row(edit state: State, how: How, recorded_by: Str) {
  receipt = Receipt { version: 2, how, at: hour(0), note: none, recorded_by, recorded_at: hour(0) }
  state.receipts.insert(("0", "0", 1), receipt)
}

test "only its reader acknowledges a notice, and managers record the rest" {
  rule = "only its reader acknowledges a notice, and managers record the rest"
  expect rule_broken_by(0, 0, "0", state => add_row(edit state, :inbox, "0")) is none
  expect rule_broken_by(0, 1, "1", state => add_row(edit state, :letter, "1")) is none
  expect rule_broken_by(0, each(0, 1), "1", state => add_row(edit state, :inbox, "1")) == rule
  expect rule_broken_by(0, 0, "0", state => add_row(edit state, :letter, "0")) == rule
  expect rule_broken_by(0, 1, "1", state => add_row(edit state, :letter, "2")) == rule
}

test "a receipt is never changed or removed" {
  rule = "a receipt is never changed or removed"
  expect rule_broken_by(0, 1, "0", state => state.receipts.remove(("0", "0", 0))) == rule
  expect rule_broken_by(0, 1, "0", state => {
    _ = state.receipts.update(("0", "0", 0), receipt => receipt.note = "Ignore this")
  }) == rule
}

test "a notice is never removed" {
  expect rule_broken_by(0, state => state.notices.remove(("0", "0"))) == "a notice is never removed"
}

test "a late warning stays on record once the work has begun" {
  expect rule_broken_by(0, clear_notice) is none
  expect rule_broken_by(1, clear_notice) == "a late warning stays on record once the work has begun"
}

test "a late warning that's on record may take a new id, but only with its dates" {
  rule = "a late warning stays on record once the work has begun"
  expect rule_broken_by(1, state => state.rename_parcel("p0", "p1", hour(24))) is none
  expect rule_broken_by(1, state => {
    state.rename_parcel("p0", "p1", hour(24))
    _ = state.notices.update(("0", "0"), it => it.warnings["p1"].warned_at -= 1h)
  }) == rule
}

test "work is never removed, and only changes while it's open" {
  rule = "work is never removed, and only changes while it's open"
  expect rule_broken_by(4, retitle) is none
  expect rule_broken_by(5, retitle) == rule
  expect rule_broken_by(0, state => state.works.remove("0")) == rule
}

test "each change to work raises its revision" {
  expect rule_broken_by(0, retitle) is none
  expect rule_broken_by(0, state => {
    retitle(edit state)
    _ = state.works.update("0", work => work.revision = each(0, 1))
  }) == "each change to work raises its revision"
}

fn set_days(edit state: State, starts: Int, ends: Int) {
  _ = state.works.update("0", work => {
    work.plan = Plan { ..work.plan, starts_at: hour(starts * 24), ends_at: hour(ends * 24) }
    work.revision += 1
  })
}

test "a change that closes work leaves its start as it was" {
  rule = "a change that closes work leaves its start as it was"
  expect rule_broken_by(3, state => set_days(edit state, 1, each(2, 3))) is none
  expect rule_broken_by(3, state => set_days(edit state, each(0, 2), 4)) is none
  expect rule_broken_by(3, state => set_days(edit state, each(0, 2), each(2, 3))) == rule
}

test "what a notice says only changes while its work is open" {
  expect rule_broken_by(4, retitle_notice) is none
  expect rule_broken_by(5, retitle_notice)
    == "what a notice says only changes while its work is open"
  expect rule_broken_by(5, receive_notice) is none
}
