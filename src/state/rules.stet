// The rules that the store checks as each change is saved, and that are proved for every route.
part of state

pub State is saved_state.Stored {
  keeps_members = true

  fn rules(before: State, after: State, edit tx: Tx) {
    kept_roles = tx.keeps_rule(
      "only managers change anything but their own receipts",
      only_managers_change(before, after, tx),
    )
    proved require kept_roles

    kept_recorders = tx.keeps_rule(
      "only its reader acknowledges a notice, and managers record the rest",
      right_people_record(before, after, tx),
    )
    proved require kept_recorders

    kept_receipts =
      tx.keeps_rule("a receipt is never changed or removed", receipts_stay(before, after))
    proved require kept_receipts

    kept_notices = tx.keeps_rule("a notice is never removed", notices_stay(before, after))
    proved require kept_notices

    kept_late = tx.keeps_rule(
      "a late warning stays on record once the work has begun",
      late_warnings_stay(before, after, tx.now),
    )
    proved require kept_late

    kept_work = tx.keeps_rule(
      "work is never removed, and only changes while it's open",
      closed_work_stays(before, after, tx.now),
    )
    proved require kept_work

    kept_revision =
      tx.keeps_rule("each change to work raises its revision", revisions_rise(before, after))
    proved require kept_revision

    kept_start = tx.keeps_rule(
      "a change that closes work leaves its start as it was",
      closing_keeps_start(before, after, tx.now),
    )
    proved require kept_start

    kept_closed_notices = tx.keeps_rule(
      "what a notice says only changes while its work is open",
      closed_notices_stay(before, after, tx.now),
    )
    proved require kept_closed_notices

    // These would be too slow to check on each change.
    if not tx.skips_proof {
      proved require if before.is_valid(tx.now) { after.is_valid(tx.now) }
      proved require after.notices_follow(before, tx.now)
        or after.only_adds_receipts(before)
        or any from: ParcelId, to: ParcelId { after.only_renames(before, from, to, tx.now) }
      proved require if before.has_true_receipts() { after.has_true_receipts() }
    }
  }
}

fn only_managers_change(before: State, after: State, tx: Tx) -> Bool {
  // A new table won't compile until it's listed here.
  State { parcels, works, inviters, notices, receipts: _ } = after

  is_manager = tx.role >= manager_role
  parcels.all_changes(before.parcels, (_, _, _) => is_manager)
    and works.all_changes(before.works, (_, _, _) => is_manager)
    and inviters.all_changes(before.inviters, (_, _, _) => is_manager)
    and notices.all_changes(before.notices, ((_, person), old_notice, new_notice) => {
      is_manager or person == tx.user_id and says_the_same(old_notice, new_notice)
    })
}

fn says_the_same(before: Notice?, after: Notice?) -> Bool {
  before is some(told) and after is some(notice) and notice.says_the_same_as(told)
}

fn right_people_record(before: State, after: State, tx: Tx) -> Bool {
  after.receipts.all_changes(before.receipts, ((_, person, _), _, new_receipt) => {
    receipt = new_receipt else return true
    receipt.recorded_by == tx.user_id
      and if receipt.how is :inbox { person == tx.user_id } else { tx.role >= manager_role }
  })
}

fn receipts_stay(before: State, after: State) -> Bool {
  after.receipts.all_old_rows(before.receipts, _ => false)
}

fn notices_stay(before: State, after: State) -> Bool {
  after.notices.all_changes(before.notices, (_, _, notice) => notice is not none)
}

fn late_warnings_stay(before: State, after: State, now: Moment) -> Bool {
  after.notices.all_changes(before.notices, (_, old_notice, new_notice) => {
    keeps_shortfalls(old_notice, new_notice, now)
  })
}

fn keeps_shortfalls(before: Notice?, after: Notice?, now: Moment) -> Bool {
  claim if follows(after, before, now) or is_as_sent(after, before) { result }
  claim every from: ParcelId, to: ParcelId {
    if before is some(told) and after is some(sent) and sent.is_renamed_from(told, from, to, now) {
      result
    }
  }

  told = before else return true
  kept = if told.work.starts_at <= now { told.shortfalls() } else { told.kept_shortfalls }
  notice = after else return false
  found = notice.shortfalls()
  found.has_all(kept)
    or told.shortfalls_if_renamed(notice, kept) is some(renamed) and found.has_all(renamed)
}

fn closed_work_stays(before: State, after: State, now: Moment) -> Bool {
  after.works.all_changes(before.works, (_, old_work, new_work) => {
    new_work is not none and (old_work?.is_open(now) else true)
  })
}

// So whoever has seen the present revision has seen the present plan.
fn revisions_rise(before: State, after: State) -> Bool {
  after.works.all_changes(before.works, (_, old_work, new_work) => {
    was = old_work else return true
    work = new_work else return true
    work.revision > was.revision
  })
}

// Closed work can't be corrected, so a mistyped start would be there for good.
fn closing_keeps_start(before: State, after: State, now: Moment) -> Bool {
  after.works.all_changes(before.works, (_, old_work, new_work) => {
    was = old_work else return true
    work = new_work else return true
    work.is_open(now) or work.plan.starts_at == was.plan.starts_at
  })
}

fn closed_notices_stay(before: State, after: State, now: Moment) -> Bool {
  after.notices.all_changes(before.notices, ((id, _), old_notice, new_notice) => {
    (before.works.read(id, work => work.is_open(now)) else true)
      or says_the_same(old_notice, new_notice)
  })
}
