// What the managers are shown of a notice's late warnings. The record has a warning once for each
// start and lease that it was late for, and they see just the worst of those.
part of notice

// Rounded up, so that a late warning is never 0 seconds late.
pub fn LateWarning.seconds_late(self) -> Int {
  spec micros = @warned_at.micros() - @starts_at.micros() + @warning_days * 86_400_000_000

  // The routes refuse a start before 1970.
  claim if @starts_at.micros() >= 0 { (result - 1) * 1_000_000 < micros <= result * 1_000_000 }

  (@warned_at - deadline(@starts_at, @warning_days)).micros().ceil_div(1_000_000)
}

// Both are about the same parcel, and the same date of warning.
spec fn LateWarning.is_same_warning(self, other: LateWarning) -> Bool {
  @parcel == other.parcel and @id_reuses == other.id_reuses and @warned_at == other.warned_at
}

type WarningKey = (ParcelId, Count, Moment)

fn LateWarning.warning_key(self) -> WarningKey { (@parcel, @id_reuses, @warned_at) }

fn LateWarning.is_listed_over(self, other: LateWarning) -> Bool {
  (mine, theirs) = (@seconds_late(), other.seconds_late())
  mine > theirs or mine == theirs and @starts_at <= other.starts_at
}

pub fn Notice.late_entries(self) -> List<LateWarning> {
  // No entry is made up, and no warning is listed twice.
  claim every entry in result { @has_late(entry) }
  claim every i in 0..result.size, j in 0..i { not result[i].is_same_warning(result[j]) }

  // Each is listed with the most seconds late, and of equals, with the earliest start.
  claim every late: LateWarning {
    if @has_late(late) {
      any entry in result {
        entry.is_same_warning(late)
          and entry.seconds_late() >= late.seconds_late()
          and (entry.seconds_late() > late.seconds_late() or entry.starts_at <= late.starts_at)
      }
    }
  }

  record = @late_warnings()
  var worst = Map<WarningKey, LateWarning>()
  for late in record {
    invariant every key, kept in worst { key == kept.warning_key() and @has_late(kept) }
    invariant every done: LateWarning {
      if @has_late(done) and not _rest.has(done) {
        worst.get(done.warning_key()) is some(kept) and kept.is_listed_over(done)
      }
    }

    key = late.warning_key()
    if not (worst.get(key) is some(kept) and kept.is_listed_over(late)) { worst[key] = late }
  }

  worst.values()
}

// No edit makes a warning less late than it was for a start that had passed.
pub proof fn no_edit_makes_it_less_late(told: Notice, sent: Notice, now: Moment, was: LateWarning) {
  require sent.is_sent_after(told, now)
  require told.missed.has(was) or told.falls_short(was) and was.starts_at <= now
  claim sent.missed.has(was)
  claim any entry in sent.late_entries() {
    entry.is_same_warning(was) and entry.seconds_late() >= was.seconds_late()
  }
}
