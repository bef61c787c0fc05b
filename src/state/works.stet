// Changes to work, and how its notices follow them.
part of state

pub fn State.announce(edit self, id: WorkId, plan: Plan, now: Moment) {
  require not @works.has(id)
  claim @works.row(id) == Work { plan, revision: 1, is_canceled: false }
  claim @has_told_all(id, plan.place)
  claim @differs_only_in_work(old self, id)
  claim @notices_follow(old self, now)
  claim if (old self).is_valid(now) { @is_valid(now) }

  @publish(id, Work { plan, revision: 1, is_canceled: false }, now)
}

// `seen` is the revision that was edited, if the sender named it.
pub fn State.change_plan(edit self, id: WorkId, plan: Plan, seen: Int?, now: Moment) {
  claim if succeeds and (old @works).row(id)?.plan != plan { @has_told_all(id, plan.place) }
  claim succeeds
    == ((old @works).row(id) is some(work)
      and work.is_open(now)
      and (seen is none or seen == work.revision)
      and (now < plan.ends_at or plan.starts_at == work.plan.starts_at))
  claim if succeeds and (old @works).row(id) is some(was) {
    @works.row(id) is some(saved)
      and saved.plan == plan
      and not saved.is_canceled
      and saved.revision == if plan == was.plan { was.revision } else { was.revision + 1 }
  }

  claim if fails or (old @works).row(id)?.plan == plan { identical(self, old self) }
  claim @differs_only_in_work(old self, id)
  claim @notices_follow(old self, now)
  claim if (old self).is_valid(now) { @is_valid(now) }

  work = @open_work(id, now)
  if seen is some(revision) and revision != work.revision {
    fail error.conflict("that isn't this work's present revision", code: "stale")
  }

  if plan.ends_at <= now and plan.starts_at != work.plan.starts_at {
    fail bad_field("ends_at", "has already passed, so starts_at has to stay as it is")
  }

  if plan != work.plan {
    @publish(id, Work { ..work, plan, revision: work.revision + 1 }, now)
  }
}

pub fn State.cancel(edit self, id: WorkId, now: Moment) {
  claim if succeeds {
    every person: PersonId, parcel: ParcelId { @listed(id, person, parcel) is none }
  }

  claim succeeds == ((old @works).row(id) is some(work) and work.is_open(now))
  claim if succeeds and (old @works).row(id) is some(was) {
    @works.row(id) is some(saved)
      and saved.plan == was.plan
      and saved.is_canceled
      and saved.revision == was.revision + 1
  }

  // Whoever was affected is shown that it's canceled.
  claim every person: PersonId {
    if succeeds and is_affected((old @notices).row((id, person))) {
      @notices.row((id, person)) is some(notice) and notice.status() is :canceled
    }
  }

  claim if fails { identical(self, old self) }
  claim @differs_only_in_work(old self, id)
  claim @notices_follow(old self, now)
  claim if (old self).is_valid(now) { @is_valid(now) }

  work = @open_work(id, now)
  @publish(id, Work { ..work, is_canceled: true, revision: work.revision + 1 }, now)
}

fn State.open_work(self, id: WorkId, now: Moment) -> Work {
  work = error.found(@works.get(id))
  if not work.is_open(now) {
    fail error.conflict("this work is finished or canceled", code: "closed")
  }

  work
}

// Saves the work, and tells both those whom it affects and those whom it did.
fn State.publish(edit self, id: WorkId, work: Work, now: Moment) {
  claim if work.is_canceled {
    every person: PersonId { not is_affected(@notices.row((id, person))) }
  } else {
    @has_told_all(id, work.plan.place)
  }

  claim identical(@works.row(id), some(work))
  claim @differs_only_in_work(old self, id)
  claim every person: PersonId {
    has_heard(@notices.row((id, person)), (old @notices).row((id, person)), work.summary())
  }

  claim @notices_follow(old self, now)

  @works.put(id, work)
  affected = if work.is_canceled { Affected() } else { find_affected(work.plan.place, @parcels) }
  summary = work.summary()
  people = @recipients(id).union(Set.of(affected.keys()))
  for person in people {
    invariant every other: WorkId, anyone: PersonId {
      other == id and people.has(anyone) and not _rest.has(anyone)
        or identical(@notices.row((other, anyone)), (old @notices).row((other, anyone)))
    }

    invariant every done: PersonId, parcel: ParcelId {
      if people.has(done) and not _rest.has(done) {
        @listed(id, done, parcel) == impact_in(affected, done, parcel)
      }
    }

    invariant every done: PersonId {
      if people.has(done) and not _rest.has(done) {
        has_heard(@notices.row((id, done)), (old @notices).row((id, done)), summary)
          and (affected.has(done) or not is_affected(@notices.row((id, done))))
      }
    }

    invariant @notices_follow(old self, now)

    @tell(id, person, summary, affected.get(person) else Impacts(), now)
  }
}

fn State.recipients(self, id: WorkId) -> Set<PersonId> {
  claim every person: PersonId {
    if @notices.row((id, person)) is not none { result.has(person) }
  }

  Set.of(@notices.all().under(id).keys().map(key => key.1))
}
