# Notes

## Open questions for the owner
None.

## What must always hold
These take the machine's clock to be right, and a code to be used by the person that it's for.

1. If work comes within my lease's notice distance of my parcel's nearest edge, or is inside my
   parcel, I'm told, whether I own it or rent it.
2. I get one notice for one piece of work, and it lists all of my affected parcels and no others.
3. If I was told about work and it no longer affects me, I'm told so. A notice never just vanishes.
4. A warning that gave me less time than my lease agrees is shown to the managers as late.
5. Once work has begun, no edit wipes a late warning from the record.
6. Finished or canceled work, and what its notices said, stay as they were. Receipts may be added.
7. A warning that was in time isn't shown as late, unless the start is brought forward or my lease
   asks for longer. If my parcel drops out of the notice and comes back, that's a new warning.
8. Only I and the managers can see my notices, and only managers can change parcels or work.
9. A move doesn't make my warning late if the new start is a full lease period after that warning,
   and at most 24 hours before the furthest-off start that I've been given since.
10. No run of small moves brings work forward by more than 24 hours on my old warning.
11. No admin can demote or reset a newer admin, and no restart gives a demoted admin the role back.
12. I'm never shown as having received news on the strength of a receipt for an earlier version.
13. Only I can acknowledge my notice, and acknowledging changes nothing of anyone else's.
14. A receipt is never changed or removed, whatever happens to the work or the parcels.
15. A receipt never changes what was sent, the inbox's order, a warning's date or the late list.
16. A rename never changes when I was warned, or whether I'm shown as having got the news.
17. A rename never makes a warning late that was in time.
18. An edit whose end has passed leaves the start as it is, or is refused.
19. I never stop being a tenant because an upload left out the list.
20. An edit that names its revision never replaces a plan that its sender hasn't seen.
21. Each late warning is listed once, and no edit makes it less late than it was for a start that
    had passed.

## Other rules that a user would notice
- One server is for one wind farm, and each manager sees all of it.
- Nobody signs up by themselves. A parcel can only name people who have been invited.
- A person has to join before they can be made a manager. So an admin whose password was reset gets
  409 until they've used their code: change the role first, and then reset.
- If a manager's or an admin's role changes, the codes that they handed out stop working, even if
  they're made a manager again. Resetting their password doesn't end those codes, since they may be
  in the post.
- A manager can give a new code to a landholder, and an admin can to a manager or an older admin
  too. It ends any earlier code.
- A manager holds the codes that they hand out, and the server can't tell who used one. A password
  that was set with a code outlasts that manager's role, until someone resets it.
- A newer admin outranks every older one, and can make them a manager or a landholder. An admin who
  tries to demote or reset a newer admin, an equal or themselves gets 403. Admins who were saved
  before there were ranks are each other's equals, below any added since. All are shown as `admin`.
- Only starting the server with a name never used before adds an admin. Starting it with an old
  name, even one that was only invited, changes nobody's role or rank.
- Accounts are never deleted, since the notices are a record of who was told.
- A parcel has one lease: one notice distance and one warning period cover all who hold it.
- A parcel has one outline, so two pieces have to be joined by a seam. That counts as an edge, and
  work near it gets a notice.
- A renamed parcel is the same parcel, and one that's uploaded under its old id is a different one.
  Each notice of open work that lists it is sent again, once, as a version that isn't news, and goes
  to the top of its inbox. Its warning keeps its date, its receipts and its count of small moves.
- If that warning is late, or is on record as late, it's shown under the new id, and not twice. Any
  other late warning keeps the id that it had, as when the parcel has left the notice or been warned
  afresh. So if a parcel takes a deleted one's id, the late list may show that id for both.
  The notices of finished or canceled work keep the ids that they had too.
- Warnings are told apart by their parcel and their date, to the millisecond. So one that's dated
  afresh in the very millisecond of the one before it shares that one's late entry.
- A parcel needs an owner. Someone who is listed as owner and tenant is shown as its owner.
- An outline or an area may go either way round, and may repeat its first point at the end. It's
  refused if it crosses itself, even at a corner, or encloses no ground. It may touch itself, so a
  hole can be traced the opposite way round, and joined on by a seam. Running along itself counts as
  touching, whichever side it leaves by.
- Work at exactly the notice distance counts, and so does an area of work that surrounds a parcel.
- A person counts as warned once the notice is in their inbox, even if they haven't joined or looked.
  No mail is sent. Whether they got it is a separate matter, which receipts record.
- A warning period is in whole days of 24 hours, with no holidays.
- A parcel's warning keeps its date if the new start is at most 24 hours before the furthest-off
  start that its notice has shown since that warning was dated. So small moves add up, and a
  postponement counts. Otherwise, or if the parcel wasn't listed just before, the warning is dated at
  the change, and the count begins again from the new start.
- Each person's warning for each parcel has its own count. One that was saved before there were
  counts begins from the start that its notice shows.
- Lateness is measured against the latest start, so a warning that kept its date can fall short.
- A warning of exactly the agreed period is in time. One that comes after the start is always late,
  even for a tenant who only arrived then.
- Work counts as begun once its announced start has passed. Before that, postponing it, moving it
  away or canceling it clears a late warning.
- Work can be announced with a start that has passed, but not with an end that has. Changing the end
  to a time that has passed, or to the present, marks it finished.
- A body that's bad in itself, as with a `revision` that isn't a whole number, gets 400 before the
  work is looked up. A `revision` may be negative or of any size, and written as 2 or 2.0, but not
  with an exponent or in quotes. A null `revision` or `tenants` gets 400, and doesn't count as left
  out.
- Any change to work puts its notice back at the top of each affected person's inbox. Saving the
  same plan again does nothing. Someone who's partway through the pages finds it on the first one.
- Someone who's no longer affected is told once, and hears no more unless they're affected again.
- A notice's version starts at 1, and goes up by one each time that it's sent again. One that was
  saved before there were versions is version 1, sent at its `updated_at`, and that dated all of its
  warnings.
- Version 1 is news. A later one is news just if its status changes, a warning is dated afresh, a
  parcel is nearer than in the version before, or its end is more than 24 hours after the earliest
  end that it has shown since its last news, counting that one. So a new title, a longer lease, a
  parcel's new id or the loss of one parcel among several isn't news.
- A receipt may be for any version that has been sent. One that a manager records may be dated from
  the moment that version was sent up to the present millisecond. Reading a notice makes no receipt.
- Acknowledging a version again does nothing, but acknowledging one that came by letter is a new
  receipt. A manager's receipt that repeats another's person, version, how and time does nothing,
  even if its note differs or they're in one batch. A batch may be empty.
- A notice is received just if it has a receipt for its latest news or a later version. A parcel's
  `received_at` is the earliest time among receipts for the version that dated its warning or a
  later one. That's late if it, or the present time if there's none, is past the lease's deadline.
- A person is unreached if their notice isn't received, unless it lists no parcel and has no receipt
  at all. They leave the list of all work at the `ends_at` that their own notice shows, which for
  someone who's no longer affected may not be the work's latest.
- Logging in takes no notice of an `Idempotency-Key`. A repeat of joining, logging out or changing a
  password is refused, since the first one ended its code or its session.
- A key that was used while keys lasted one day still ends after that day.
- Time is the machine's clock. If that's set back to before the end of finished work, the work opens
  again, and until its next change its notices lack what was done to parcels while it was finished.
  A rename leaves such a notice alone if it still lists the new id.
  While the clock is behind, warnings are dated too early, so a late one can look in time, and edits
  can clear late warnings of work that has begun.
