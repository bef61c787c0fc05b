# Notes

## Open questions for the owner
None.

## What must always hold
These take the machine's clock to be right, and a code to be used by the person that it's for.

1. If work comes within my lease's notice distance of my parcel's nearest edge, or is inside my
   parcel, I'm told, whether I own it or rent it.
2. I get one notice for one piece of work, and it lists all of my affected parcels and no others.
3. If I was told about work and it no longer affects me, I'm told so. A notice never just vanishes.
4. A warning that gave me less time than my lease agrees is shown to the managers as late, once.
   After the work has begun, no edit wipes it from the record, or makes it less late than it was for
   a start that had passed.
5. A warning that was in time isn't shown as late, unless the start is brought forward or my lease
   asks for longer. So a rename never makes it late. Nor does a move, if the new start is a full
   lease period after that warning, and at most 24 hours before the furthest-off start that I've
   been given since. If my parcel drops out of the notice and comes back, that's a new warning.
6. No run of small moves brings work forward by more than 24 hours on my old warning.
7. A rename never changes when I was warned, or whether I'm shown as having got the news.
8. Finished or canceled work, and what its notices said, stay as they were. Receipts may be added.
9. An edit whose end has passed leaves the start as it is, or is refused.
10. An edit that names its revision never replaces a plan that its sender hasn't seen.
11. I never stop being a tenant because an upload left out the list.
12. I'm never shown as having received news on the strength of a receipt for an earlier version.
13. A receipt is never changed or removed, whatever happens to the work or the parcels. Nor does it
    change what was sent, the inbox's order, a warning's date or the late list.
14. Only I and the managers can see my notices, and only managers can change parcels or work. Only I
    can acknowledge my notice, and acknowledging changes nothing of anyone else's.
15. No admin can demote or reset a newer admin, and no restart gives a demoted admin the role back.

## Other rules that a user would notice

### People
- One server is for one wind farm, and each manager sees all of it.
- Nobody signs up by themselves. A parcel can only name people who have been invited.
- Accounts are never deleted, since the notices are a record of who was told.
- A person has to join before they can be made a manager. So an admin whose password was reset gets
  409 until they've used their code: change the role first, and then reset.
- A new code ends that person's earlier one. Any change of a manager's or an admin's role ends the
  codes that they handed out, for good, even if they're made a manager again.
- An admin who tries to demote or reset a newer admin, an equal or themselves gets 403. Admins of
  every rank are shown as `admin`.

### Parcels
- A parcel has one lease: one notice distance and one warning period cover all who hold it.
- A parcel needs an owner. Someone who is listed as owner and tenant is shown as its owner.
- An outline or an area may go either way round, and may repeat its first point at the end. It's
  refused if it crosses itself, even at a corner, or encloses no ground. It may touch itself, and
  running along itself counts as touching, whichever side it leaves by.
- A parcel has one outline. A second piece, or a hole that's traced the opposite way round, has to be
  joined on by a seam. That counts as an edge, and work near it gets a notice.

### Work
- Work can be announced with a start that has passed, but not with an end that has. An end that's
  the present moment counts as passed.
- Any change to work puts its notice back at the top of each affected person's inbox. Saving the
  same plan again does nothing.
- Someone who's no longer affected is told once, and hears no more unless they're affected again.
- A body that's bad in itself, as with a `revision` that isn't a whole number, gets 400 before the
  work is looked up. A `revision` may be negative or of any size, and written as 2 or 2.0, but not
  with an exponent or in quotes. A null `revision` or `tenants` gets 400, and doesn't count as left
  out.

### Warnings and lateness
- A person counts as warned once the notice is in their inbox, even if they haven't joined or looked.
- A warning period is in whole days of 24 hours, with no holidays. A warning of exactly that period
  is in time. One that comes after the start is always late, even for a tenant who only arrived then.
- A parcel's warning keeps its date if the new start is at most 24 hours before the furthest-off
  start that its notice has shown since that warning was dated. So small moves add up, and a
  postponement counts. Otherwise, or if the parcel wasn't listed just before, the warning is dated at
  the change, and the count begins again from the new start.
- Each person's warning for each parcel has its own count. One that was saved before there were
  counts begins from the start that its notice shows.
- Lateness is measured against the latest start, so a warning that kept its date can fall short.
- Work counts as begun once its announced start has passed. Before that, postponing it, moving it
  away or canceling it clears a late warning.
- Warnings are told apart by their parcel and their date, to the millisecond. So one that's dated
  afresh in the very millisecond of the one before it shares that one's late entry.

### Renames
- A renamed parcel is the same parcel, and one that's uploaded under its old id is a different one.
  A notice that's sent again for a rename goes to the top of its inbox, and the warning keeps its
  count of small moves.
- A late warning is shown under the new id only if it's the one that an open work's notice lists.
  Any other keeps the id that it had, as when the parcel has left the notice or been warned afresh.
  So if a parcel takes a deleted one's id, the late list may show that id for both.

### Versions and receipts
- Versions count up by one from 1. A notice that was saved before there were versions is version 1,
  sent at its `updated_at`, and that dated all of its warnings.
- Version 1 is news. A later one is news just if its status changes, a warning is dated afresh, a
  parcel is nearer than in the version before, or its end is more than 24 hours after the earliest
  end that it has shown since its last news, counting that one. So a new title, a longer lease, a
  parcel's new id or the loss of one parcel among several isn't news.
- A receipt may be for any version that has been sent. One that a manager records may be dated from
  the moment that version was sent up to the present millisecond. Reading a notice makes no receipt.
- Acknowledging a version again does nothing, but acknowledging one that came by letter is a new
  receipt. A manager's receipt that repeats another's person, version, how and time does nothing,
  even if its note differs or they're in one batch. A batch may be empty.
- A parcel is in `received_late` if its `received_at`, or the present time if there's none, is past
  the lease's deadline.
- A person isn't unreached if their notice lists no parcel and has no receipt at all. Others leave
  the list of all work at the `ends_at` that their own notice shows, which for someone who's no longer
  affected may not be the work's latest.

### A wrong clock
- Work that opens again because the clock was set back has notices that lack what was done to parcels
  while it was finished, until its next change. A rename leaves such a notice alone if it still lists
  the new id.
- While the clock is behind, edits can clear late warnings of work that has begun.
