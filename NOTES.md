# Notes

## Open questions for the owner
1. **May an admin whose password was reset be made a manager before they've used their code?** No:
   that gets 409, as for anyone who hasn't joined. Change the role first, and then reset. The
   alternative is to let that one demotion through.

## What must always hold
These take the machine's clock to be right, and a code to be used by the person that it's for.

1. If work comes within my lease's notice distance of my parcel's nearest edge, or is inside my
   parcel, I'm told, whether I own it or rent it.
2. I get one notice for one piece of work, and it lists all of my affected parcels and no others.
3. If I was told about work and it no longer affects me, I'm told so. A notice never just vanishes.
4. A warning that gave me less time than my lease agrees is shown to the managers as late.
5. Once work has begun, no edit wipes a late warning from the record.
6. Finished or canceled work, and its notices, stay as they were.
7. A warning that was in time isn't shown as late, unless the start is brought forward or my lease
   asks for longer. If my parcel drops out of the notice and comes back, that's a new warning.
8. Only I and the managers can see my notices, and only managers can change parcels or work.
9. A move doesn't make my warning late if the new start is a full lease period after that warning,
   and at most 24 hours before the furthest-off start that I've been given since.
10. No run of small moves brings work forward by more than 24 hours on my old warning.
11. No admin can demote or reset a newer admin, and no restart gives a demoted admin the role back.

## Other rules that a user would notice
- One server is for one wind farm, and each manager sees all of it.
- Nobody signs up by themselves. A parcel can only name people who have been invited.
- A person has to join before they can be made a manager. If a manager's or an admin's role changes,
  the codes that they handed out stop working, even if they're made a manager again. Resetting their
  password doesn't end those codes, since they may be in the post.
- A manager can give a new code to a landholder, and an admin can to a manager or an older admin
  too. It ends any earlier code.
- A manager holds the codes that they hand out, and the server can't tell who used one. A password
  that was set with a code outlasts that manager's role, until someone resets it.
- A newer admin outranks every older one, and can make them a manager or a landholder. An admin who
  tries to demote or reset a newer admin, an equal or themselves gets 403. Admins who were saved
  before there were ranks are each other's equals, below any added since. All are shown as `admin`.
- Only starting the server with a name never used before adds an admin. Starting it with an old
  name, even one that was only invited, changes nobody's role or rank.
- Accounts are never deleted, since the notices are a record of who was told.
- A parcel has one lease: one notice distance and one warning period cover all who hold it.
- A parcel has one outline, so two pieces have to be joined by a seam. That counts as an edge, and
  work near it gets a notice.
- A parcel needs an owner. Someone who is listed as owner and tenant is shown as its owner.
- An outline or an area may go either way round, and may repeat its first point at the end. It's
  refused if it crosses itself, even at a corner, or encloses no ground. It may touch itself, so a
  hole can be traced the opposite way round, and joined on by a seam. Running along itself counts as
  touching, whichever side it leaves by.
- Work at exactly the notice distance counts, and so does an area of work that surrounds a parcel.
- A person counts as warned once the notice is in their inbox, even if they haven't joined or looked.
  No mail is sent.
- A warning period is in whole days of 24 hours, with no holidays.
- A parcel's warning keeps its date if the new start is at most 24 hours before the furthest-off
  start that its notice has shown since that warning was dated. So small moves add up, and a
  postponement counts. Otherwise, or if the parcel wasn't listed just before, the warning is dated at
  the change, and the count begins again from the new start.
- Each person's warning for each parcel has its own count. One that was saved before there were
  counts begins from the start that its notice shows.
- Lateness is measured against the latest start, so a warning that kept its date can fall short.
- A warning of exactly the agreed period is in time. One that comes after the start is always late,
  even for a tenant who only arrived then.
- Work counts as begun once its announced start has passed. Before that, postponing it, moving it
  away or canceling it clears a late warning.
- Work can be announced with a start that has passed, but not with an end that has. Changing the end
  to a time that has passed marks it finished.
- Any change to work puts its notice back at the top of each affected person's inbox. Saving the
  same plan again does nothing. Someone who's partway through the pages finds it on the first one.
- Someone who's no longer affected is told once, and hears no more unless they're affected again.
- Time is the machine's clock. If that's set back to before the end of finished work, the work opens
  again, and until its next change its notices lack what was done to parcels while it was finished.
  While the clock is behind, warnings are dated too early, so a late one can look in time, and edits
  can clear late warnings of work that has begun.
