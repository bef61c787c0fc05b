# Notes

## Open questions for the owner
The spec is silent on these. Each has the answer that the program gives today.

1. **Does a change to the work start the warning period again?** Only if it brings the start
   forward, or for a parcel that wasn't affected just before. Work that's postponed, or that moves
   closer to a parcel that was already affected, keeps the first warning. So a start that's brought
   forward by a minute, inside the warning period, makes everyone's warning late. The alternative is
   to count from the first warning, and then work for next year could be moved to tomorrow unnoticed.
2. **Does a parcel have one lease?** Yes: one notice distance and one warning period cover all of
   its owners and tenants.
3. **Is the inbox enough?** A person counts as warned once the notice is in their inbox, even if they
   haven't joined or looked. No mail is sent. Managers can see who hasn't joined.
4. **Are warning periods in calendar days?** They're whole days of 24 hours, with no holidays.
5. **May a manager hold a landholder's invitation code?** Yes, since there's no mail. So a manager
   could sign in as a landholder, though they'd see nothing there that they can't see already.
   If they use a code, that password outlasts their role, until another manager resets it, and
   they'd be a manager again if that landholder were made one. The server can't tell who used a code.
   The alternatives are to mail codes, or to reset everyone who joined by a departing manager's code.
6. **Does finished work open again if the machine's clock is set back?** Yes, if it goes back to
   before the work's end. Its notices then lack any change that was made to parcels while it counted
   as finished, until the work is next changed. While the clock is behind, warnings are dated too
   early, so a late one can look in time, and edits can clear late warnings of work that has begun.
   The alternative is never to let time go back. Then a clock that was wrongly ahead for one change
   would finish work for good.
7. **Should resetting a manager's password end the codes that they handed out?** It doesn't, since
   those may be in the post. If the account was stolen, take its role away too, which ends them.
8. **Can an admin be removed?** No. A second admin can be added (README.md), but neither can demote
   or reset the other. The alternative is to let the newer one outrank the older.
9. **Can a parcel be in two pieces?** Only if a seam joins them, and the seam counts as an edge, so
   work near it gets a notice. The alternative is several outlines for one parcel.

## What must always hold
These take the machine's clock to be right, and a code to be used by the person that it's for
(questions 5 and 6).

1. If work comes within my lease's notice distance of my parcel's nearest edge, or is inside my
   parcel, I'm told, whether I own it or rent it.
2. I get one notice for one piece of work, and it lists all of my affected parcels and no others.
3. If I was told about work and it no longer affects me, I'm told so. A notice never just vanishes.
4. A warning that gave me less time than my lease agrees is shown to the managers as late.
5. Once work has begun, no edit wipes a late warning from the record.
6. Finished or canceled work, and its notices, stay as they were.
7. A warning that was in time isn't shown as late, unless the start is brought forward or my lease
   asks for longer. If my parcel drops out of the notice and comes back, that's a new warning.
8. Only I and the managers can see my notices, and only managers can change parcels or work.

## Other rules that a user would notice
- One server is for one wind farm, and each manager sees all of it.
- Nobody signs up by themselves. A parcel can only name people who have been invited.
- A person has to join before they can be made a manager. If a manager loses that role, the codes
  that they handed out stop working, even if they get the role back.
- A manager can give a new code to a landholder, and the admin can to a manager too. It ends any
  earlier code.
- Accounts are never deleted, since the notices are a record of who was told.
- A parcel needs an owner. Someone who is listed as owner and tenant is shown as its owner.
- An outline or an area may go either way round, and may repeat its first point at the end. It's
  refused if it crosses itself, even at a corner, or encloses no ground. It may touch itself, so a
  hole can be traced the opposite way round, and joined on by a seam. Running along itself counts as
  touching, whichever side it leaves by.
- Work at exactly the notice distance counts, and so does an area of work that surrounds a parcel.
- A warning of exactly the agreed period is in time. One that comes after the start is always late,
  even for a tenant who only arrived then.
- Work counts as begun once its announced start has passed. Before that, postponing it, moving it
  away or canceling it clears a late warning.
- Work can be announced with a start that has passed, but not with an end that has. Changing the end
  to a time that has passed marks it finished.
- Any change to work puts its notice back at the top of each affected person's inbox. Saving the
  same plan again does nothing. Someone who's partway through the pages finds it on the first one.
- Someone who's no longer affected is told once, and hears no more unless they're affected again.
