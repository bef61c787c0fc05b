# Notes

## Open questions for the owner
The spec is silent on these. Each has the answer that the program gives today.

1. **Does a change to the work start the warning period again?** Only if it brings the start
   forward, or for a parcel that wasn't affected just before. Work that's postponed, or that moves
   closer to a parcel that was already affected, keeps the first warning.
2. **Does a parcel have one lease?** Yes: one notice distance and one warning period cover all of
   its owners and tenants.
3. **Is the inbox enough?** A person counts as warned once the notice is in their inbox, even if they
   haven't joined or looked. No mail is sent. Managers can see who hasn't joined.
4. **Are warning periods in calendar days?** They're whole days of 24 hours, with no holidays.
5. **May a manager hold a landholder's invitation code?** Yes, since there's no mail. So a manager
   could sign in as a landholder, though they'd see nothing there that they can't see already.

## What must always hold
1. If work comes within my lease's notice distance of my parcel's nearest edge, or is inside my
   parcel, I'm told, whether I own it or rent it.
2. I get one notice for one piece of work, and it lists all of my affected parcels and no others.
3. If I was told about work and it no longer affects me, I'm told so. A notice never just vanishes.
4. A warning that gave me less time than my lease agrees is shown to the managers as late.
5. Once work has begun, no edit wipes a late warning from the record.
6. Only I and the managers can see my notices, and only managers can change parcels or work.
