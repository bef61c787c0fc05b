# Reviews

## 2027-01-07, of 6d20812

One small bug, in retries. None was found in distances, notices, lateness, receipts, renames or access.

### Bug: a retry after a day announces the work twice
- **Input.** Ann owns a parcel near (100, 50). A manager sends `POST /works` for that point, with
  `Idempotency-Key: key-1`, and sends the very same request 25 hours later, as a queued job might
  after a weekend.
- **Right answer.** The first reply again, or 409 `already_done`, and one notice for Ann. README.md
  says "A repeat is never done twice", and gives no time limit.
- **What it did.** 201 with a new id. There are two pieces of work, and Ann has a notice of each. A
  repeat after 23 hours was handled rightly. Seen through the routes, with a test's simulated clock.

### For the owner to decide
Each of these follows NOTES.md, but could hurt someone. Ann owns `north`, on a 14-day lease.

1. **A mistyped start makes people late for good.** Work was announced on 7 January 2027 to start on
   1 March 2026, and corrected at once to 2027. Ann has 52 days' warning, but stays on record as 326
   days late. Should a manager be able to mark such an entry as a mistake?
2. **After a rename, the late list can point at the wrong parcel.** Ann's warning was late for `north`
   and in time for `east`. Once the work had begun, `north` was deleted and `east` renamed `north`.
   Her notice now lists one parcel, `north`, with a late warning for `north`, and nothing shows that
   they're different land. Likewise (the open question in NOTES.md), finished work's notices keep an
   old id after it has gone to Bob's parcel, and a parcel that was warned late twice and then renamed
   is listed as both `n2` and `north`. Should an entry say that its id is a former one?
3. **Work that has begun can count as not begun again.** Work was `under_way`, and its start was then
   moved to two days ahead, which made it `planned`. Bob was added, and was late. Canceling wiped his
   late warning. Should rule 5 hold from the first start that passed?
4. **One late warning is listed again for each correction of the start.** With the work under way,
   moving its start by a minute gave Ann two entries for `north`, with the same `warned_at`. For a
   holder of 10,000 parcels, the 46th such move got 413, and the late list's one item was 84 MB.
   Should a correction replace the entry?
5. **Work can grow a great deal without being news.** Ann acknowledged a point inside her field. It
   was changed to an area that covers the whole field. She got version 2, but is still shown as having
   received the news, so nobody will chase her. Should a new place inside a parcel be news?
6. **Work that overruns can't be extended** once its end has passed: 409 `closed`. It has to be
   announced anew, which warns everyone late. Should there be a way to reopen it?

These three were settled by the owner before, and are still so:
- A manager who used Cyd's code, and was then demoted, acknowledged Cyd's notice. That took Cyd off
  `/unreached`.
- A clock that's set back hides a late warning, and reopens work with stale notices (seen by running
  the project's own tests of this).
- An outline may change sides while it runs along itself, so two pieces that overlap can cancel out.
  With `[0,0],[600,0],[600,300],[0,300],[0,0],[300,0],[300,300],[900,300],[900,0],[300,0]` and a notice
  distance of 50 m, work at (450, 150) told nobody.

### What was tried, on the built server
- 4,800 random steps against a new model written from NOTES.md: uploads, deletes, moves, cancellations,
  renames, receipts and kills. Each step compared every notice, and the paged lists.
- Odd names, ids, numbers, times, cursors and fields. Holes, the grid's corners, and the exact notice
  distance and a millimeter past it.
- A stranger and a landholder on the managers' routes, a demoted manager and admin, and restarts with
  used names.
- 100 races of renames, edits, acknowledgments and repeats, and 15 kills during renames. A second server
  on the same data, data behind a link, and each data file cut short. Each either refused to start or
  still had the last rename.
- Large inputs: 10,000 parcels for one holder, 1,000 holders under 300 pieces of work, and 5,000-point
  shapes. Each request took under 2 s, as did `/unreached` past 2 million ended notices. The exception
  is known: uploading 100 dense zigzags of 5,000 points took 24 s.
