# Reviews

## 2027-01-07, of 6d20812

One small bug, in retries. None was found in distances, notices, lateness, receipts, renames or access.

### Bug: a retry after a day announces the work twice
- **Input.** Ann owns a parcel near (100, 50). A manager sends `POST /works` for that point, with
  `Idempotency-Key: key-1`, and sends the very same request 25 hours later, as a queued job might
  after a weekend.
- **Right answer.** The first reply again, or 409 `already_done`, and one notice for Ann. README.md
  says "A repeat is never done twice", and gives no time limit.
- **What it did.** 201 with a new id. There are two pieces of work, and Ann has a notice of each. A
  repeat after 23 hours was handled rightly. Seen through the routes, with a test's simulated clock.

### For the owner to decide
Each of these follows NOTES.md, but could hurt someone. Ann owns `north`, on a 14-day lease.

1. **A mistyped start makes people late for good.** Work was announced on 7 January 2027 to start on
   1 March 2026, and corrected at once to 2027. Ann has 52 days' warning, but stays on record as 326
   days late. Should a manager be able to mark such an entry as a mistake?
2. **After a rename, the late list can point at the wrong parcel.** Ann's warning was late for `north`
   and in time for `east`. Once the work had begun, `north` was deleted and `east` renamed `north`.
   Her notice now lists one parcel, `north`, with a late warning for `north`, and nothing shows that
   they're different land. Likewise (the open question in NOTES.md), finished work's notices keep an
   old id after it has gone to Bob's parcel, and a parcel that was warned late twice and then renamed
   is listed as both `n2` and `north`. Should an entry say that its id is a former one?
3. **Work that has begun can count as not begun again.** Work was `under_way`, and its start was then
   moved to two days ahead, which made it `planned`. Bob was added, and was late. Canceling wiped his
   late warning. Should rule 5 hold from the first start that passed?
4. **One late warning is listed again for each correction of the start.** With the work under way,
   moving its start by a minute gave Ann two entries for `north`, with the same `warned_at`. For a
   holder of 10,000 parcels, the 46th such move got 413, and the late list's one item was 84 MB.
   Should a correction replace the entry?
5. **Work can grow a great deal without being news.** Ann acknowledged a point inside her field. It
   was changed to an area that covers the whole field. She got version 2, but is still shown as having
   received the news, so nobody will chase her. Should a new place inside a parcel be news?
6. **Work that overruns can't be extended** once its end has passed: 409 `closed`. It has to be
   announced anew, which warns everyone late. Should there be a way to reopen it?

These three were settled by the owner before, and are still so:
- A manager who used Cyd's code, and was then demoted, acknowledged Cyd's notice. That took Cyd off
  `/unreached`.
- A clock that's set back hides a late warning, and reopens work with stale notices (seen by running
  the project's own tests of this).
- An outline may change sides while it runs along itself, so two pieces that overlap can cancel out.
  With `[0,0],[600,0],[600,300],[0,300],[0,0],[300,0],[300,300],[900,300],[900,0],[300,0]` and a notice
  distance of 50 m, work at (450, 150) told nobody.

### What was tried, on the built server
- 4,800 random steps against a new model written from NOTES.md: uploads, deletes, moves, cancellations,
  renames, receipts and kills. Each step compared every notice, and the paged lists.
- Odd names, ids, numbers, times, cursors and fields. Holes, the grid's corners, and the exact notice
  distance and a millimeter past it.
- A stranger and a landholder on the managers' routes, a demoted manager and admin, and restarts with
  used names.
- 100 races of renames, edits, acknowledgments and repeats, and 15 kills during renames. A second server
  on the same data, data behind a link, and each data file cut short. Each either refused to start or
  still had the last rename.
- Large inputs: 10,000 parcels for one holder, 1,000 holders under 300 pieces of work, and 5,000-point
  shapes. Each request took under 2 s, as did `/unreached` past 2 million ended notices. The exception
  is known: uploading 100 dense zigzags of 5,000 points took 24 s.

## 2027-01-07, second review, of 2daa07b

No new bug was found. The code hasn't changed since the review above, so its bug and questions stand.

### For the owner to decide
None of these breaks a rule in NOTES.md, but each could hurt someone. All were seen on the built
server. The numbers go on from those above.

7. **Shortening a lease for a while hides a late warning for good.** Ann's warning was over 13 days
   late. Before the start, `north` was uploaded with `warning_days` 0, and after the end with 14 again.
   `/late-notices` is empty, and the only trace is the 0 in that notice. Should that leave a record?
8. **Work that moves on wipes the record that the news never arrived.** Work began inside `north` with
   no receipt from Ann, so she was unreached, with `received_late` `["north"]`. It then moved 5 km off.
   She's on neither list now, though the crew had been on her land. Should `received_late` stay once
   work has begun, as a late warning does?
9. **One manager can undo another's move without knowing.** One moved work from Ann's land to Bob's.
   Another then sent a new title with the plan as it was before: 200. Bob was told that he's no longer
   affected. `PUT /works/:id` refuses a `revision` and ignores `If-Match`, so a client can't guard
   against this. Should it take the revision that was edited?
10. **A wrong year in an edit closes the work at once.** Work for March 2027, which Ann had acknowledged,
    was changed to March 2026: 200, `finished`, and Ann is 325 days late. Correcting or canceling it gets
    409. Unlike 1, it can't be put right. Should an edit be refused if it ends work before it was announced?
11. **An upload that leaves out `tenants` removes them.** Bob, a tenant who was warned in time, was told
    that work under way no longer affects him. Putting him back made him late, which stays on record.
    Should `tenants` be required when a parcel that has some is replaced?
12. **Someone can hold wrong news and not be chased.** Ann had acknowledged version 1 each time.
    - "Survey" became "Blasting" while under way. That isn't news. Nor is a start that's put off from
      1 May to 25 June. Should a manager be able to mark a change as news?
    - Work for May 2030 moved off her land, and to today. She left `/unreached` when it ended, though
      all that she has received says that a crew comes in May. Should she stay until the end she knows?
13. **A receipt for the wrong person can't be taken back.** One phone call that was recorded under Ann's
    name took her off `/unreached`, and her own notice says that she has it. Should a manager be able to
    mark one as a mistake?
14. **Pages can miss a row that changes meanwhile.** After page 1 of `/unreached`, work on page 3 was
    brought forward. The remaining pages left out its notice, which had become the most urgent. Likewise
    `GET /parcels` missed `west` when it was renamed `12`. NOTES.md warns of this only for the inbox.
15. **Open work can build up until a single parcel can't be changed.** Ann held 10,000 parcels, all in
    each of 160 pieces of work. Uploading one with a new tenant got 413, and so did deleting one, and
    neither can be made smaller. With 1,000 parcels it took 1,900 pieces of work, and a rename got 413
    too. That was from a limit of 64 MiB written by one change, which README.md doesn't give.

### What was tried, on the built server
- Upgrades: data that each of five earlier versions wrote, and data that went through all five in turn.
  Notices, late lists, sessions, live and ended codes, and retry keys came through, and then took receipts
  and renames. Going back either refused to start or lost nothing.
- 240,000 requests from 16 callers at once, while real starts and ends passed. No version had two
  texts or was out of order, and no receipt was lost or doubled. Work can read as `finished` for a moment
  (0.2 s for a large edit) while an edit that came just before its end is saved. One sent after gets 409.
- 52,000 small outlines that touch or cross themselves or do neither, against a separate check of
  crossing, at two scales. All agreed. Those that run along themselves were left out, as settled above.
- A disk that stops taking writes, and 96 MB of memory. Each refused the write, and after a restart had
  just the work and notices that had got 201.
- Retries after a new login, password, role or reset, and of a write that changed nothing. Names that
  differ by case, accent or spaces, or are mail addresses. Odd paths, leap seconds, and deadlines before
  1970. The code, password and token that were looked for were in neither the log nor the data files.
- 60,000 people with a demotion and two new admins, 1,000 parcels uploaded again under 3,000 pieces of
  work (1.9 s), 2,000 renames for one holder with a receipt for each, and pages of the largest shapes.
