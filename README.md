# Notices for Neighboring Landowners

An HTTP service that sends a wind farm's work notices to the owners and tenants of every parcel
close enough to be affected.

Land managers upload parcels and announce work. Each landholder gets one notice for each piece of
work, which lists all of their affected parcels and is kept up to date as the work or the parcels
change. Managers see whose warning came too late, who has really got the news, and whom to chase
first. NOTES.md has the rules and the open questions.

## Running it

    stet build
    ADMIN_NAME=admin ADMIN_PASSWORD='a long password' tmp/main

It listens on `HOST` and `PORT` (127.0.0.1:8080), and keeps its data in the folder `DATA` (data/).
The two `ADMIN_` settings create the first account, and are only needed the first time. Starting
with a name that has never been used adds another admin, who outranks all the older ones, and so can
reset a lost password of theirs. Starting with an old name changes nobody's role, rank or password.

In another terminal, invite Ann, upload her field, and announce a trench 30 m from it:

    api=http://127.0.0.1:8080
    field() { python3 -c "import json, sys; print(json.load(sys.stdin)['$1'])"; }
    log_in() { curl -s $api/login --json "{\"name\": \"$1\", \"password\": \"$2\"}" | field token; }
    admin="Authorization: Bearer $(log_in admin 'a long password')"

    code=$(curl -s $api/people -H "$admin" --json '{"name": "ann"}' | field code)
    curl $api/parcels -H "$admin" --json '{"parcels": [{"id": "north-field",
      "outline": [[0, 0], [400, 0], [400, 300], [0, 300]], "owners": ["ann"], "tenants": [],
      "notice_distance": 50, "warning_days": 14}]}'
    work=$(curl -s $api/works -H "$admin" --json '{"title": "Cable trench",
      "place": {"path": [[-100, 330], [500, 330]]},
      "starts_at": "2030-05-01T07:00:00Z", "ends_at": "2030-05-09T17:00:00Z"}' | field id)
    curl $api/late-notices -H "$admin"

Ann joins with the code that she was handed, and finds the notice waiting:

    curl $api/join --json "{\"code\": \"$code\", \"password\": \"tractors at dawn\"}"
    ann="Authorization: Bearer $(log_in ann 'tractors at dawn')"
    curl $api/inbox -H "$ann"

She's on the managers' list of whom to chase until she acknowledges it, or a manager records a
letter, a visit or a call:

    curl $api/unreached -H "$admin"
    curl $api/inbox/$work/acknowledge -H "$ann" --json '{"version": 1}'

### Two limits

- **The machine's clock has to be right.** Warnings are dated by it, so while it's behind, a late
  warning can look in time. Setting it back can reopen finished work, with stale notices.
- **If a departing manager may have used a landholder's code, reset that landholder's password.**
  The server can't tell who used a code, and taking away the manager's role only ends unused ones.
  Whoever has the password can acknowledge that landholder's notices, and receipts are for good.

### Shutting out an admin

1. Restart the server with an `ADMIN_NAME` that nobody has had or been invited by, and a new
   `ADMIN_PASSWORD`. Log in with those. If there's a newer admin whom you trust, skip this step.
2. Find the old admin's `id` in `GET /people`.
3. Send `{"role": "landholder"}` to `PUT /people/:id/role`. That takes their rights at once, and ends
   the unused codes that they handed out. A reset alone would leave their rank and those codes.
4. Send `{"resets_password": true}` to `POST /people/:id/code`. That ends their password and tokens.
   Hand over the new code only if they're to keep an inbox.
5. Go through `GET /people`. Do steps 3 and 4 for any manager whom they shouldn't have made, and any
   manager or older admin whose code they may have used. Do step 4 for any such landholder.

Admins who were added before there were ranks are each other's equals, so it takes a new one to shut
out any of them.

## Routes

| Route | Who | What it does |
|-|-|-|
| `POST /join` | anyone | Takes a `code` and a new `password` |
| `POST /login` | anyone | Takes `name` and `password`, and returns a bearer `token` |
| `POST /logout`, `POST /password` | signed in | The second takes `old_password` and `new_password` |
| `GET /inbox` | signed in | The caller's notices, last sent first. A `status` is `affected`, `no_longer_affected` or `canceled`. Each has a `version` and `is_received`, and each of its parcels a `received_at` |
| `GET /inbox/:id` | signed in | Their notice of that work. If they're affected, it has the `description` and `place` too |
| `POST /inbox/:id/acknowledge` | signed in | Takes a `version`, records that they got it, and returns their notice |
| `POST /people` | manager | Invites a `name`, and returns a `code` to hand over, which works once within 30 days |
| `GET /people` | manager | Everyone, with their `id`, `role` and `has_joined` |
| `POST /people/:id/code` | manager | A new code. Send `{}`, or for a forgotten password `{"resets_password": true}`. The caller has to outrank them |
| `PUT /people/:id/role` | admin | Sets `role` to `manager` or `landholder`, for anyone whom the caller outranks |
| `POST /parcels` | manager | Adds or replaces parcels by `id`, all or none. It leaves other parcels alone |
| `POST /parcels/:id/rename` | manager | Gives it a new `id`, and returns it, or 409 `taken`. Its notices of open work are sent again with that id, but nobody is warned afresh |
| `GET /parcels`, `GET /parcels/:id`, `DELETE /parcels/:id` | manager | |
| `POST /works`, `PUT /works/:id` | manager | Announces or changes work: `title`, an optional `description`, `place`, `starts_at` and `ends_at`. A change may name the `revision` that was edited |
| `POST /works/:id/cancel` | manager | Cancels it, and tells those affected |
| `GET /works`, `GET /works/:id` | manager | With a `status`, `people_told`, `people_told_late` and `people_unreached` |
| `GET /works/:id/notices` | manager | Each person's notice, whether they've joined, their `late` warnings, their `receipts`, the parcels that were `received_late`, and when it's `due_at` |
| `GET /late-notices` | manager | The same, for just the notices that have a late warning. `?work=ID` narrows it |
| `GET /unreached` | manager | The same, for those who have yet to get their latest news, earliest `due_at` first. It leaves out a notice whose end has passed, unless `?work=ID` narrows it |
| `POST /works/:id/receipts` | manager | Records `receipts`, all or none. Each has a `person` by name, a `version`, `how` (`letter`, `visit` or `phone`), `at` and an optional `note`. Returns how many were `saved`, which leaves out repeats |

- **Places** are `{"point": [x, y]}`, `{"path": [[x, y], …]}` or `{"area": [[x, y], …]}`.
  Coordinates and distances are in meters, with up to three decimal places. Times are RFC 3339.
- **Tenants.** An upload may leave out `tenants` for a parcel that's new or has none. For one that
  has some, the whole upload gets 400 with the first such field, as in `parcels[1].tenants`. An
  empty list removes them.
- **Edits.** One whose end has passed finishes the work for good, so it has to leave the start as it
  is, or it gets 400 with the field `ends_at`. Moving the start and finishing the work take two
  edits. Other mistyped dates aren't caught: a start in the wrong year, with an end that's yet to
  come, is accepted, and can make people late for good.
- **Old copies.** Send an edit's `revision`, so as not to undo another manager's change. Any whole
  number but the present one gets 409 `stale`, even if the plan is the same. Without it, the last
  edit wins. Unknown or closed work is refused first, then a stale edit, and then one whose end has
  passed.
- **Late entries.** `late` has one entry for each warning of each parcel, for old and closed work
  too. Among the starts and leases that it's on record as late for, it shows the one with the most
  `seconds_late`, and of equals, the earliest `starts_at`. A warning that's dated afresh has its own
  entry, and so does a different parcel that has had the same id.
- **Lists** return `items` and `next`. Pass that as `?from=` for the next page, with a `limit` of
  up to 200. A page of large items may be shorter, so go on until `next` is null. The pages of any list
  can miss a row that changes meanwhile, as when a notice moves to the top of its inbox.
- **Errors** have an `error` code, a `message`, and for bad input the `field`.
- **Retries** are safe for 7 days with an `Idempotency-Key` header, even across restarts. In that
  time a repeat isn't done again. It gets the first reply, or 409 `already_done` if that was large
  or held a code. A later repeat may be done again. A caller may use 700,000 keys in 7 days, and
  then gets 429. Logging in ignores the key, and a repeat of joining, logging out or changing a
  password is refused, since the first one ended its code or its session. A key from when keys
  lasted one day still ends after that day.
- **Limits.** A shape has up to 5,000 points, within 100,000 km of the origin. A parcel has up to
  100 owners and 100 tenants, and a lease up to 100 km and 3,650 days. An upload has up to 1,000
  parcels in 8 MiB. A change that takes more than 5 s or 256 MiB to work out is refused whole, with
  422 or 413. A trench of 5,000 points takes about 0.1 s among 10,000 parcels of 200 corners, and
  0.6 s if it affects them all. Checking an upload's outlines comes before that limit, and doesn't
  hold up other changes. A batch has up to 1,000 receipts, with notes of up to 500 characters. That
  takes about 0.1 s, or 1.2 s if they're all for one person who holds 10,000 parcels. The first page
  of `/unreached` passes over ended notices that were never received, at about 0.2 s for 300,000.
  A rename takes about 0.4 s for a parcel with 200 holders and 100 pieces of open work nearby.
  Each new start for work under way adds to the stored record of its late warnings, though not to
  `late`. For one holder of 10,000 parcels that were all warned late, the 46th gets 413.

## What's proved, and what isn't

The proofs are about what the server works out and saves. They all share these limits:

- **Reading requests and writing replies is only tested.** That includes the checks on ids and
  outlines, passing on just what was sent, status codes, pages and the counts of people.
- **They don't promise that a request succeeds.** Where a rule below says when something is refused,
  it can also be refused for bad input, the caller's role, or the limits on time and memory.
- **They trust** the library's store, its sign-in to say who the caller is, and the machine's clock.

**Distances** (src/edges.stet, src/winding.stet and src/shape.stet)

- The distance is the true one between the nearest edges, rounded up to the millimeter. So work at
  exactly the notice distance counts.
- Work counts, at a distance of 0, if any of its points or corners is inside the parcel, or if it's
  an area with any of the parcel's corners inside it. Otherwise only the edges' distance counts.
  "Inside" means that the outline goes round the point more often one way than the other.

**After every change, by any route** (src/state/invariants.stet and `State.rules`)

- For all open work, each person's notice lists just the parcels that they own or rent and that are
  near enough, each with the right distance, holding and warning period.
- Whoever open work affects has the status `affected`, and its latest title and times. Anyone else
  who was told has `no_longer_affected`. No notice of canceled work lists a parcel.
- A notice is only sent, or its words changed, for someone whom the work affects or did until then.
- A warning keeps its date if that parcel was already listed, and the new start is at most 24 hours
  before the furthest-off one that's been shown since that date. Otherwise it's dated at the change.
  A parcel that's renamed counts as the same one, here and below.
- Only managers change parcels, work or what a notice says.
- No notice or work is removed. Finished or canceled work, and what its notices say, don't change.
- Each change to work raises its revision, so no revision stands for two plans.
- A change that finishes or cancels work leaves its start as it was.
- A late warning stays on record for good once the start that its notice shows has passed. If work
  that had begun is given a start in the future, new late warnings can be cleared until then.

The first two are proved from an empty server on, as long as the clock isn't set back to before the
end of finished work. The last five are also checked as each change is saved. Nobody can have two
notices of one piece of work, since they're stored by person and work.

**Each action** (src/state/)

- Announcing, changing or canceling work saves just that, and leaves the parcels, other work and
  its notices alone. Changing or canceling is refused just if the work is unknown, finished or
  canceled, or if the edit names any revision but the present one, or moves the start and has an end
  that has passed. That changes nothing. Which refusal comes first is only tested. Whoever was
  affected by canceled work has the status `canceled`.
- A change to parcels saves just those parcels, and leaves the work alone.
- An upload only takes a tenant off a parcel if it has a list of that parcel's tenants without them.
  It's refused just if it leaves out the list for a parcel that has some, and that changes nothing.
  Which field the refusal names is only tested.

**Renames** (src/notice/renames.stet and `State.rename_parcel`)

- A rename is refused just if the parcel is unknown or another has the id. That changes nothing, and
  nor does giving it the id that it has. Otherwise the same parcel is saved under the new id, the old
  one is free, and no other parcel, work or receipt changes.
- Each holder's notice of open work that lists it is sent once more, with the same warning under the
  new id, and isn't news. No other notice changes. The one exception is a notice that a wrong clock
  has left with the new id in it already, which is left alone.
- It never changes when someone was warned, when they got that warning, or whether their notice is
  received or they're unreached.
- It makes no warning late that was in time, and neither wipes nor repeats one that was late. It
  neither joins two warnings' entries nor splits one's.
- Only a warning that's still listed in a notice of open work takes the new id. Others keep the old
  one, so a late entry may bear an id that now belongs to a parcel that was warned in time.

**Late warnings** (src/notice/lateness.stet, src/notice/moves.stet and `State.late_rows`)

- A notice's late warnings are just those that give less time than the lease agrees, and those that
  have stayed on record. The managers' late list is drawn from just the notices that have one.
- Each late warning has exactly one entry, which is the one that "Late entries" above describes. Its
  `seconds_late` is the time past the deadline, rounded up. That each list shows those entries is
  only tested.
- No edit to work or parcels makes a warning's entry less late than it was for a start that had
  passed.
- A listed parcel that has no late warning doesn't get one, unless the start is brought forward or
  the lease asks for longer.
- A move doesn't make a warning late if the new start is a full lease period after it, and at most
  24 hours before the furthest-off start that's been shown since.
- No run of small moves brings work forward by more than 24 hours on an old warning, even with
  renames between them.

**Versions and receipts** (src/notice/, src/state/receipts.stet and `State.rules`)

- Each time that a notice is sent, it's the next version. It's news in just the cases in NOTES.md.
- A notice is received just if there's a receipt for its latest news or a later version. No receipt
  is for a version that's yet to be sent, so news always begins unreceived. This is proved from a
  server with no receipts on.
- A parcel's `received_at` is the earliest time among receipts for the version that dated its warning
  or a later one. Finding the earliest is proved. That it's shown for that version is only tested.
- By any route, only its reader acknowledges a notice, only a manager records the other kinds, and
  no receipt is changed or removed. These are also checked as each change is saved.
- Acknowledging is refused just if the caller has no such notice or version, and changes nobody
  else's notice or receipts. No receipt changes what any notice says.
- A receipt that a manager records is dated between when its version was sent and the present.
- A notice is due at the earliest of its parcels' deadlines.
- **Only tested:** that acknowledging or recording really saves the receipt, and a repeat doesn't; who
  is on `/unreached`, and in what order; and `received_late`.

For a notice that was saved before the 24-hour rules, its starts and ends are counted from the ones
that it showed then.

**Who sees what** (src/main.stet and src/inbox.stet)

- Every route needs a manager, except for joining, logging in and out, changing a password, reading
  and acknowledging the inbox, and the health check.
- `GET /inbox/:id` finds any notice that the caller has. Its reply or refusal depends on nothing but
  that notice, and on the work if it affects them.
- Each item of `GET /inbox` is made from one of the caller's own notices, and nothing else. That its
  pages miss none, and that their order and cursors give nothing away, is only tested.
- The proofs say nothing of what a reply's timing might give away.

**Admins** (src/main.stet and src/accounts.stet)

- No route gives anyone an admin's role.
- A new admin outranks everyone before them. Working out that rank from a list of people is proved.
  That the list has everyone, and that the admin is given the rank, is only tested.

**The rest is only tested**

- Requests and replies: generated histories are played against a plain model (src/model.tests), both
  on the stored data and through the routes. The built server's distances are compared with a slow
  version in exact fractions.
- Accounts: invitation codes, that only admins set roles, that only someone of a higher role or rank
  can demote or reset a person, and that no restart gives a role back. The library checks ranks on
  each call, and package.stet forbids its way round that. The generated access test tries every route.
- Crashes, retries, races, and the largest inputs.
