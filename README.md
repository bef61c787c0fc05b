# Notices for Neighboring Landowners

Before a wind farm's crews dig a trench or bring in a crane, its land managers have to tell the
people nearby. This HTTP service works out whom to tell, and keeps the record.

Managers upload parcels of land and announce work. Each owner or tenant who is close enough gets one
notice in their inbox, and it's kept up to date as the work or the parcels change. Managers see who
was warned too late, and whom they still have to reach. No mail is sent.

## Running it

    stet build
    ADMIN_NAME=admin ADMIN_PASSWORD='a long password' tmp/main

The server listens on `HOST` and `PORT` (127.0.0.1:8080), and keeps its data in the folder `DATA`
(data/). The two `ADMIN_` settings create the first account, and are only needed the first time.

In another terminal, invite Ann, upload her field, and announce a trench 30 m from it:

    api=http://127.0.0.1:8080
    field() { python3 -c "import json, sys; print(json.load(sys.stdin)['$1'])"; }
    log_in() { curl -s $api/login --json "{\"name\": \"$1\", \"password\": \"$2\"}" | field token; }
    admin="Authorization: Bearer $(log_in admin 'a long password')"

    code=$(curl -s $api/people -H "$admin" --json '{"name": "ann"}' | field code)
    curl $api/parcels -H "$admin" --json '{"parcels": [{"id": "north-field",
      "outline": [[0, 0], [400, 0], [400, 300], [0, 300]], "owners": ["ann"], "tenants": [],
      "notice_distance": 50, "warning_days": 14}]}'
    work=$(curl -s $api/works -H "$admin" --json '{"title": "Cable trench",
      "place": {"path": [[-100, 330], [500, 330]]},
      "starts_at": "2030-05-01T07:00:00Z", "ends_at": "2030-05-09T17:00:00Z"}' | field id)

Her lease asks for 14 days, and she has had more, so the first of these lists is empty. She's on the
second, because nothing shows yet that her notice has reached her:

    curl $api/late-notices -H "$admin"
    curl $api/unreached -H "$admin"

Ann joins with the code that she was handed, and finds the notice waiting. She acknowledges it as it
was first sent, which takes her off that list:

    curl $api/join --json "{\"code\": \"$code\", \"password\": \"tractors at dawn\"}"
    ann="Authorization: Bearer $(log_in ann 'tractors at dawn')"
    curl $api/inbox -H "$ann"
    curl $api/inbox/$work/acknowledge -H "$ann" --json '{"version": 1}'

## The words that it uses

- A parcel's **lease** agrees a notice distance and a warning period. Work affects the parcel if
  it's inside it, surrounds it, or is at most that distance from its nearest edge.
- A piece of work has a **plan**, which is its title, description, place, start and end. Its
  **revision** goes up with each change. It's **open** until it ends or is canceled, and then
  it's **closed**.
- A **notice** tells one person of one piece of work, and lists all of their affected parcels. Its
  **version** goes up each time that it's sent again.
- A **warning** is one parcel's line in a notice, with the date from which its period counts. It's
  **late** if it gave less time than the lease agrees. Bringing the start forward by more than 24
  hours in all dates it afresh.
- A version is **news** if its reader needs to get it even though they got the one before, as when
  the work comes nearer. A new title isn't news.
- A **receipt** records that someone got a version. They acknowledge it themselves, or a manager
  records a letter, a visit or a call. A notice is **received** if it has a receipt for its latest
  news or a later version, and until then its reader is **unreached**.

NOTES.md has the exact rules.

## What a manager should know

- **An edit replaces the whole plan,** so leaving out `description` clears it.
- **Send the `revision` that you edited,** so as not to undo another manager's change. Any whole
  number but the present one gets 409 `stale`, even if the plan is the same. Without it, the last
  edit wins.
- **An edit whose end has passed finishes the work for good.** It has to leave the start as it is,
  or it gets 400 with the field `ends_at`, so moving the start and finishing take two edits. Other
  mistyped dates aren't caught: a start in the wrong year can make people late for good.
- **For a parcel, the last upload wins,** even if it was made from an old copy.
- **An upload may only leave out `tenants` for a parcel that's new or has none.** Otherwise it gets
  400 with the first such field, as in `parcels[1].tenants`. An empty list removes them.
- **The pages of any list can miss a row that changes meanwhile,** as when a notice moves to the
  top of its inbox.
- **The machine's clock has to be right.** Warnings are dated by it, so while it's behind, a late
  warning can look in time. Setting it back can reopen finished work, with stale notices.
- **If a departing manager may have used a landholder's code, reset that landholder's password.**
  The server can't tell who used a code, and taking away the manager's role only ends unused ones.
  Whoever has the password can acknowledge that landholder's notices, and receipts are for good.

## Limits

| What | At most |
|-|-|
| A shape | 5,000 points, within 100,000 km of the origin |
| A parcel | 100 owners and 100 tenants, and a lease of 100 km and 3,650 days |
| An upload | 1,000 parcels, in 8 MiB |
| A plan | 200 characters of title, and 10,000 of description |
| A batch of receipts | 1,000 receipts, with notes of 500 characters |
| A page of a list | 200 items |
| One caller's retry keys | 700,000 in 7 days, and then they get 429 |
| One change | 5 s and 256 MiB to work out, and 64 MiB written. Past that it's refused whole, with 422 or 413 |

A change writes the whole of each notice that it alters. So a holder with very many parcels under
much open work can make even a small change get 413, as 10,000 parcels under 160 pieces of work do.
Each new start for work under way also adds to the stored record of its late warnings. For one holder
of 10,000 parcels that were all warned late, the 46th gets 413.

Large requests mostly take a second or less. For instance, a trench of 5,000 points that affects
10,000 parcels takes about 0.6 s. Checking an upload's outlines can take longer, but it comes before
the limit on a change, and doesn't hold up other changes.

## Routes

| Route | Who | What it does |
|-|-|-|
| `POST /join` | anyone | Takes a `code` and a new `password` |
| `POST /login` | anyone | Takes `name` and `password`, and returns a bearer `token` |
| `POST /logout`, `POST /password` | signed in | The second takes `old_password` and `new_password` |
| `GET /inbox` | signed in | The caller's notices, last sent first. A `status` is `affected`, `no_longer_affected` or `canceled`. Each has a `version` and `is_received`, and each of its parcels a `received_at` |
| `GET /inbox/:id` | signed in | Their notice of that work. If they're affected, it has the `description` and `place` too |
| `POST /inbox/:id/acknowledge` | signed in | Takes a `version`, records that they got it, and returns their notice |
| `POST /people` | manager | Invites a `name`, and returns a `code` to hand over, which works once within 30 days |
| `GET /people` | manager | Everyone, with their `id`, `role` and `has_joined` |
| `POST /people/:id/code` | manager | A new code. Send `{}`, or for a forgotten password `{"resets_password": true}`. The caller has to outrank them |
| `PUT /people/:id/role` | admin | Sets `role` to `manager` or `landholder`, for anyone whom the caller outranks |
| `POST /parcels` | manager | Adds or replaces parcels by `id`, all or none. It leaves other parcels alone |
| `POST /parcels/:id/rename` | manager | Gives it a new `id`, and returns it, or 409 `taken`. Its notices of open work are sent once more with that id, but nobody is warned afresh |
| `GET /parcels`, `GET /parcels/:id`, `DELETE /parcels/:id` | manager | Lists, shows or removes parcels |
| `POST /works`, `PUT /works/:id` | manager | Announces or edits work: `title`, an optional `description`, `place`, `starts_at` and `ends_at`. Unknown or closed work is refused first, then a stale edit, and then one whose end has passed |
| `POST /works/:id/cancel` | manager | Cancels it, and tells those affected |
| `GET /works`, `GET /works/:id` | manager | The work, with a `status`, `people_told`, `people_told_late` and `people_unreached` |
| `GET /works/:id/notices` | manager | Each person's notice, whether they've joined, their `late` warnings, their `receipts`, the parcels that were `received_late`, and when it's `due_at` |
| `GET /late-notices` | manager | The same, for just the notices that have a late warning. `?work=ID` narrows it |
| `GET /unreached` | manager | The same, for those who are unreached, earliest `due_at` first. It leaves out a notice whose end has passed, unless `?work=ID` narrows it |
| `POST /works/:id/receipts` | manager | Records `receipts`, all or none. Each has a `person` by name, a `version`, `how` (`letter`, `visit` or `phone`), `at` and an optional `note`. Returns how many were `saved`, which leaves out repeats |

- **Places** are `{"point": [x, y]}`, `{"path": [[x, y], …]}` or `{"area": [[x, y], …]}`.
  Coordinates and distances are in meters, with up to three decimal places. Times are RFC 3339.
- **`late`** has one entry for each late warning, for closed work too. Among the starts and leases
  that it's on record as late for, it shows the one with the most `seconds_late`, and of equals, the
  earliest `starts_at`. A warning that's dated afresh has its own entry, and so does a different
  parcel that has had the same id.
- **`due_at`** is the earliest of a notice's deadlines. A parcel's **`received_at`** is the earliest
  time among receipts for the version that dated its warning or a later one.
- **Lists** return `items` and `next`. Pass that as `?from=` for the next page, whose `limit` is 50
  unless you give one. A page of large items may be shorter, so go on until `next` is null.
- **Errors** have an `error` code, a `message`, and for bad input the `field`.
- **Retries** are safe for 7 days with an `Idempotency-Key` header, even across restarts. In that
  time a repeat isn't done again. It gets the first reply, or 409 `already_done` if that was large
  or held a code. A later repeat may be done again. Logging in ignores the key, and a repeat of
  joining, logging out or changing a password is refused, since the first one ended its code or its
  session. A key from when keys lasted one day still ends after that day.

## Admins

A manager outranks landholders, and an admin outranks managers and all older admins. The only way to
add an admin is to start the server with an `ADMIN_NAME` that nobody has had or been invited by.
Starting with an old name changes nobody's role, rank or password. Admins who were added before there
were ranks are each other's equals, so it takes a new one to shut out any of them.

To shut out an admin:

1. Add a new admin in that way, with a new `ADMIN_PASSWORD`, and log in as them. If there's a newer
   admin whom you trust, skip this step.
2. Find the old admin's `id` in `GET /people`.
3. Send `{"role": "landholder"}` to `PUT /people/:id/role`. That takes their rights at once, and ends
   the unused codes that they handed out. A reset alone would leave their rank and those codes.
4. Send `{"resets_password": true}` to `POST /people/:id/code`. That ends their password and tokens.
   Hand over the new code only if they're to keep an inbox.
5. Go through `GET /people`. Do steps 3 and 4 for any manager whom they shouldn't have made, and any
   manager or older admin whose code they may have used. Do step 4 for any such landholder.

## What's proved, and what's only tested

The proofs are about what the server works out and saves. They don't promise that a request succeeds,
and they trust the library's store, its sign-in and the machine's clock. They hold from an empty
server on, as long as the clock isn't set back to before the end of finished work.
`stet prove --list-claims` prints their exact words.

These things are proved:

- **Distances** are the true ones between the nearest edges, rounded up to the millimeter. Work is
  at 0 if one of its points is inside the parcel, or it's an area with a parcel's corner inside it.
- **Notices** of open work list just the parcels that their reader holds and that are near enough,
  after any change. Those affected have the latest title and times, and those who no longer are have
  been told so. No notice is removed, and closed work and what its notices say never change.
- **Warnings** are late just if they gave too little time, or have stayed on record as late. One
  stays for good once the start that its notice shows has passed, and has one entry, its worst. A
  listed parcel that has no late warning doesn't get one, unless the start is brought forward or the
  lease asks for longer. No run of small moves brings work forward by more than 24 hours on an old
  warning.
- **Edits** that name an old revision are refused, and so are those that finish work and move its
  start. An upload only takes a tenant off a parcel if it has a list without them.
- **A rename** never changes when someone was warned, whether that was late, or whether their notice
  is received.
- **Receipts** are never changed or removed, and never change what a notice says. A notice is
  received just if it has one for its latest news or a later version.
- **Only managers** change parcels, work or what a notice says, and only its reader acknowledges a
  notice. Every route needs a manager, but for joining, logging in and out, changing a password, the
  inbox and the health check. An inbox's items are made only from the caller's own notices, and from
  work that affects them. No route makes an admin.

These things are only tested:

- Reading requests and writing replies is tested. That includes the checks on ids and outlines, the
  order of refusals and the fields that they name, the counts of people, and what each page shows.
- So is that a receipt is really saved and a repeat isn't, who is on `/unreached` and in what order,
  `received_at` and `received_late`, and that an inbox's pages and cursors give nothing away.
- So are invitation codes, who may set a role or reset a password, the ranks of admins, crashes,
  retries, races and the largest inputs. Nothing checks what a reply's timing might give away.

`stet test --scripts` runs the tests. Those in src/scenes/ call the whole server, with a file for each
subject. Generated histories are compared with a plain model (src/model.tests), and the built server's
distances with a slow version in exact fractions (test/distances.py).
