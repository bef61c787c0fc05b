# Notices for Neighboring Landowners

An HTTP service that sends a wind farm's work notices to the owners and tenants of every parcel
close enough to be affected.

Land managers upload parcels and announce work. Each landholder gets one notice for each piece of
work, which lists all of their affected parcels and is kept up to date as the work or the parcels
change. Managers see whose warning came too late. NOTES.md has the rules and the open questions.

## Running it

    stet build
    ADMIN_NAME=admin ADMIN_PASSWORD='a long password' tmp/main

It listens on `HOST` and `PORT` (127.0.0.1:8080), and keeps its data in the folder `DATA` (data/).
The two `ADMIN_` settings create the first account, and are only needed the first time.

In another terminal, invite Ann, upload her field, and announce a trench 30 m from it:

    api=http://127.0.0.1:8080
    field() { python3 -c "import json, sys; print(json.load(sys.stdin)['$1'])"; }
    log_in() { curl -s $api/login --json "{\"name\": \"$1\", \"password\": \"$2\"}" | field token; }
    admin="Authorization: Bearer $(log_in admin 'a long password')"

    code=$(curl -s $api/people -H "$admin" --json '{"name": "ann"}' | field code)
    curl $api/parcels -H "$admin" --json '{"parcels": [{"id": "north-field",
      "outline": [[0, 0], [400, 0], [400, 300], [0, 300]], "owners": ["ann"], "tenants": [],
      "notice_distance": 50, "warning_days": 14}]}'
    curl $api/works -H "$admin" --json '{"title": "Cable trench",
      "place": {"path": [[-100, 330], [500, 330]]},
      "starts_at": "2030-05-01T07:00:00Z", "ends_at": "2030-05-09T17:00:00Z"}'
    curl $api/late-notices -H "$admin"

Ann joins with the code that she was handed, and finds the notice waiting:

    curl $api/join --json "{\"code\": \"$code\", \"password\": \"tractors at dawn\"}"
    curl $api/inbox -H "Authorization: Bearer $(log_in ann 'tractors at dawn')"

## Routes

| Route | Who | What it does |
|-|-|-|
| `POST /join` | anyone | Takes a `code` and a new `password` |
| `POST /login` | anyone | Takes `name` and `password`, and returns a bearer `token` |
| `POST /logout`, `POST /password` | signed in | The second takes `old_password` and `new_password` |
| `GET /inbox` | signed in | The caller's notices, latest news first. A `status` is `affected`, `no_longer_affected` or `canceled` |
| `GET /inbox/:id` | signed in | Their notice of that work. If they're affected, it has the `description` and `place` too |
| `POST /people` | manager | Invites a `name`, and returns a `code` to hand over, which works once within 30 days |
| `GET /people` | manager | Everyone, with their `id`, `role` and `has_joined` |
| `POST /people/:id/code` | manager | A new code. Send `{}`, or for a forgotten password `{"resets_password": true}` |
| `PUT /people/:id/role` | admin | Sets `role` to `manager` or `landholder` |
| `POST /parcels` | manager | Adds or replaces parcels by `id`, all or none. It leaves other parcels alone |
| `GET /parcels`, `GET /parcels/:id`, `DELETE /parcels/:id` | manager | |
| `POST /works`, `PUT /works/:id` | manager | Announces or changes work: `title`, an optional `description`, `place`, `starts_at` and `ends_at` |
| `POST /works/:id/cancel` | manager | Cancels it, and tells those affected |
| `GET /works`, `GET /works/:id` | manager | With a `status`, `people_told` and `people_told_late` |
| `GET /works/:id/notices` | manager | Each person's notice, whether they've joined, and their `late` warnings |
| `GET /late-notices` | manager | The same, for just the notices that have a late warning. `?work=ID` narrows it |

- **Places** are `{"point": [x, y]}`, `{"path": [[x, y], …]}` or `{"area": [[x, y], …]}`.
  Coordinates and distances are in meters, with up to three decimal places. Times are RFC 3339.
- **Lists** return `items` and `next`. Pass that as `?from=` for the next page, with a `limit` of
  up to 200.
- **Errors** have an `error` code, a `message`, and for bad input the `field`.
- **Retries** are safe with an `Idempotency-Key` header. A repeat is never done twice, but gets 409
  `already_done` if the first reply was large or held a code.
- **Limits.** A shape has up to 5,000 points, within 100,000 km of the origin. A parcel has up to
  100 owners and 100 tenants, and a lease up to 100 km and 3,650 days. An upload has up to 1,000
  parcels in 8 MiB. A change that takes more than 5 s or 256 MiB to work out is refused whole, with
  422 or 413. A trench of 5,000 points takes about 0.1 s among 10,000 parcels of 200 corners, and
  0.6 s if it affects them all.

## What's proved, and what isn't

Proved, for every input on which the code returns, and trusting the library's store:

- The distance between two edges is the true one. The search over two shapes misses no edge, and
  rounds up to the millimeter, so work at exactly the notice distance counts. Work that's found to
  be inside a parcel counts. Finding that one shape is inside another is only tested, as is turning
  uploaded points into edges.
- After work is announced or changed, each person's notice lists just the parcels that they own or
  rent and that are near enough, each with its lease's warning period. A change to parcels keeps
  that true of all open work. After a cancellation, no notice of it lists any parcel.
- When a notice is revised, someone who is or just was affected gets the latest details, and anyone
  else gets nothing. A warning keeps an earlier date only if that parcel was already listed, for a
  start no later than the new one.
- A notice's late warnings are just those that fall short of the lease's period, and those that did
  once the work had begun.

Checked on every change, which is refused if it breaks one: only managers change parcels, work or
notices; no notice or work is removed; closed work isn't edited; and no late warning is wiped once
the work has begun. One notice for each person and piece of work follows from the table's key.

Only tested: the routes and their JSON, including the distances, statuses and late lists that they
show; who may see what; that a warning keeps its date when it should; the checks on outlines; and
crashes, retries and races. Notices are compared with a plain model over generated histories, and
the built server's distances with a slow version in exact fractions.
