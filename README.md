# Getting Word Around the Island

An HTTP service that chooses which radio stations, churches and noticeboards should relay a recovery
notice so that every affected settlement hears it. An officer posts a notice, and the service picks
a small set of relays. It replaces any that fail, fall silent or lose power, and reports the places
that are still uncovered.

## Running it
    stet build
    CHIEF_NAME=chief CHIEF_PASSWORD='a long password' tmp/main

That makes the chief officer's account, who can appoint others. It listens on 127.0.0.1:8080 and
saves to data/, unless you set `HOST`, `PORT` or `DATA`. In another shell:

```sh
api() { curl -s -X "$2" "127.0.0.1:8080$3" -H "Authorization: Bearer $1" ${4:+--json "$4"}; echo; }
field() { python3 -c "import json, sys; print(json.load(sys.stdin)['$1'])"; }
chief=$(curl -s 127.0.0.1:8080/login --json '{"name":"chief","password":"a long password"}' | field token)
ann=$(curl -s 127.0.0.1:8080/join --json '{"name":"ann","password":"another password"}' | field token)

api $chief PUT /settlements/bay '{"name":"Grand Bay","languages":["en","kweyol"],"has_power":false}'
relay=$(api $ann PUT /relay '{"name":"St Anne","kind":"church","based_in":"bay","reaches":["bay"],
  "languages":["kweyol"],"daily_capacity":3,"needs_electricity":false}' | field id)
api $chief PUT /relays/$relay/standing '{"standing":"approved"}'

notice=$(api $chief POST /notices '{"text":"Boil all water.","audience":["bay"],
  "deadline":"2099-01-01T00:00:00Z","is_urgent":true}' | field id)
api $ann GET /inbox
api $ann POST /inbox/$notice/confirm '{"languages":["kweyol"]}'
api $chief GET /notices/$notice  # The bay is reached, but is one relay short.
```

## Routes
| Who | Route | What it does |
|-|-|-|
| Anyone | `POST /join`, `POST /login` | Takes `name` and `password`, and returns an `id` and a bearer `token` |
| Anyone | `GET /healthz` | Says whether the server is ready |
| Member | `POST /logout` | Ends the session |
| Member | `GET /settlements`, `GET /clock` | Shows the settlements, or the time zone |
| Member | `PUT /relay`, `GET /relay` | Their own relay. `kind` is `radio`, `church` or `noticeboard`, and `"is_available":false` pauses it |
| Relay | `GET /inbox` | Its open notices, most pressing first, with where to tell each and in which languages |
| Relay | `POST /inbox/:id/confirm` | Takes the `languages` that it used, and any settlements that it `missed` |
| Relay | `POST /inbox/:id/fail` | Takes `{}` or a `reason` |
| Officer | `PUT /settlements/:id` | Adds or changes a settlement, as when its power goes or comes back |
| Officer | `PUT /clock` | Sets `utc_offset_minutes`, which starts at 0 and decides when a day begins |
| Officer | `GET /relays`, `PUT /relays/:id/standing` | Lists relays, or makes one `applied`, `approved` or `suspended` |
| Officer | `POST /notices`, `GET /notices` | Posts a notice and returns its report, or lists them, newest first |
| Officer | `GET /notices/:id` | A notice's report |
| Officer | `POST /notices/:id/withdraw` | Closes a notice before its deadline |
| Chief | `PUT /officers/:id`, `DELETE /officers/:id` | Appoints or dismisses an officer |

The inbox and the lists of relays and notices take a `limit` of up to 100. If there's more, pass the
reply's `next` as `from`. A notice's report has:
- `reached` and `unreached`: the settlements with a confirmation, and those without.
- `uncovered`: the unreached ones that no relay is expected to tell.
- `shortfalls`: each settlement with too few relays, and how many are `missing`.
- `relays`: each one that was asked, and its `stage`. Only `waiting` and `confirmed` count as cover.
  The others are `failed`, `overdue`, `unable` (no power, paused or suspended) and `withdrawn`.

## What's proved
These hold for every route and the background job, and are checked again before each change is
saved. The proofs trust the library's store and sign-in.
- No relay is given a notice that would take its count for the day over its capacity.
- No notice is given to a relay that's unapproved, paused or without the power that it needs.
- Only a relay answers for itself, and its answer adds only settlements that it covers, each with a
  language used there.
- Only an officer changes a notice, a settlement, the clock or a relay's standing.

These are proved of the report, and of the step that picks relays:
- A settlement is reported as reached exactly when some relay's saved confirmation has it.
- A shortfall is reported exactly when fewer than two different relays (one, if it isn't urgent)
  have confirmed or are still expected to, and a settlement is uncovered exactly when none are.
- From the relays that it's offered, the picker gives each settlement all that it needs, or all that
  there are, and picks none that could be left out. The set isn't always the smallest possible.

## What's only tested
- That every relay which could help is offered to the picker, so that failures get replacements, and
  that this happens on time and with urgent notices first.
- That the report never takes a working relay for one that's `unable`.
- That a confirmation is saved with the languages that were sent, and for every place that it should be.
- Where a day begins, who may read what, the quotas, and what survives races, crashes and a full disk.

At the quotas, with 1,000 relays that each reach all 500 settlements, picking relays took about 0.6 s.
