# Getting Word Around the Island

An HTTP service that chooses which radio stations, churches and noticeboards should relay a recovery
notice so that every affected settlement hears it. An officer posts a notice, and the service picks
a small set of relays. It replaces any that fail, fall silent or lose power, and reports the places
that are still uncovered.

## Running it
    stet build
    CHIEF_NAME=chief CHIEF_PASSWORD='a long password' tmp/main

That makes the chief officer's account, who can appoint others. It listens on 127.0.0.1:8080 and
saves to data/, unless you set `HOST`, `PORT` or `DATA`. In another shell:

```sh
api() { curl -s -X "$2" "127.0.0.1:8080$3" -H "Authorization: Bearer $1" ${4:+--json "$4"}; echo; }
field() { python3 -c "import json, sys; print(json.load(sys.stdin)['$1'])"; }
chief=$(curl -s 127.0.0.1:8080/login --json '{"name":"chief","password":"a long password"}' | field token)
ann=$(curl -s 127.0.0.1:8080/join --json '{"name":"ann","password":"another password"}' | field token)

api $chief PUT /settlements/bay '{"name":"Grand Bay","languages":["en","kweyol"],"has_power":false}'
relay=$(api $ann PUT /relay '{"name":"St Anne","kind":"church","based_in":"bay","reaches":["bay"],
  "languages":["kweyol"],"daily_capacity":3,"needs_electricity":false}' | field id)
api $chief GET /relays  # Check what's pending, and approve the version that you read.
api $chief PUT /relays/$relay/standing '{"standing":"approved","version":1}'

notice=$(api $chief POST /notices '{"text":"Boil all water.","audience":["bay"],
  "deadline":"2099-01-01T00:00:00Z","is_urgent":true}' | field id)
api $ann GET /inbox
api $ann POST /inbox/$notice/confirm '{"languages":["kweyol"]}'
api $chief GET /notices/$notice  # The bay is reached, but is one relay short.
```

Back up data/ before you upgrade from a build that has no reserves. Don't count on that build to open
the data afterward.

## When memory fills
Everything is kept in memory, up to a limit that's `STET_MEMORY`, as in `STET_MEMORY=2G`, or else the
machine's. A *stranger* is anyone but an officer or an approved relay. A write that's refused for lack of
room gets 507, and saves nothing.

| Memory in use | What's refused from then on | What still works |
|-|-|-|
| 50% | Sign-ups, and strangers' listings | Everything else. An officer can still approve those who have applied |
| 55% | Strangers' logins | All that officers and approved relays do, logins included, and replacements |
| 70% | New idempotency keys from a relay that has used 1,000 in a day | The same, and that relay's writes without a key |
| 75% | Confirmations, failures, replacements and any other write that adds data. The smallest get through a little longer | Most reads, and until about 77%, logins and officers' posts and edits |

So strangers can't take the memory past about 55%. Only notices, answers and the other writes of officers
and approved relays can, and the log warns at 60%. Nothing is ever deleted, so **raise the limit and restart
before it reaches 75%.** Do that too if strangers had already filled an earlier build's data. Keep the disk at
twelve times the limit, since a full disk refuses writes from everyone.

**Applications have no quota, so a public server needs a limit in front of it.** Anyone can sign up and
list a relay. One stranger can bury the real applicants in the list of relays, or fill half of the memory, and
then no new relay can join. With idempotency keys, which last a day, that takes under a minute at 512 MB.

## Routes
| Who | Route | What it does |
|-|-|-|
| Anyone | `POST /join`, `POST /login` | Takes `name` and `password`, and returns an `id` and a bearer `token` |
| Anyone | `GET /healthz` | Says whether the server is ready |
| Member | `POST /logout` | Ends the session |
| Member | `GET /settlements`, `GET /clock`, `GET /reserve` | Shows the settlements, the time zone, or the island's reserve |
| Member | `PUT /relay`, `GET /relay` | Their own relay. `kind` is `radio`, `church` or `noticeboard`, and `"is_available":false` pauses it |
| Relay | `GET /inbox` | Its open and withdrawn notices until their deadlines, most pressing first, with where to tell each and in which languages |
| Relay | `POST /inbox/:id/confirm` | Takes the `languages` that it used, and any settlements that it `missed` |
| Relay | `POST /inbox/:id/fail` | Takes `{}` or a `reason` |
| Officer | `PUT /settlements/:id` | Adds or changes a settlement, as when its power goes or comes back |
| Officer | `PUT /clock` | Sets `utc_offset_minutes`, which starts at 0 and decides when a day begins |
| Officer | `PUT /reserve` | Sets the `places` that each relay keeps for urgent notices, from 0 to 1,000, and an optional `release_at`, such as `"18:00"` |
| Officer | `GET /relays`, `PUT /relays/:id/standing` | Lists relays, or makes one `applied`, `approved` or `suspended` |
| Officer | `PUT /relays/:id/reserve`, `DELETE /relays/:id/reserve` | Gives one relay its own `places`, or goes back to the island's, and returns the relay |
| Officer | `POST /notices`, `GET /notices` | Posts a notice and returns its report, or lists them, newest first |
| Officer | `GET /notices/:id` | A notice's report |
| Officer | `POST /notices/:id/escalate` | Makes an open routine notice urgent for good, and returns the report |
| Officer | `POST /notices/:id/withdraw` | Closes a notice before its deadline |
| Officer | `POST /notices/:id/relays/:relay/ask` | Gives an open notice to that relay, even if no settlement needs it, and returns the report |
| Officer | `POST /notices/:id/relays/:relay/strike` | Strikes out a relay's confirmation of an open notice, for good, and returns the report |
| Chief | `PUT /officers/:id`, `DELETE /officers/:id` | Appoints or dismisses an officer |

An approval is for the settlements and languages that the relay lists at that moment. Any others that
it lists later are in its `pending`, under `reaches` and `languages`, and count nowhere until an
officer sets it to `approved` again. Lifting a suspension approves them too. A relay's `version` rises
whenever its settlements or languages change. Send the one that you read with a change of standing,
which then gets 409 if it's no longer current.

A routine post gets 409 once 500 notices are open, and an urgent one only once 600 are. A notice is open
until its deadline or its withdrawal, even if everyone has heard it. That quota refuses nothing but posts.

A routine notice is given to a relay only if that leaves the relay's reserve unused that day, and an
urgent one may use all of its capacity. The island's reserve starts at 0, and always leaves a relay one
place for routine notices. A relay's own may take them all. From `release_at` until midnight, on the
island's clock, every reserve is 0. Each view of a relay has `given_today`, the `reserve` now in force,
and `own_reserve` if one is set.

A relay that an officer asks is from then on like one that the service picked. If it can't be given the
notice, the reply is 409, with a `message` and one of these as its `error`:

| `error` | Why |
|-|-|
| `closed` | The notice is withdrawn, or past its deadline |
| `already_asked` | The relay has had the notice, whatever came of it |
| `cannot_tell` | It lists, and is approved for, no settlement of the audience with a language used there |
| `not_approved`, `paused`, `no_power` | It can't work |
| `full` | It has no capacity left today |
| `reserved` | The notice is routine, and only the relay's reserve is left. Escalate the notice, or lower the reserve |
| `more_pressing` | More pressing notices are about to get relays, and may need this one's places. Try again shortly |

A relay may confirm again, to add to what it has reached, but **it can't take a settlement back.** If
`missed` names one that it has already confirmed for that notice, it gets 409 `already_told`, and nothing
changes. If the confirmation was wrong, an officer has to strike it. **Repeat `missed` in each
confirmation for as long as it's true,** since one that leaves a settlement out of `missed` reaches it.

A notice in an inbox that `is_withdrawn` has nothing in `to_tell`, and `told` says where to take it down.

The inbox and the lists of relays and notices take a `limit` of up to 100. If there's more, pass the
reply's `next` as `from`. A notice's report has:
- `reached` and `unreached`: the settlements with a confirmation, and those without.
- `uncovered`: the unreached ones that no relay is expected to tell.
- `shortfalls`: each settlement with too few relays, and how many are `missing`.
- `held_back`: the shortfalls that some relay could be asked to tell now, but for its reserve. If they
  can't wait, escalate the notice. It's empty for an urgent or a closed one.
- `relays`: each one that was asked, and its `stage`. Only `waiting` and `confirmed` count as cover.
  The others are `failed`, `struck`, `overdue`, `unable` (no power, paused or suspended) and `withdrawn`.

## What's proved
The proofs trust the library's store and sign-in. They start from an empty store, and assume that the
machine's own time never goes back. **Keep that time right:** if it jumps past an open notice's deadline
and is put back, the notice is in no inbox and gets no replacements.

**Nothing is proved about how long the work takes,** and work that takes too long is dropped unsaved. So
where a rule says that something succeeds, that's only if it finishes in time. The timings below say how
much there is to spare.

In these rules:
- A relay *covers*, or *can tell*, only what it both lists and is approved for.
- A relay is *working* if it's approved, isn't paused, and has any power that it needs.
- A settlement is *short* if fewer than two different relays (one, if the notice isn't urgent) have
  confirmed it or are expected to. A relay is *expected to* while it's `waiting` and can tell it.
- A *review* looks for a notice's short settlements, and asks more relays. A background job does the
  reviews that are due. Any edit of a settlement, an approved relay or a reserve makes them all due.
- Urgent notices are *more pressing* than routine ones. After that, the nearer deadline is.

These hold for every route and the background job, and are checked again before each change is saved:
- No relay is given a notice that would take its count for the day over its capacity, and setting
  the clock never lowers that count. This is for each date on the island's clock, and not for any
  24 hours: an officer who sets the clock to 23:59 brings the next day's capacity a minute later.
- No routine notice is given a place that a reserve holds, and only an officer changes a reserve.
- No notice is given to a relay that's unapproved, paused or without the power that it needs, or
  that isn't approved for any settlement of the audience together with a language used there.
- Only an officer changes what a relay is approved for, and only to what it lists at that moment.
  Its `version` rises when, and only when, its settlements or languages change.
- A notice is given to a relay only if that leaves it room for every more pressing notice that's
  still due for a review. For a routine notice, that's besides the relay's reserve.
- Every open notice has a review planned, by its deadline.
- Only an approved relay answers, for itself, while the notice is open. Its answer adds only
  settlements of the audience, each with a language used there, and the relay both lists and is
  approved for that settlement and that language.
- A confirmation never shrinks, or turns into a failure. It's lost only when an officer strikes it
  while the notice is open, and that relay's answer to the notice then stays `struck` for good.
- Only an officer changes a notice, a settlement, the clock or a relay's standing. No notice,
  settlement or relay is removed, and a posted notice can only be withdrawn, or escalated while it's
  open. Neither is ever undone.
- A relay's time to answer never gets longer. It's cut only by the change that escalates the notice,
  and only if the relay hasn't answered.

These are proved for every route and the job too, but aren't checked as the server runs:
- If a settlement is short, and a working relay with capacity could tell it but hasn't been asked, then
  the open notice is due for a review. The one exception is a routine notice's settlement that's
  reported as held back, so no reserve keeps a relay from an urgent notice.
- Giving out one notice never costs another its turn. The other's review is put off only if no relay
  could have helped it, or it had closed.

These are proved of the functions that the routes and the job call:
- A review asks relays until no settlement is short, or no other working relay with room can help. It
  may wait while a more pressing notice is due for its own. The picker chooses no relay that could be
  left out, though its set isn't always the smallest possible.
- Each step of the job finishes the review that it was run for, or gives a short notice the relays that
  can help it. An edit of a settlement, a relay or a reserve never makes a review due later, and nor
  does an answer whose replacements have to wait.
- A valid answer is never refused, and a confirmation reaches every settlement of the audience that
  the relay covers and didn't miss, and that uses a language that it named.
- A confirmation is refused, and changes nothing, if it misses a settlement that the relay has already
  confirmed. After one that succeeds, the relay has confirmed none of those that it missed.
- A strike succeeds exactly when the relay has confirmed and the notice is open. That relay then counts
  for no settlement, and every other confirmation stands.
- An escalation succeeds exactly when the notice is open and routine. Its text, audience, deadline and
  answers stay. Each relay that hasn't answered gets an urgent notice's time, if that ends earlier.
- Only an officer can choose a relay, and that changes no assignment that was already made: no other
  relay loses the notice, or has its answer or its time to answer changed. A refusal changes no
  notice, relay, answer or count.
- A choice succeeds only if the notice is open, and the relay is working, hasn't had it, has room for
  it and can tell some of its audience. Such a choice gets 409 only while a more pressing notice is
  short, and some relay could help that one.
- A chosen relay has the time to answer of one that's picked then, and counts as cover for exactly the
  settlements that it can tell.
- What's pending is exactly what the relay lists but isn't approved for.
- A settlement is reported as reached exactly when some relay's saved confirmation has it.
- A shortfall is reported exactly when a settlement is short. It's uncovered exactly when no relay has
  confirmed it or is expected to.
- A settlement is reported as held back exactly when it's short, the notice is open and routine, and
  some relay could be asked to tell it but for its reserve.
- A day runs from midnight to midnight on the island's clock, for dates from 1970 to 9999.
- A relay's view of one notice doesn't depend on what any other relay was given or has answered.

## What's only tested
- That the background job comes to each review that's due, promptly, however often the island changes.
  The proofs say when a review is due and what it does, but not that it ever runs. Tests limit its
  work, and a choice's, on islands that fill the quotas.
- How long a relay has to answer, which of two equally useful relays is picked, and the order of
  `held_back`.
- That each route passes on what it was sent, accepts a valid request, and replies with what those
  functions return. That includes each `stage`, which notices an inbox lists and what it says to
  tell, that approving a relay clears what's pending, that an old `version` is refused, which values
  a reserve may have, which reason a refused choice gives, and what a relay's view says of its
  reserve and its day.
- That a confirmation which is repeated with its idempotency key gets `already_told` too.
- That relays in older data are approved for what they list, and that older data has no reserves.
- Who may read what, and that no reply to a relay gives away another's notices or reasons.
- What survives races, crashes and a full disk.
- That strangers leave memory for relays to log in and answer, and for their replacements.

The quotas aren't proved. They're checked before each change is saved.

## Timings
These are the worst that were measured on four cores, with 500 settlements, 1,000 relays and up to 600 open
notices. The islands had relays that each reach one settlement, half of them or all, with up to 1,000 relays
on every notice, and some had the longest ids and eight languages.

| What | Worst time |
|-|-|
| A post, or an answer that needs replacements | 0.6 s |
| Finding relays for a post that has to wait, while the island keeps changing and no more pressing notice can be helped | 0.4 s |
| An officer's choice, straight after an edit of the island or with 1,000 relays on the notice | 0.4 s |
| An edit, or its wait for the background job | 0.4 s |
| Each notice of a backlog, as after midnight, a release or the return of power | 0.5 s |

A backlog goes one notice at a time, most pressing first. So 600 notices to every settlement can take five
minutes, where every relay reaches everywhere. Where each relay reaches one settlement, 500 took 18 s.
Notices to one settlement each took under 3 s in all.

The work after an edit also grows with the open notices' confirmations, by about a second for each 30
million settlements that they name, which take 3 GB of memory. It took 1.3 s at that size, without a server.
At about five times that size it would be dropped as too slow, and no waiting notice would be served until
some had closed.

`stet test --scripts` runs the built server on the largest island, and with its memory filled by strangers.
Two longer scripts are left out of that, and take about 3 and 10 minutes:

    stet build
    for script in slow/*.stet; do
      DATA=$(mktemp -d) PROGRAM=$PWD/tmp/main PORT=8091 URL=http://127.0.0.1:8091 stet run $script
    done
