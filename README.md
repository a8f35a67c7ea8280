# Getting Word Around the Island

After a hurricane, an island's recovery office depends on radio stations, churches and noticeboards to
repeat its news. These are its *relays*. This HTTP service chooses which of them should carry each notice,
so that every affected settlement hears it, and tells the office which places haven't.

## How it works
1. An *officer* enters the settlements, with their languages and whether they have power.
2. A relay signs up, and lists the settlements that it reaches, its languages, whether it needs
   electricity, and its *capacity*, which is how many notices it can take in a day.
3. An officer approves the settlements and languages that it lists. Any that it adds later are *pending*,
   and count nowhere until it's approved again. A relay *can tell* a settlement if it lists, and is
   approved for, both that settlement and a language used there.
4. An officer posts a notice, with an *audience* of settlements and a deadline. The notice is *open* until
   then, unless it's withdrawn. Each settlement needs one relay for a *routine* notice, and two for an
   *urgent* one. The service picks a small set from the *working* relays, which are those that are
   approved, aren't paused, and have any power that they need.
5. Each of them finds the notice in its inbox, and answers by confirming it or reporting a failure. A
   settlement is *reached* once a relay has confirmed it.
6. A settlement is *short* if too few relays have confirmed it or are still expected to. A relay stops
   being expected to once it answers, runs out of time, stops working or can no longer tell the settlement.
7. A *review* of a notice asks more relays wherever it's short. A background job does the reviews that are
   due, and any edit of a settlement or an approved relay makes them all due.

When capacity is scarce, the *more pressing* notice gets it: urgent ones come first, and then those with
the nearest deadlines. An officer can also set a *reserve*, which is how many places of its daily capacity
a relay keeps for urgent notices. Changing one makes every review due too.

## Trying it
Build and start the server. This makes an account for the chief officer, who can appoint others.

```sh
stet build
CHIEF_NAME=chief CHIEF_PASSWORD='a long password' tmp/main
```

In another shell, with curl and Python 3, add a settlement and a relay, and send a notice through them.

```sh
api() { curl -s -X "$2" "127.0.0.1:8080$3" -H "Authorization: Bearer $1" ${4:+--json} ${4:+"$4"}; echo; }
field() { python3 -c "import json, sys; print(json.load(sys.stdin)['$1'])"; }
chief=$(curl -s 127.0.0.1:8080/login --json '{"name":"chief","password":"a long password"}' | field token)
ann=$(curl -s 127.0.0.1:8080/join --json '{"name":"ann","password":"another password"}' | field token)

api $chief PUT /settlements/bay '{"name":"Grand Bay","languages":["en","kw"],"has_power":false}'
relay=$(api $ann PUT /relay '{"name":"St Anne","kind":"church","based_in":"bay","reaches":["bay"],
  "languages":["kw"],"daily_capacity":3,"needs_electricity":false}' | field id)
api $chief PUT /relays/$relay/standing '{"standing":"approved","version":1}'

notice=$(api $chief POST /notices '{"text":"Boil all water.","audience":["bay"],
  "deadline":"2099-01-01T00:00:00Z","is_urgent":true}' | field id)
api $ann GET /inbox
api $ann POST /inbox/$notice/confirm '{"languages":["kw"]}'
api $chief GET /notices/$notice
```

The last reply is the notice's *report*. It says that the bay is reached, but is one relay short.

| Field | What it lists |
|-|-|
| `reached`, `unreached` | The settlements with a confirmation, and those without |
| `uncovered` | The unreached ones that no relay is expected to tell |
| `shortfalls` | Each short settlement, and how many relays are `missing` |
| `held_back` | The shortfalls of an open routine notice that a relay could be asked to tell now, but for its reserve |
| `relays` | Each relay that was asked, and its `stage`: `waiting`, `confirmed`, `failed`, `struck` (by an officer), `overdue`, `unable` (not working) or `withdrawn`. Only the first two count as cover |

## Routes
A *member* is anyone who is signed in. The inbox and the lists of relays and notices take a `limit` of up
to 100. If there's more, pass the reply's `next` as `from`.

| Who | Route | What it does |
|-|-|-|
| Anyone | `POST /join`, `POST /login` | Takes `name` and `password`, and returns an `id` and a bearer `token` |
| Anyone | `GET /healthz` | Says whether the server is ready |
| Member | `POST /logout` | Ends the session |
| Member | `GET /settlements`, `GET /clock`, `GET /reserve` | Shows what the officers have set |
| Member | `PUT /relay`, `GET /relay` | Saves or shows their own relay. `kind` is `radio`, `church` or `noticeboard`, and `"is_available":false` pauses it |
| Relay | `GET /inbox` | Lists its notices until their deadlines, most pressing first, with the settlements `to_tell`. If one `is_withdrawn`, `told` says where to take it down |
| Relay | `POST /inbox/:id/confirm` | Takes the `languages` that it used, and any settlements that it `missed` |
| Relay | `POST /inbox/:id/fail` | Takes `{}` or a `reason` |
| Officer | `PUT /settlements/:id` | Adds or changes a settlement |
| Officer | `PUT /clock` | Sets `utc_offset_minutes`, which starts at 0 and decides when a day begins |
| Officer | `PUT /reserve` | Sets the island's reserve, as 0 to 1,000 `places`. From an optional `release_at`, such as `"18:00"`, until midnight, every reserve is 0 |
| Officer | `GET /relays` | Lists the relays, with what's `pending`, their `reserve` and how many notices they were `given_today` |
| Officer | `PUT /relays/:id/standing` | Makes a relay `applied`, `approved` or `suspended`. Send the `version` that you read, to get 409 if its settlements or languages have changed since |
| Officer | `PUT /relays/:id/reserve`, `DELETE /relays/:id/reserve` | Gives one relay its `own_reserve` of `places`, or goes back to the island's |
| Officer | `POST /notices`, `GET /notices` | Posts a notice, or lists them, newest first |
| Officer | `GET /notices/:id` | Returns the report, as each `POST` under `/notices` does |
| Officer | `POST /notices/:id/escalate` | Makes an open routine notice urgent for good |
| Officer | `POST /notices/:id/withdraw` | Closes a notice before its deadline |
| Officer | `POST /notices/:id/relays/:relay/ask` | Chooses that relay for the notice, even if no settlement needs it |
| Officer | `POST /notices/:id/relays/:relay/strike` | Strikes out a false confirmation of an open notice, for good |
| Chief | `PUT /officers/:id`, `DELETE /officers/:id` | Appoints or dismisses an officer |

A choice that's refused gets 409, and its `error` is the first of these that applies.

| `error` | Why |
|-|-|
| `closed` | The notice isn't open |
| `already_asked` | The relay has had the notice, whatever came of it |
| `not_approved` | It's suspended, or has only applied |
| `cannot_tell` | It can tell none of the audience |
| `paused`, `no_power` | It isn't working |
| `full` | It has no capacity left today |
| `reserved` | The notice is routine, and only the reserve is left. Escalate it, or lower the reserve |
| `more_pressing` | More pressing notices may need the relay's places. Try again shortly |

## Limits to know about
- A relay may confirm again to add settlements, but it can't take one back. If `missed` names one that it
  has confirmed, it gets 409 `already_told`, and only an officer's strike can put that right.
- A relay has to repeat `missed` in each confirmation while it's true, or the settlement counts as reached.
- A confirmation goes by the island as it is then, so it can reach a settlement that wasn't in the inbox
  when the relay read it.
- One language is enough to reach a settlement. A report doesn't show that another of its languages went untold.
- Lifting a suspension approves whatever is pending.
- No route lists the officers, so the chief has to keep an officer's id to dismiss them.
- There can be 500 settlements and 1,000 approved relays. A routine post is refused once 500 notices of
  either kind are open, and an urgent one at 600. A write past one of these quotas gets 409.

## What's proved
The proofs trust the library's store and sign-in. They start from an empty store, and assume that the
machine's time never goes back. They say nothing of how long work takes, and work that takes too long is
dropped unsaved.

These hold for every route and the background job, and are checked again before each change is saved:
- No relay is given a notice that would take its count for the day over its capacity, and setting the
  clock never lowers that count. This is for each date on the island's clock, and not for any 24 hours.
- A notice goes only to a working relay that can tell some of its audience. It leaves that relay room for
  every more pressing notice that's due for a review. A routine notice leaves its reserve unused too.
- Every open notice has a review planned, by its deadline.
- Only an approved relay answers, for itself, while the notice is open. Its answer adds only settlements
  of the audience that it can tell.
- A confirmation is lost only when an officer strikes it while the notice is open, and it then stays struck.
- Only an officer changes a notice, a settlement, the clock, a reserve or a relay's standing, or gives an
  approval, which is for just what the relay lists then.
- A relay's `version` rises when, and only when, its settlements or languages change.
- No notice, settlement or relay is removed. A posted notice can only be withdrawn or escalated, for good.
- A relay's time to answer never gets longer, and only an escalation cuts it.

These also hold for every route and the job, but aren't checked as the server runs:
- If a settlement is short, and a working relay with capacity can tell it but hasn't been asked, then the
  open notice is due for a review, unless it's routine and the settlement is held back.
- Giving out one notice puts off another's review only if no relay could have helped that one, or it had closed.

These are proved of the functions that the routes and the job call:
- A report lists as reached exactly the settlements in a saved confirmation. Its shortfalls, and what's
  uncovered or held back, are exactly as described above.
- A review asks relays until no settlement is short, or no other working relay with room can help. It may
  wait while a more pressing notice is due for its own. It picks no relay that could be left out, though
  its set isn't always the smallest possible.
- Each step of the job finishes a review that's due, or gives a short notice the relays that can help it.
- A valid answer is never refused. A confirmation reaches each settlement of the audience that the relay
  can tell in a language that it named, and didn't miss. One that misses what the relay has already
  confirmed is refused, and changes nothing.
- A strike succeeds exactly when the relay has confirmed and the notice is open. That relay then counts
  for none of the notice's settlements, and every other confirmation stands.
- An escalation succeeds exactly when the notice is open and routine, and changes no answer.
- An officer's choice changes nothing for the relays that already have the notice. If the notice is open,
  a working relay that hasn't had it, has room for it and can tell some of its audience is refused only
  while a more pressing notice is short and could be helped.
- What's pending is exactly what the relay lists but isn't approved for.
- A day runs from midnight to midnight on the island's clock, for dates from 1970 to 9999.
- A relay's view of one notice doesn't depend on what any other relay was given or has answered.

## What's only tested
- The background job comes promptly to each review that's due, however often the island changes. The
  proofs say when a review is due and what it does, but not that it ever runs.
- Each route passes on what it was sent, and replies with what those functions return. That includes each
  `stage`, what an inbox lists, which `error` a refusal gives, and that an old `version` is refused.
- A relay gets the time to answer, and ties between relays are broken, as NOTES.md says.
- Callers read only what they may, and no reply to a relay gives away another's notices or reasons.
- Races, crashes and retries don't overload a relay, post a notice twice or lose a replacement.
- Data from older builds opens, and those who merely sign up leave enough memory for relays to answer.
- The quotas hold. They're also checked before each change is saved.

`stet prove` checks the proofs, and `stet test --scripts` runs the tests. NOTES.md has the finer rules,
and AGENTS.md says where the code is.

## For the operator
The server listens on 127.0.0.1:8080 and saves to data/, unless you set `HOST`, `PORT` or `DATA`.

- **Don't change the data's files by hand.** That can lose saved writes, with little or no warning.
- **Back up the data before an upgrade,** since an older build may not open it afterward.
- **Keep the machine's time right.** If it jumps past an open notice's deadline and is put back, the notice
  is in no inbox and gets no replacements.

### Memory
Everything is kept in memory, up to `STET_MEMORY` (such as `2G`) or else the machine's limit. A *stranger*
is anyone but an officer or an approved relay. A write that's refused for lack of room gets 507, and saves nothing.

| Memory in use | What's refused from then on |
|-|-|
| 50% | Sign-ups, and strangers' listings |
| 55% | Strangers' logins |
| 70% | A new `idempotency-key` header, which makes a retry safe, from a relay that has used 1,000 in a day |
| 75% | Answers, replacements and other writes that add data, though the smallest get through a little longer |
| About 77% | Logins, and officers' posts and edits |

The log warns at 60%. Nothing is ever deleted, so **raise the limit and restart before it reaches 75%.** Do
that too if strangers filled an older build's data. Keep the disk at twelve times the limit, since a full
one refuses everyone's writes.

**A public server needs a rate limit in front of it.** One stranger can bury the real applicants, or fill
half of 512 MB in under a minute, and then no new relay can join.

### Timings
These are the worst that were measured on four cores, with the quotas full.

| What | Worst time |
|-|-|
| A post, or an answer that needs replacements | 0.6 s |
| An edit, a choice, or finding relays for a post that waited behind notices that no relay can help | 0.4 s |
| Each notice of a backlog, as after midnight or the return of power | 0.5 s |

A backlog goes one notice at a time, so 600 notices to every settlement can take five minutes.

The work after an edit also grows by about a second for each 30 million settlements in open notices'
confirmations, which take 3 GB. At about five times that size it would be dropped as too slow, and no
waiting notice would get relays until some had closed.

Two scripts that `stet test` leaves out try a crowded island and a full memory. They take about 3 and 10 minutes.

```sh
stet build
for script in slow/*.stet; do
  DATA=$(mktemp -d) PROGRAM=$PWD/tmp/main PORT=8091 URL=http://127.0.0.1:8091 stet run $script
done
```
