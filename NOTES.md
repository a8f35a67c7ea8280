# Notes

## Open questions
None.

## Rules that must always hold
1. A settlement counts as reached only after a relay that covers it confirms in a language used there.
2. An urgent notice gets two different relays for each settlement, and any other notice gets one, or
   the shortfall is reported.
3. No relay is given more than its daily capacity. Setting the clock, a strike and a withdrawal give
   none back.
4. No settlement is left short while a relay that could cover it hasn't been asked, even after a failure,
   except while the notice's review is due, or the settlement is reported as held back for a reserve.
   Every open notice has a review planned.
5. No notice is given to a relay that can't work: unapproved, unavailable, or without the power it needs.
6. Only an officer posts or escalates a notice, chooses a relay for one, approves a relay, sets a
   reserve or strikes a confirmation, and only a relay answers for itself.
7. A confirmation names only settlements of the audience, and can be added to. It's lost only when an
   officer strikes it, and then it never counts again.
8. No notice takes capacity that a more pressing one is waiting for. Urgent notices come first, and
   then those with the nearest deadlines. That goes for the places that a reserve leaves open too.
9. No notice is left waiting for its review for good, however often the island changes.
10. A relay is picked for, and reaches, only settlements and languages that an officer approved for it.
11. No routine notice is given a place that a reserve holds, and no reserve keeps a relay from an
    urgent notice.
12. Only an open routine notice can be escalated, and it's then urgent for good. Its text, audience,
    deadline and answers stay, and no relay's time to answer gets longer.
13. Choosing a relay takes the notice from no other relay, and changes no other relay's answer or time
    to answer. It overrides neither a reserve nor a more pressing notice's turn.
14. A relay never gets 200 for saying that it missed a settlement while its own confirmation counts there.
15. Nothing that strangers store keeps an approved relay from answering.

## Other rules
- One account speaks for one relay. Anyone can sign up and list one, but it's given nothing until an
  officer approves it.
- Applications have no quota, but for the memory that README.md gives them. Sign-ups are limited to
  2,000 an hour from one address.
- A suspended relay counts as a stranger when memory fills.
- An approval is for the settlements and languages listed at that moment, and replaces the one before.
  Any others that the relay lists are pending, and count nowhere. Its other edits apply at once, and
  it can put back anything from its last approval.
- A relay's `version` starts at 1, and rises only when the settlements or languages that it lists
  change. Putting them in another order, or repeating a language, isn't a change.
- A relay that was saved before approvals were recorded is approved for what it listed then, if its
  standing was `approved`, and otherwise for nothing.
- A relay that needs electricity depends on the power where it's based, and not where it's heard.
- Daily capacity counts the notices given to a relay on one calendar day of the island, however many
  settlements and languages each takes. One that fails, is struck or is withdrawn still counts.
- A relay's reserve is the island's `places`, but at most its daily capacity less one, and never below
  0. Its own `places` replaces that, and may take its whole capacity. Relisting and changes of
  standing keep it, and no reserve changes a `version`.
- A routine notice, or its replacement, goes to a relay only if that leaves the relay's reserve unused
  that day. Urgent notices count as used too, so one that's given early doesn't use up the reserve.
- Nothing is taken back from a relay, for an urgent notice or for a higher reserve.
- From `release_at` until midnight every reserve is 0, a relay's own included. It goes by what the
  island's clock shows, so setting the clock or the release can end one, and "00:00" lasts all day.
- A settlement is held back if it's short, and some relay could be asked to tell it now but for its
  reserve. A full relay holds nothing back, and nor does one that has had the notice.
- A relay has half of the time to the deadline to answer, but at least 10 minutes (or until the
  deadline), and at most 6 hours, or 1 hour if the notice is urgent. Then it's overdue, and replaced,
  even at night.
- Escalating gives each relay that hasn't answered, even a suspended one, the time that it would have
  for an urgent notice given then, if that ends earlier. Relays that have the notice count toward its
  two, and use no more capacity.
- A relay is given each notice once at most. If it's replaced it keeps the notice, and may still
  confirm while that's open, unless it's struck or no longer approved.
- One language is enough where several are used.
- An urgent notice's settlement is reached after one confirmation, and is reported as a shortfall
  unless a second relay has confirmed or is expected to.
- A confirmation or a strike after the deadline is refused, so the report is then final.
- Later edits don't change what a confirmation reached. It's refused if it names a language or a
  missed settlement that the relay doesn't list, or a pending language. Every other refusal comes
  before `already_told`.
- A confirmation that's repeated with its idempotency key gets `already_told`, and not its first reply,
  if the relay has since confirmed a settlement that it missed.
- The settlements that a confirmation leaves out get replacements, as after a failure. So do those
  of one that's struck.
- Suspending a relay strikes nothing, and a suspended relay's confirmation can still be struck.
- A withdrawn notice stays until its deadline in the inbox of each relay that was given it. It's
  closed in every other way, and doesn't count toward the quota.
- A suspended relay has no inbox, so it isn't told of a withdrawal.
- Of two equally useful relays, the one with more capacity to spare is picked, counting its
  reserve as spare, and then the older account.
- A post, an escalation or an answer gets its relays at once, unless more pressing notices are due for
  a review and could need them, as just after a change to the island or a reserve, at the release or at
  midnight. Then it waits its turn, usually for seconds at most, and its report shows the gap meanwhile.
- An officer may choose a relay that no settlement needs. It's then like one that the service picked
  at that moment: it uses a place, counts as cover, and is replaced only where a settlement is short.
- A choice gets 409 if the notice has closed, or the relay has had it, can tell none of the audience,
  can't work or is full, or if the notice is routine and the relay has only its reserve left.
- A choice is never queued. While a more pressing notice is about to be given relays, it gets 409
  unless the relay would keep a place for each more pressing one that's due for a review, even those
  that turn out not to need it. The officer can try again, usually in a second or two.
- A relay that lowers its capacity keeps what it was already given that day.
- Setting the clock doesn't start a new day. If it changes the date, each relay keeps its count until
  the next midnight, or takes that date's if it's higher. What it was given under a date still counts
  if that date comes again. But setting it to 23:59 brings the next day a minute later.
- The clock doesn't follow daylight saving.
- The machine's time is trusted. If it passes a notice's deadline and is put back, the notice stays out
  of the inboxes and the reviews, though its report may still say `waiting`. Only a withdrawn one
  is listed again. Going back to an earlier date gives fresh capacity.
- Settlement ids and languages are 1 to 40 of `a-z`, `0-9` and `-`. An audience or a listing that
  names a settlement twice is refused.
- Settlements, relays, accounts and notices are never deleted, and a notice's text can't be edited.
- The quotas are 500 settlements and 1,000 approved relays, past which a write gets 409. A settlement
  or a relay has up to 8 languages. A name takes up to 200 bytes, a notice 8,000 and a failure's
  reason 500.
- Open notices of both kinds count toward both quotas on posts. So 500 urgent ones keep a routine one out.
