# Notes

## Open questions
The spec and the tickets are silent on these. Each has the answer that the program gives today.
- **Should a suspended relay be told of a withdrawal?** It isn't, since only an approved relay has an
  inbox. So a notice that it had already put up may stay there.

## Rules that must always hold
1. A settlement counts as reached only after a relay that covers it confirms in a language used there.
2. An urgent notice gets two different relays for each settlement, and any other notice gets one, or
   the shortfall is reported.
3. No relay is given more than its daily capacity. Setting the clock, a strike and a withdrawal give
   none back.
4. No settlement is left short while a relay that could cover it hasn't been asked, even after a failure,
   except while the notice's review is due. Every open notice has a review planned.
5. No notice is given to a relay that can't work: unapproved, unavailable, or without the power it needs.
6. Only an officer posts a notice, approves a relay or strikes a confirmation, and only a relay
   answers for itself.
7. A confirmation names only settlements of the audience, and can be added to. It's lost only when an
   officer strikes it, and then it never counts again.
8. No notice takes capacity that a more pressing one is waiting for. Urgent notices come first, and
   then those with the nearest deadlines.
9. No notice is left waiting for its review for good, however often the island changes.
10. A relay is picked for, and reaches, only settlements and languages that an officer approved for it.

## Other rules
- One account speaks for one relay. Anyone can sign up and list one, but it's given nothing until an
  officer approves it.
- Applications have no quota. Only sign-ups are limited, to 2,000 an hour from one address.
- An approval is for the settlements and languages listed at that moment, and replaces the one before.
  Any others that the relay lists are pending, and count nowhere. Its other edits apply at once, and
  it can put back anything from its last approval.
- A relay's `version` starts at 1, and rises only when the settlements or languages that it lists
  change. Putting them in another order, or repeating a language, isn't a change.
- A relay that was saved before approvals were recorded is approved for what it listed then, if its
  standing was `approved`, and otherwise for nothing.
- A relay that needs electricity depends on the power where it's based, and not where it's heard.
- Daily capacity counts the notices given to a relay on one calendar day of the island, however many
  settlements and languages each takes. One that fails, is struck or is withdrawn still counts.
- No capacity is held back for urgent notices that are yet to be posted, or taken back for them.
- A relay has half of the time to the deadline to answer, but at least 10 minutes (or until the
  deadline), and at most 6 hours, or 1 hour if the notice is urgent. Then it's overdue, and replaced,
  even at night.
- A relay is given each notice once at most. If it's replaced it keeps the notice, and may still
  confirm while that's open, unless it's struck or no longer approved.
- One language is enough where several are used.
- An urgent notice's settlement is reached after one confirmation, and is reported as a shortfall
  unless a second relay has confirmed or is expected to.
- A confirmation or a strike after the deadline is refused, so the report is then final.
- Later edits don't change what a confirmation reached. It's refused if it names a language or a
  missed settlement that the relay doesn't list, or a pending language.
- The settlements that a confirmation leaves out get replacements, as after a failure. So do those
  of one that's struck.
- Suspending a relay strikes nothing, and a suspended relay's confirmation can still be struck.
- A withdrawn notice stays until its deadline in the inbox of each relay that was given it. It's
  closed in every other way, and doesn't count toward the quota.
- Of two equally useful relays, the one with more capacity to spare is picked, and then the older account.
- A post or an answer gets its relays at once, unless more pressing notices are due for a review and
  could need them, as just after a change to the island or at midnight. Then it waits its turn,
  usually for seconds at most, and its report shows the gap meanwhile.
- A relay that lowers its capacity keeps what it was already given that day.
- Setting the clock doesn't start a new day. If it changes the date, each relay keeps its count until
  the next midnight, or takes that date's if it's higher. What it was given under a date still counts
  if that date comes again. But setting it to 23:59 brings the next day a minute later.
- The clock doesn't follow daylight saving.
- The machine's time is trusted. If it passes a notice's deadline and is put back, the notice stays out
  of the inboxes and the reviews, though its report may still say `waiting`. Only a withdrawn one
  is listed again. Going back to an earlier date gives fresh capacity.
- Settlement ids and languages are 1 to 40 of `a-z`, `0-9` and `-`. An audience or a listing that
  names a settlement twice is refused.
- Settlements, relays, accounts and notices are never deleted, and a notice's text can't be edited.
- The quotas are 500 settlements, 1,000 approved relays and 500 open notices, past which a write gets
  409. A settlement or a relay has up to 8 languages. A name takes up to 200 bytes, a notice 8,000
  and a failure's reason 500.
