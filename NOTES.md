# Notes

README.md explains the terms, and src/rules.stet says what guards each numbered rule.

## Rules that must always hold
1. A settlement counts as reached only after a relay that covers it confirms in a language used there.
2. An urgent notice gets two different relays for each settlement, and any other notice gets one, or
   the shortfall is reported.
3. No relay is given more than its daily capacity. Setting the clock, a strike and a withdrawal give
   none back.
4. No settlement is left short while a relay that could cover it hasn't been asked, even after a failure,
   except while the notice's review is due, or the settlement is reported as held back for a reserve.
   Every open notice has a review planned.
5. No notice is given to a relay that can't work: unapproved, unavailable, or without the power it needs.
6. Only an officer posts or escalates a notice, chooses a relay for one, approves a relay, sets a
   reserve or strikes a confirmation, and only a relay answers for itself.
7. A confirmation names only settlements of the audience, and can be added to. It's lost only when an
   officer strikes it, and then it never counts again.
8. No notice takes capacity that a more pressing one is waiting for. Urgent notices come first, and
   then those with the nearest deadlines. That goes for the places that a reserve leaves open too.
9. No notice is left waiting for its review for good, however often the island changes.
10. A relay is picked for, and reaches, only settlements and languages that an officer approved for it.
11. No routine notice is given a place that a reserve holds, and no reserve keeps a relay from an
    urgent notice.
12. Only an open routine notice can be escalated, and it's then urgent for good. Its text, audience,
    deadline and answers stay, and no relay's time to answer gets longer.
13. Choosing a relay takes the notice from no other relay, and changes no other relay's answer or time
    to answer. It overrides neither a reserve nor a more pressing notice's turn.
14. A relay never gets 200 for saying that it missed a settlement while its own confirmation counts there.
15. Nothing that strangers store keeps an approved relay from answering.

## Other rules
### Relays
- One account speaks for one relay. Applications have no quota, but sign-ups are limited to 2,000 an
  hour from one address.
- An approval replaces the one before. A relay's edits apply at once, but for what's pending, and it
  can put back anything from its last approval.
- A `version` starts at 1. Reordering a list, repeating a language or setting a reserve doesn't raise it.
- A relay that was saved before approvals were recorded is approved for what it listed then, if its
  standing was `approved`, and otherwise for nothing.
- A relay that needs electricity depends on the power where it's based, and not where it's heard.
- A suspended relay has no inbox, so it isn't told of a withdrawal. Its confirmations stand, and can
  still be struck.

### Capacity, reserves and the clock
- Each notice that a relay is given uses one place that day, even if it then fails. Nothing is taken
  back from a relay, for an urgent notice, a higher reserve or a lower capacity.
- The island's reserve starts at 0, and holds at most a relay's capacity less one. A relay's own may
  hold all of it, and outlasts relisting and changes of standing.
- Urgent notices use the unreserved places first, so one that's given early doesn't use up the reserve.
- A release goes by what the island's clock shows, so setting the clock or `release_at` can end one,
  and "00:00" lasts all day.
- If setting the clock changes the date, each relay keeps its count until the next midnight, or takes
  that date's if it's higher. What it was given under a date still counts if that date comes again. But
  setting it to 23:59 brings the next day a minute later. It doesn't follow daylight saving.
- The machine's time is trusted, so putting it back to an earlier date gives fresh capacity. If it's put
  back across a deadline, the report may still say `waiting`, but only a withdrawn notice is in inboxes again.

### Picking and replacing
- Of two equally useful relays, the one with more capacity to spare is picked, counting its reserve as
  spare, and then the older account.
- A post, an escalation or an answer gets its relays at once, unless more pressing notices are due for
  a review and could need them, as just after a change to the island or a reserve, at the release or at
  midnight. Then it waits its turn, and its report shows the gap meanwhile.
- A choice never waits. While a more pressing notice is about to be given relays, it's refused unless the
  relay would keep a place for each more pressing one that's due, even those that turn out not to need
  it. Once chosen, a relay is like one that the service picked at that moment.
- A relay has half of the time to the deadline to answer, but at least 10 minutes (or until the
  deadline), and at most 6 hours, or 1 hour if the notice is urgent. Then it's overdue, even at night.
- Escalating gives each relay that hasn't answered, even a suspended one, the time that it would have
  for an urgent notice given then, if that ends earlier. Relays that have the notice count toward its
  two, and use no more capacity.
- A relay is given each notice once at most. If it's replaced it keeps the notice, and may still
  confirm while that's open, unless it's struck or no longer approved.

### Confirmations
- Later edits don't change what a confirmation reached.
- A confirmation is refused if it names a language or a missed settlement that the relay doesn't list,
  or a pending language.
- Every other refusal comes before `already_told`. A repeat under an idempotency key gets that too, and
  not its first reply, if the relay has since confirmed a settlement that it missed.

### Input
- Settlement ids and languages are 1 to 40 of `a-z`, `0-9` and `-`. An audience or a listing that
  names a settlement twice is refused.
- A settlement or a relay has up to 8 languages. A name takes up to 200 bytes, a notice 8,000 and a
  failure's reason 500.
