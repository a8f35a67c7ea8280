# Notes

## Open questions
The spec is silent on these. Each has the answer that the program gives today.
- **Can an officer strike out a false confirmation?** No. It stands even if the relay is suspended, so
  those settlements get no replacement, and the officer has to post the notice again.
- **Should capacity be kept for urgent notices?** None is held back for notices that are yet to be
  posted, or taken back from others. So after a morning of routine ones, an urgent one may get nobody.
- **Should relays fall overdue at night?** They do. An urgent notice that's posted at midnight asks two
  more each hour while they sleep, and can use up their capacity for the day before dawn.
- **Should a relay be told of a withdrawal?** It isn't. The notice just leaves its inbox, so a wrong one
  may stay on a noticeboard.
- **Should applications be limited?** Only sign-ups are, to 2,000 an hour from one address. None is ever
  deleted, so a stranger can bury the real ones in the list of relays, and store about 1 GB a day.
  A quota would let a stranger shut real applicants out, unless officers could delete them.
- **What if the machine's time is wrong, and is put right?** It's trusted. A notice whose deadline it
  passed is dropped from the inboxes and the reviews, though its report may still say `waiting`. That
  could be closed for good instead, or reopened. Going back to an earlier date gives fresh capacity.
- **What does daily capacity count?** Notices given to a relay on one calendar day of the island,
  however many settlements and languages each takes. One that fails still counts.
- **Does setting the clock start a new day?** No. If it changes the date, each relay keeps its count
  until the next midnight, or takes that date's if it's higher. What it was given under a date still
  counts if that date comes again. But setting it to 23:59 brings the next day a minute later.
- **Who may be a relay?** Anyone can sign up and list one, but it's given nothing until an officer
  approves it. Otherwise a stranger could mark the whole island as reached.
- **Is one language enough where several are used?** Yes, as the spec says "a language used there".
  People who speak only another may still have missed the notice.
- **Is an urgent notice's settlement reached after one confirmation?** Yes, and it's reported as a
  shortfall unless a second relay has confirmed or is expected to.
- **Does a confirmation count after the deadline?** No, it's refused, so the report is then final.

## Rules that must always hold
1. A settlement counts as reached only after a relay that covers it confirms in a language used there.
2. An urgent notice gets two different relays for each settlement, and any other notice gets one, or
   the shortfall is reported.
3. No relay is given more than its daily capacity, and setting the clock gives none back.
4. No settlement is left short while a relay that could cover it hasn't been asked, even after a failure,
   except while the notice's review is due. Every open notice has a review planned.
5. No notice is given to a relay that can't work: unapproved, unavailable, or without the power it needs.
6. Only an officer posts a notice or approves a relay, and only a relay answers for itself.
7. A confirmation names only settlements of the audience, and can be added to but not taken back.
8. No notice takes capacity that a more pressing one is waiting for. Urgent notices come first, and
   then those with the nearest deadlines.
9. No notice is left waiting for its review for good, however often the island changes.
10. A relay is picked for, and reaches, only settlements and languages that an officer approved for it.

## Other rules
- One account speaks for one relay.
- An approval is for the settlements and languages listed at that moment, and replaces the one before.
  Any others that the relay lists are pending, and count nowhere. Its other edits apply at once, and
  it can put back anything from its last approval.
- A relay that was saved before approvals were recorded is approved for what it listed then, if its
  standing was `approved`, and otherwise for nothing.
- A relay that needs electricity depends on the power where it's based, and not where it's heard.
- A relay has half of the time to the deadline to answer, but at least 10 minutes (or until the
  deadline), and at most 6 hours, or 1 hour if the notice is urgent. Then it's overdue, and replaced.
- A relay is given each notice once at most. If it's replaced it keeps the notice, and may still
  confirm while that's open, unless it's no longer approved.
- Later edits don't change what a confirmation reached. It's refused if it names a language or a
  missed settlement that the relay doesn't list, or a pending language.
- The settlements that a confirmation leaves out get replacements, as after a failure.
- Of two equally useful relays, the one with more capacity to spare is picked, and then the older account.
- A post or an answer gets its relays at once, unless more pressing notices are due for a review and
  could need them, as just after a change to the island or at midnight. Then it waits its turn,
  usually for seconds at most, and its report shows the gap meanwhile.
- A relay that lowers its capacity keeps what it was already given that day.
- The clock doesn't follow daylight saving.
- Settlement ids and languages are 1 to 40 of `a-z`, `0-9` and `-`. An audience or a listing that
  names a settlement twice is refused.
- Settlements, relays, accounts and notices are never deleted, and a notice's text can't be edited.
- The quotas are 500 settlements, 1,000 approved relays and 500 open notices, past which a write gets
  409. A settlement or a relay has up to 8 languages. A name takes up to 200 bytes, a notice 8,000
  and a failure's reason 500.
