# Notes

## Open questions
The spec is silent on these. Each has the answer that the program gives today.
- **What does daily capacity count?** Notices given to a relay on one calendar day of the island,
  however many settlements and languages each takes. One that fails still counts.
- **Who may be a relay?** Anyone can sign up and list one, but it's given nothing until an officer
  approves it. Otherwise a stranger could mark the whole island as reached.
- **Is one language enough where several are used?** Yes, as the spec says "a language used there".
  People who speak only another may still have missed the notice.
- **Is an urgent notice's settlement reached after one confirmation?** Yes, and it's reported as a
  shortfall unless a second relay has confirmed or is expected to.
- **Does a confirmation count after the deadline?** No, it's refused, so the report is then final.

## Rules that must always hold
1. A settlement counts as reached only after a relay that covers it confirms in a language used there.
2. An urgent notice gets two different relays for each settlement, and any other notice gets one, or
   the shortfall is reported.
3. No relay is given more than its daily capacity.
4. No settlement is left short while a relay that could cover it hasn't been asked, even after a failure.
5. No notice is given to a relay that can't work: unapproved, unavailable, or without the power it needs.
6. Only an officer posts a notice or approves a relay, and only a relay answers for itself.
