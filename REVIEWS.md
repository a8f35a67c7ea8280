# Reviews

## 2027-01-08, at d83f75f
Two bugs, both on islands at or near the quotas. I found none on a small island.

### What I tried
All of it was against the built server.
- 2,000 random steps on 25 small islands: posts, answers, choices, strikes, escalations, withdrawals,
  edits and reserves. After each, every report and count matched a model written from README.md.
- A stranger and a relay on the officers' routes, eight identical choices at once, a post repeated with
  its idempotency key, and a kill and restart.
- Silence in real time, across a restart. Picked and chosen relays fell overdue and were replaced on time.
- Odd deadlines, release times, text, capacities, cursors and misspelled fields.
- 500 settlements, 1,000 relays and up to 500 open notices, with edits, choices and a midnight.

### Bug 1: an urgent notice gets no relay for as long as the island keeps changing
**Input.**
1. Add 500 settlements, `village-000` to `village-499`. The first 100 use `en`, and the rest `kw`.
2. Approve 1,000 relays that each reach all 500 in `en`, with a capacity of 5.
3. Post 499 urgent notices to all 500, due in about 28 hours, a second apart. Each gets two relays, and
   is short in the `kw` settlements, where no relay can help.
4. Save `village-007` again. Straight away, post an urgent notice to `village-000`, due in three days.
5. Go on turning `village-007`'s power off or on, 5 s after each reply. No relay needs electricity.

**Right answer.** The last notice gets two relays within seconds. All 1,000 can tell `village-000` and
have room, and no other notice can use them. NOTES.md's rule 9 says that no notice is left waiting for
good, however often the island changes. README.md says that at worst other writes waited 1.2 s.

**What it did.** After 4 minutes, when I stopped the edits, the notice had no relay and `village-000`
was `uncovered`. It was covered 33 s later. Meanwhile 7 of the 36 edits each waited 7 to 10 s, and the
log kept saying `jobs: due is stuck at row …: it took too long, so it wasn't saved`. The same happened
with 10 `en` settlements, to an urgent notice and to a routine one.

With 250 or 400 `en` settlements the notice was covered in 8 to 13 s, but an edit waited 5 to 8 s.
Writes stall without any language gap too. Take 1,000 relays that each reach one settlement, 496 urgent
notices that went to nearly all of them, and an older routine notice that's waiting for a full relay.
At midnight, with no edits, a login waited 7.3 s.

### Bug 2: an officer's valid choice gets 422 after an edit of the island
**Input.** Do steps 1 to 3 above, but with 400 `en` settlements. Post a routine notice to `village-000`,
which gets one relay. Save `village-007` without power, and straight away send
`POST /notices/:id/relays/:relay/ask` for another relay that has room.

**Right answer.** 200, since no more pressing notice can be helped by any relay. README.md said that such
a choice is refused only while one can, and took about 0.7 s with 499 due. The ticket allows only 200,
404 and a 409 that tells the officer why.

**What it did.** Four tries in a row each took 5 to 7 s, and got 422 `over_cpu`: "this needs more CPU time
than a request's limit of 5000 ms: nothing was saved, so ask for less at once". The fifth got 200, 31 s
after the edit. With 1,000 one-settlement relays that all have every urgent notice, the choice got 200,
but took 1.4 s with 100 notices, 3.5 s with 250 and 4.4 s with 499.

### For the owner to decide
README.md or NOTES.md names each of these, so they aren't bugs, but each could hurt someone.
1. **A relay that has failed a notice can never be asked again, even by an officer.** The only relay for
   `hill` failed with "road blocked". Asking it again got 409 `already_asked`, and `hill` stayed
   uncovered. The relay can still confirm by itself, or the officer can post the notice afresh.
2. **The report doesn't show a missing language.** `bay` uses `en` and `kw`, and was `reached` with no
   shortfall after `en` alone. So nothing tells an officer when to choose a second relay.
3. **An officer can't override a reserve for one choice.** Asking the only `kw` relay got 409 `reserved`.
   This is NOTES.md's open question.
4. **A suspended relay isn't told of a withdrawal.** One that had confirmed got 403 from its inbox, so
   the withdrawn notice may stay up.
5. **Lifting a suspension approves whatever is pending,** including a settlement that the relay added
   while it was suspended.
6. **Setting the clock to 23:59 gives fresh capacity.** A relay with a capacity of 1 was given a second
   notice about a minute after its first.
7. **One stranger can bury the real applicants.** I listed 1,500 relays from one address in 6 s.
8. **A long backlog is slow on the widest island.** When power came back to 1,000 relays that each reach
   all 500 settlements, the last of 200 urgent notices waited 79 s.

I couldn't try one named gap: the machine's time passing a deadline and being put back, which leaves an
open notice in no inbox.

## 2027-01-09, at 156ac02
I found no new bug. The code is the same as at the review above, so its two bugs are still open.

### What I tried
I looked where that review didn't. All of it was against the built server, except for the jumps in the
machine's time, which ran on a simulated clock.
- Data saved by the builds at 94fc66b (before approvals were recorded) and 62ac492 (before reserves).
  Every report came through unchanged. Both old builds then refused the upgraded data, and harmed none.
- A release and a midnight in real time, with the server running, and with it down across either or
  both. Held notices got their places in order of deadline, and one that had expired got none.
- Ten kills while four callers posted and answered. Nothing acknowledged was lost, and no relay went
  over its capacity.
- A second server on the same data, and a data file that was damaged, removed, or cut short after a clean
  stop. Each start was refused. A data folder behind a link worked.
- The chief dismissing or demoting itself, one idempotency key sent by three callers and again after a
  dismissal, and a stranger guessing the chief's password while the chief logs in from another address.
- Nulls, repeated fields, leap seconds, the year 10000, the largest capacities, the order of ids across
  a restart, and paging an inbox of 500. Also each list with the longest ids and texts.
- At the quotas: 1,000 relays confirming, 200 at a time (5 s in all), and 500 power cuts with a kill
  partway. A post that needed all 1,000 relays, each listing all 500 settlements, took 0.5 s. Setting
  the clock with 60,000 applicants took 0.04 s.
- Bug 1 above, scaled down to 60 settlements and 150 relays, still with 499 urgent notices. It didn't
  happen there, and the last notice had its relays in 0.5 s.

I didn't try a full disk.

### For the owner to decide
Each of these follows from README.md or NOTES.md, or is how the library's store works, but could hurt someone.
1. **A relay can't correct its own confirmation, and gets 200 when it tries.** Ann confirmed a notice to
   `bay` and `hill`, and then confirmed again with `"missed":["hill"]`. Both stayed `reached`, and the
   report shows nothing of the correction. The other way round, a second confirmation that didn't repeat
   `missed` marked `hill` as reached.
2. **A confirmation can reach a settlement that the relay never saw in its inbox.** Ann, who speaks `en`,
   read that she was to tell `bay` alone, since `port` used only `kw`. An officer then added `en` to
   `port`. She confirmed, and `port` was `reached`.
3. **Finished notices can keep an urgent one out.** With 500 open routine notices, all of them reached
   everywhere, an urgent post got 409 "There are too many open notices". The only way to close one early
   is to withdraw it, which tells its relays to take it down.
4. **Strangers can stop relays from answering.** With `STET_MEMORY=512M`, about 10,700 applications that
   each listed 500 settlements filled the memory. One address may make that many in about 5 hours. An
   approved relay's confirmation and its failure then each got 507, while officers could still post.
   A restart made room for both, but nothing can delete the applications.
5. **README.md's "about 1 GB a day" for one stranger is too low, and a limit on sign-ups won't hold it.**
   One unapproved account sent the same `PUT /relay`, for 500 settlements, with 100,000 idempotency keys.
   In 38 s the server grew to 1.6 GB of memory and 1.9 GB of disk, and a restart didn't free the memory.
   Others could still write, even when I ran it with less memory.
6. **After a jump in the machine's time, a choice succeeds but the relay never sees it.** The time went
   three days on, past a notice's deadline, and came back. As README.md warns, the notice was in no inbox
   and got no replacement, even after a restart and an edit. Asking Bob then got 200 and showed him as
   `waiting`, but his inbox stayed empty. Escalating the notice put it back, which an urgent one can't do.
7. **The store can lose acknowledged writes if its files are tampered with.** After a kill, I cut its
   file in half. The server started with 91 of 200 notices, and logged only that it had removed about
   200 bytes. When I swapped the data folder for a copy under a running server, one more post got 201 and
   was saved only in the old folder. Later ones got 503, while `/healthz` still said `ok`.
8. **A dismissal needs an id that the chief can't look up.** No route lists the officers, so unless one
   has also listed a relay, the chief has to have kept the id, or find it in the server's log.
