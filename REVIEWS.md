# Reviews

## 2027-01-08, at 852c92a
I read all of the code but the tests, and tried these on the built server, or in scenario tests where the clock had to move:
- Strangers, each role, repeated idempotency keys, 20 accepts at once, a kill and a restart, and a second server on the same data.
- Odd names, findings, numbers, times, queries and bodies, and edits of a shift that's under way.
- An outage, a clock that jumps five days and comes back, and full memory.
- 2,000 people, 40,000 shifts and 2,000 moving cases of 500 entries each. Also a handover of 2,000 entries of 10,000 control characters, and handovers that had asked hundreds of people.

I found one bug. It takes an extreme backlog, though one that's within the README's limits.

### Bug: after a large backlog has gone unaccepted, the clock stops moving every case
**Input,** on the built server:
1. 400 engineers are on duty. The admin claims 1,999 urgent cases, and then their own shift is canceled.
2. Each case is declined 360 times, each time by whoever it's offered to. That took 11 minutes. Offers that lapse would ask as many people in about four days, but I didn't try that.
3. Ann, who has had no part in this, is on duty for 33 more minutes, and claims a new urgent case. Bo comes on in 31 minutes for a long shift. The 400 shifts are edited to end as his starts.

**The right answer:** offers "follow the clock and the rota within 30 seconds" (NOTES.md). After a minute, none of the 400 could keep a case for over 30 minutes, so their offers should be withdrawn, and go to Bo at 100 every 30 seconds. After three minutes Ann's case has to move too. It should be offered to Bo, its only candidate, or be flagged `no_receiver` while it waits.

**What it did:** from the first minute until I stopped at the seventh, no offer was withdrawn or made, even after a restart.
- All 1,999 cases stayed on offer to the 400, and the one whose handover I read was past its `answer_by`.
- Ann's case showed `handing_over`, with `offered_to` null and **no flags**, so neither Bo nor a manager who polls would see it while she's on duty. Escalating it by hand did offer it to Bo.
- The log said 62 times: "sweep is stuck … a change can write at most 67108864 bytes". It also said that sweeps held up other writes for over a second.

### For the owner to decide
I saw each of these. README.md or NOTES.md allows for the first six, but they could hurt someone.
1. **Can a manager become an admin?** Mo, a manager, invites someone and keeps the code. An admin makes that person an admin before they've joined. Mo uses the code, and signs in as an admin. `GET /people` doesn't show who has joined.
2. **Should an outage count as time lost?** Ann leaves at 17:00 with an urgent case, the server is down from the morning until 23:00, and Bo then accepts. The report has 10 unattended seconds, for six hours.
3. **Should an edit that can't be applied get 200?** At 12:00, setting the `starts` of a 09:00 shift to 11:00 gets 200, and it still starts at 09:00. Sending only `region` moves its `starts` to 12:00, though the ticket says that a field that's left out keeps its value. This is the open question in NOTES.md.
4. **May an engineer close a case that isn't theirs, or that a manager is passing on?** Any engineer can resolve an unclaimed urgent case, and an owner can resolve one despite a manager's request. The case doesn't show who did, and can't be reopened.
5. **What should happen once memory is full?** Opening an urgent case or logging a finding gets 507, and resolved cases are never cleared away. Offers, accepting and resolving still worked.
6. **Should the past survive a clock that's set back?** With the clock put back from 12:00 to 10:00, a new shift erased a region's gap for those two hours.
7. **Should `answer_by` be a promise?** Bo's shift ends at 17:35. At 17:03 he's offered a case with `answer_by` 17:18, but at 17:06 his accept gets 409 `not_offered`, as he has under 30 minutes left. NOTES.md warns of this only for someone whom a request names.
8. **Should an admin be able to invite an admin again?** If someone is made an admin before joining, inviting them again gets 403 `outranked`, though NOTES.md says that it replaces their code. Lowering their role first works.

## 2027-01-08, a second review, at d75857f
I read all of the code but most of the tests, and tried what the first review hadn't, on the built server unless it says otherwise:
- **The largest data.** With 2,000 moving cases of 2,000 short entries each, sweeps kept making 100 offers every 30 seconds. They did too when one owner had 2,000 cases and 1,000 short shifts. With 2 million daily shifts, the slowest call took 1.3 seconds, and a restart 4.
- **2 million shifts within four days,** which README.md calls too much. Sweeps still made offers, but each held up other writes for over a second. A named request got 413, and not the README's 422, and `/candidates` got 507.
- **Data files** that were cut short, had a bit flipped, were removed, were reached through a link, were replaced while in use, or couldn't grow.
- **Upgrades** from the data of a024849 and 48e6a16, with handovers under way.
- **Accounts:** retried invitations, logins and password changes, inviting a used or dismissed name, and a logout across a restart. Also odd patches, requests and filters, and the README's example.
- **About 200,000 random steps,** against a model that I wrote from README.md and NOTES.md. Statuses, flags, candidates, loads, unread entries and which calls were refused all matched. The clock hardly moved in those.
- **In a scenario test,** 80 hours of offers that lapse, with a kill in the middle, and a code just before and after its seventh day.

I found no new bug. The one above is still open, and I didn't try it again.

### For the owner to decide
I saw each of these. None breaks a rule in SPEC.md, README.md or NOTES.md, but they could hurt someone. The numbers follow on from those above.

9. **Should a missed `due` raise a flag?** Ann is off duty with a normal case, and back in 64 hours. Bo, the first to come on, starts in 63. The case is offered to him, and its `due` passes with no flag, so `/cases?flagged=true` is empty. An unclaimed normal case that's a day overdue has no flag either.
10. **Should someone who has never joined count as on duty?** An invitee who hasn't used their code is given a shift. The coverage report shows no gap for it, though they can't sign in. An urgent case whose owner is off duty is offered to them, since they're freer than Bo, who has one case. Bo is on duty and knows the case, but gets 409 `not_offered`. Nothing shows a manager who has joined.
11. **May any engineer make an unclaimed urgent case normal?** Cy, who is off duty and didn't open it, does so. Its `unclaimed` flag goes, and the case doesn't show that it was ever urgent, or who changed it. README.md allows this, and it's much like question 4.
12. **Should a report refuse a filter that it doesn't know?** Nobody works in apac, but `/reports/coverage?regoin=apac&…` gets 200 with the coverage of all regions together, so apac looks staffed. An empty `region=` is ignored too, and an empty `offered_to=` lists every case. An unknown field in a body gets 400.
13. **Should README.md say how to back up the data?** I killed the server after 200 confirmed findings, and cut its journal in half, as an interrupted copy might. It started with 95, and logged only that it had dropped 630 bytes. After a clean stop, the same damage is refused at startup, with the number of writes lost. That's how the library's store works, and README.md doesn't mention backups.

## 2027-01-09, what the owner decided
Nothing above is still open.
- **Fixed:** the first review's bug, and questions 1, 9, 10 and 12. Question 8 no longer arises, since an invitee can't be made an admin.
- **Written down, with no change in behavior:** questions 3 and 7 in NOTES.md, and 13 in README.md.
- **Left as they are:** questions 2, 4, 5, 6 and 11.
