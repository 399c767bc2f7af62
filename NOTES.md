# Notes

## Rules that must always hold
1. A case that I've claimed is mine alone, until the person it's offered to accepts it.
2. An urgent case whose owner is off duty is always flagged.
3. A handover shows me exactly the entries that I have neither written nor acknowledged.
4. Among equally free engineers, a case goes to the one with the least catching up to do, unless a request names someone.
5. An urgent case is never left to sleep.
6. A finding is never lost or altered, and nobody acknowledges one for me.
7. The coverage report shows every moment when nobody is on duty, and no others.
8. What the coverage report says of a moment that has passed never changes.
9. There is always an admin who hasn't left.
10. While a request names someone, the case is offered to nobody else.
11. A request never changes a case's owner: only accepting or claiming does.
12. However a request ends, a case that still has to move is offered to those coming on.
13. One engineer's shifts never overlap.
14. An edit of a shift that's refused changes nothing.
15. A case is flagged `overdue` exactly when it's open and its `due` has come.
16. Nobody is given a shift, or a role above engineer, before they've joined.
17. No backlog within the limits on people and cases stops a case that has to move from being offered or flagged.

## Other rules
- A shift includes its start but not its end. Back-to-back shifts count as unbroken duty.
- A shift that's over can't be added, edited or canceled.
- Adding or editing a shift whose engineer would be someone who hasn't joined gets 409 `not_joined`, just after the check for 409 `has_left`.
- A shift whose start has passed starts at the moment when it's added. `bad_shift` and `shift_over` go by the times sent, and `overlap` by the shift as it would be stored.
- Editing a shift gets 404 for an unknown id and 409 `shift_over` for one that's over, before the body is read. Then the edited shift gets a new one's checks, in their order, so an `ends` that has passed is 400 `shift_over`. It may overlap its own old times.
- An edited shift counts once toward its engineer's 1,000 upcoming shifts. One that's under way isn't upcoming, so that limit only stops an edit that moves its start into the future, or gives it to someone else.
- A manager can't correct the past: an edit applies from now on. A shift that's under way keeps its start if its engineer and region stay the same, its `starts` is still in the past, and it then lasts at most 24 hours. Otherwise the part that was worked stays as a finished shift with a new id. An edited shift that doesn't keep its start begins at its `starts`, or now if that has passed.
- Duty, statuses, flags, candidates, the list of shifts and the coverage report follow an edit of a shift at once. But `no_receiver` is raised as offers are made, which may take 30 seconds. Giving someone a shift doesn't give them any cases.
- A region is only a label, for the coverage report, and is compared exactly. Offers go by time and cross regions.
- Two engineers are equally free if they own or are being offered the same number of open cases that are at least as severe as the one on offer. A freer engineer wins even over one who knows the case.
- An urgent case never sleeps. A normal one sleeps if its owner is back within 72 hours, and before the case is due, unless a request stands.
- Nobody is offered a case that they could keep for only 30 minutes or less, or whose owner is back before they start. Offers look 96 hours ahead.
- Between engineers who are equally free and equally informed, the one who starts first wins, and then the one who stays longest.
- Offers are made one case at a time, so one case can use up the only engineer who knows another.
- When several cases move at once, urgent ones are offered first, then those that someone coming on knows best, and then the oldest. At most 100 are offered every 30 seconds.
- Offers and requests follow the clock and the rota within 30 seconds, and an edit of the case at once. An offer can be accepted until it's withdrawn, even just past its deadline.
- Any offer may be withdrawn before its `answer_by`, if its receiver stops being a candidate.
- A receiver may accept before reading, and accepting acknowledges nothing.
- While the owner is on duty, a receiver whose unbroken duty ends before the owner's can't accept yet, unless a request stands and they have over 30 minutes left. They get 409 `leaves_first`, after any other refusal. The offer stands, and they may still decline it.
- A receiver's 15 minutes to answer are unbroken time on duty during which they could accept. If they go off duty by then, the time starts again when they're back. `answer_by` doesn't allow for the owner's return, which calls the offer off or gives it a new deadline.
- If the last engineer left to ask declines, the next round waits 15 minutes. If their offer lapses or is withdrawn, it starts at once.
- A handover is called off when the case is resolved. Unless a request stands, it's also called off when its owner is back, or it can now sleep.
- If a case is unclaimed, or its owner has over 30 minutes of unbroken duty left, its candidates are everyone else who has over 30 minutes left now. Otherwise they're those coming on for the owner's absence, even if the case could sleep.
- Candidates are listed in the order of offers, whoever has been asked already. Their `load` leaves out the case itself.
- Making or canceling a request withdraws any offer and starts a new round at once. A new request replaces one that stands.
- Their refusals come in this order: 409 `resolved`, 403 `not_owner`, 403 `outranked`, and 409 `not_candidate` or `no_request`. A `to` that's null names nobody, and any other value but a candidate's id is `not_candidate`.
- An engineer can't replace or cancel a standing request made by someone who was then a manager or an admin, even if that was the engineer themselves. A request outlasts its maker's role and account.
- Someone who is named is asked once, whatever their rank. The request fails if they decline, run out of time or stop being a candidate.
- A request that names nobody goes through the candidates in rounds until one accepts, and never fails.
- Resolving a case, or claiming an unclaimed one, cancels its request, whoever made it and whoever it's offered to.
- When a request fails or is canceled, the handover is called off, unless the case has to move anyway. Then the same handover goes on at once, and a named person who declined or ran out of time counts as asked in that round.
- A request on a claimed case begins a handover, or joins the one under way. That counts once as `requested`, however many requests it had and however they ended.
- An overdue case can't sleep until its `due` is moved or cleared.
- An unclaimed case is offered only on request. It keeps its status and any `unclaimed` flag until someone accepts or claims it, and its offers are left out of the handover report.
- A case can't be released, reopened or deleted. Resolved cases are listed latest first, and take no more findings.
- Reading entries doesn't acknowledge them. Writing a finding acknowledges that finding for its author, and no other entry. It counts as read wherever offers go by what someone knows.
- The number shown as `acknowledged` moves when someone acknowledges through a later entry, or logs the very next one. It doesn't skip ahead over their own later findings.
- If a receiver was first asked by a release that didn't count their own findings, those make the handover `returned` only if one was written by the time that it began.
- A handover counts in the report of the period in which it began. One that should have begun during an outage counts from when the server is back.
- Someone who leaves still owns their cases until others accept them.
- An admin may dismiss another admin, or lower their role. Nobody may do either to themselves, and a manager can't to a manager or an admin. Those get 403 `outranked`, as does making an admin of someone who already is one.
- An invitation's code works once, for 7 days, and only while whoever sent it is a manager or an admin who hasn't left. Inviting a name again before they've joined replaces their code.
- Whoever sends an invitation is trusted with its code, which only opens an engineer's account. If an earlier release gave an invitee a higher role, their code gets 403 `bad_code` until they're made an engineer.
- A query's first unknown name is reported before any missing or bad value, and before 404 for an unknown case. Routes that take no query ignore one.
- Nothing is archived, and those who have left count toward the 2,000 people.
- There's no password reset, so someone who is locked out needs a new account.
