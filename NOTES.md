# Notes

## Rules that must always hold
1. A case that I've claimed is mine alone, until the person it's offered to accepts it.
2. An urgent case whose owner is off duty is always flagged.
3. A handover shows me exactly the entries that I have neither written nor acknowledged.
4. Among equally free engineers, a case goes to the one with the least catching up to do, unless a request names someone.
5. An urgent case is never left to sleep.
6. A finding is never lost or altered, and nobody acknowledges one for me.
7. The coverage report shows every moment when nobody is on duty, and no others.
8. What the coverage report says of a moment that has passed never changes.
9. There is always an admin who hasn't left.
10. While a request names someone, the case is offered to nobody else.
11. A request never changes a case's owner: only accepting or claiming does.
12. However a request ends, a case that still has to move is offered to those coming on.
13. One engineer's shifts never overlap.
14. An edit of a shift that's refused changes nothing.
15. A case is flagged `overdue` exactly when it's open and its `due` has come.
16. Nobody is given a shift, or a role above engineer, before they've joined.
17. No backlog within the limits on people and cases stops a case that has to move from being offered or flagged.

## Other rules
SPEC.md and README.md don't give these.

### Shifts
- A shift includes its start but not its end. Back-to-back shifts count as unbroken duty.
- A region is only a label, for the coverage report, and is compared exactly. Offers go by time and cross regions.
- A new or edited shift's refusals come in this order: 400 `bad_shift`, 400 for an unknown engineer, 409 `has_left`, 409 `not_joined`, 400 `shift_over`, 409 `overlap` and 409 `too_many_shifts`. `bad_shift` and `shift_over` go by the times sent, and `overlap` by the shift as it would be stored. Before those, and before its body is read, an edit gets 404 for an unknown id and 409 `shift_over` for a shift that's over, as canceling does.
- An edited shift may overlap its own old times, and counts once toward the limit on upcoming shifts. One that's under way isn't upcoming, so that limit only stops an edit that moves its start into the future, or gives it to someone else.
- An edited shift that's under way keeps its start if its engineer and region stay the same, its `starts` is still in the past, and it then lasts at most 24 hours. Any other begins at its `starts`, or now if that has passed, and what was worked stays as a finished shift with a new id.

### Offers
- If a case is unclaimed, or its owner has over 30 minutes of unbroken duty left, its candidates are everyone else who has over 30 minutes left now. Otherwise they're those coming on for the owner's absence, even if the case could sleep. That leaves out anyone who could keep it for only 30 minutes or less, or who starts once the owner is back.
- Between candidates who are equally free and equally informed, the one who starts first wins, and then the one who stays longest. `/candidates` lists them all, whoever has been asked already, and their `load` leaves out the case itself.
- Offers are made one case at a time, so one case can use up the only engineer who knows another. Urgent cases go first, then those that someone coming on knows best, and then the oldest. At most 100 are offered every 30 seconds.
- Offers, requests and the raising of `no_receiver` follow the clock and the rota within 30 seconds, and an edit of the case at once. Everything else follows the rota at once.
- An offer can be accepted until it's withdrawn, even just past its `answer_by`. It may be withdrawn before that, if its receiver stops being a candidate.
- A receiver's 15 minutes to answer have to be unbroken. If they go off duty by then, the time starts again when they're back. `answer_by` doesn't allow for the owner's return, which calls the offer off or gives it a new deadline.
- If the last engineer left to ask declines, the next round waits 15 minutes. If their offer lapses or is withdrawn, it starts at once.
- A handover is called off when the case is resolved, or when it needn't move and no request stands.

### Requests
- Making or canceling a request withdraws any offer and starts a new round at once. A new request replaces one that stands. On a claimed case it begins a handover or joins the one under way, which counts once as `requested`, however many requests it had and however they ended.
- Their refusals come in this order: 409 `resolved`, 403 `not_owner`, 403 `outranked`, and 409 `not_candidate` or `no_request`. A request is a manager's if its maker was then a manager or an admin, and it outlasts their role and account, so even its maker may be `outranked`. A `to` that's null names nobody, and any other value but a candidate's id is `not_candidate`.
- A request that names someone asks them once, and fails if they decline, run out of time or stop being a candidate. One that names nobody goes on in rounds, and never fails. Resolving a case, or claiming an unclaimed one, cancels its request, whoever made it and whoever it's offered to.
- If a case has to move anyway when its request fails or is canceled, the same handover goes on at once. A named person who declined or ran out of time counts as asked in that round.
- An unclaimed case is offered only on request. It keeps its status and any `unclaimed` flag until someone accepts or claims it.

### Cases and findings
- A case can't be released, reopened or deleted. Resolved cases are listed latest first, and take no more findings.
- A case doesn't go with a shift that's given to someone else, and someone who leaves still owns their cases until others accept them.
- Reading entries or accepting a case acknowledges nothing, and a receiver may accept before reading. The number shown as `acknowledged` moves when someone acknowledges through a later entry, or logs the very next one. Their own later findings count as read, but it doesn't skip ahead over them.

### People and queries
- An invitation's code works once, for 7 days, and not after its sender has left. Inviting a name again before they've joined replaces their code.
- Dismissing someone or setting their role gets 403 `outranked` if they're the caller, or aren't below the caller. The exception is an admin who lowers or dismisses another admin, so making an admin of someone who already is one is refused too.
- There's no password reset, so someone who is locked out needs a new account.
- A query's first unknown name is reported before any missing or bad value, and before 404 for an unknown case. Routes that take no query ignore one.
