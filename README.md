# Cases That Follow Daylight

This is an HTTP service for a support team that works around the clock, in regional shifts. Each engineer who takes over a case loses time catching up on it, so the service tries to give the case to someone who already knows it.

Engineers claim cases and log their findings, and the service tracks how much of each history they've read. Before a shift ends, it decides which cases can wait for their owner, and offers the rest to those who are coming on. Managers keep the rota, and can see its gaps and the time lost to handovers.

## Try it
Build the server and start it. The first start creates an admin with this name and password.

    stet build
    ADMIN_NAME=admin ADMIN_PASSWORD='a long password' tmp/main

It listens on 127.0.0.1:8080 and keeps its data in data/. You can change those with `HOST`, `PORT` and `DATA`.

The steps below hand one case over. Run them in another shell, with curl, python3 and GNU date. First the admin invites Bo, who joins. The admin then gets a shift that ends in 20 minutes, and Bo one that ends in 8 hours.

```sh
api() { curl -s "127.0.0.1:8080$2" ${1:+-H "Authorization: Bearer $1"} ${3:+--json "$3"}; echo; }
field() { python3 -c "import json, sys; print(json.load(sys.stdin)['$1'])"; }
at() { date -u -d "$1" +%FT%TZ; }
add_shift() { api $admin /shifts '{"engineer":"'$1'","region":"'$2'","starts":"'$(at now)'","ends":"'$(at $3)'"}'; }

login=$(api "" /login '{"name":"admin","password":"a long password"}')
admin=$(echo $login | field token)
invited=$(api $admin /people '{"name":"bo"}')
api "" /join '{"code":"'$(echo $invited | field code)'","password":"another long one"}'
bo=$(api "" /login '{"name":"bo","password":"another long one"}' | field token)
add_shift $(echo $login | field id) emea 20min
add_shift $(echo $invited | field id) amer 8hours
```

That prints the two shifts. Now the admin opens an urgent case, claims it and logs a finding.

```sh
id=$(api $admin /cases '{"title":"Replica lags","customer":"Acme","severity":"urgent"}' | field id)
api $admin /cases/$id/claim '{}'
api $admin /cases/$id/entries '{"text":"It began after the index rebuild."}'
```

The admin's shift is about to end, so the claim's reply already has `"status":"handing_over"`, with Bo's id in `offered_to`. The admin is still its `owner`. The finding's reply is `{"number":1}`. Bo reads the handover, acknowledges that finding and accepts the case.

```sh
api $bo /cases/$id/handover
api $bo /cases/$id/acknowledge '{"through":1}'
api $bo /cases/$id/accept '{}'
```

The handover lists the one entry that Bo hasn't read, and `"catch_up_seconds":31.98` is an estimate of the time to read it. The second reply has `"unread":0`. In the third, Bo is the `owner`, and the case is `active`. Last, the admin asks what that cost.

```sh
api $admin "/reports/handovers?from=$(at -1day)&to=$(at 1day)"
```

The report shows one handover, which was accepted and cost those 31.98 seconds. It has `"unattended_seconds":0`, since the case always had an owner on duty.

## How a case moves
1. **Half an hour before its owner's shift ends,** the service decides whether a case can sleep, which means that it waits for its owner. A normal case can if its owner is back within 72 hours, and before it's `due`. An urgent one never can.
2. **The others are offered** to those on duty when the owner leaves, or else to the first to come on. Anyone starting within 15 minutes of them counts too. These people are the case's candidates.
3. **The freest candidate is asked first,** going by the number of open cases they own or are offered that are at least as severe. Among equals, the least catching up wins. That's estimated at 30 seconds for each entry that they've neither written nor acknowledged, plus a minute for each 1,000 characters.
4. **The owner keeps the case until the receiver accepts.** The receiver has to be on duty for that, and stay at least as long as the owner would have. If they decline, or don't answer within 15 minutes in which they could accept, the next is asked. When everyone has been asked, a new round begins.

**A case can also be passed on by request,** at any time and even if it's unclaimed. A request either names one of the case's candidates, who alone is asked, or has them all asked in the order above. While it stands, the case doesn't sleep, and a receiver with over 30 minutes of duty left may accept even if the owner stays longer. If it fails or is canceled, the case goes back to following the clock.

**Flags show what needs a manager.** An urgent case is flagged `unclaimed` if it has no owner, and `owner_off_duty` if its owner is off duty. A case is flagged `no_receiver` if it has to move, or a request stands, and it isn't on offer to anyone. Any open case is flagged `overdue` from the moment of its `due`. That flag comes last, and changes no status or offer.

NOTES.md has the finer rules, such as those on ties and deadlines.

## The API
Bodies are JSON, times are RFC 3339 and no later than the year 9999 in UTC, and people are named by id. Send the login's `token` as a bearer token, and an `idempotency-key` header to make a write safe to retry. An error looks like `{"error":"off_duty","message":"You aren't on duty."}`.

| Route | Who | What |
|-|-|-|
| `POST /join` | public | Uses an invitation: `code`, `password` |
| `POST /login` | public | `name`, `password` |
| `GET /healthz` | public | Whether the server is up |
| `POST /logout` | everyone | Ends the session |
| `PUT /password` | everyone | `old_password`, `password` |
| `GET /people` | everyone | Each person's `id`, `name`, `role`, `has_joined` and `has_left` |
| `POST /people` | managers | Invites `name`, and returns a `code` to give them |
| `PUT /people/:id/role` | managers | Gives someone below the caller a `role` up to the caller's: `engineer`, `manager` or `admin`. An admin may also lower another admin. After any other refusal, a role above `engineer` for someone who hasn't joined gets 409 `not_joined` |
| `DELETE /people/:id` | managers | Shuts out someone below the caller, and cancels their shifts. An admin may also shut out another admin |
| `GET /shifts` | everyone | Shifts that end after `from` (by default, now), optionally for one `engineer` |
| `POST /shifts` | managers | `engineer`, `region`, `starts`, `ends`. The engineer must have joined. If `starts` has passed, it starts now |
| `PATCH /shifts/:id` | managers | Edits any of those four fields, in a shift that isn't over. If it's under way, the edit applies from now on, and the part that was worked stays. With a new engineer or region, or a start that's put off, that part is listed under a new id |
| `DELETE /shifts/:id` | managers | Cancels what's left of a shift |
| `GET /cases` | everyone | Open cases, urgent and oldest first. Filters: `owner`, `offered_to`, `flagged=true`, `resolved=true` |
| `POST /cases` | everyone | `title`, `customer`, `severity` (`urgent` or `normal`), and optionally `due` |
| `GET /cases/:id` | everyone | The case with its `flags` and `status`: `unclaimed`, `active`, `sleeping`, `handing_over` or `resolved`. Its latest `request` is null, or has `by`, `to` and `outcome`: null while it stands, then `accepted`, `failed` or `canceled` |
| `PATCH /cases/:id` | owner, managers | Edits the same four fields. Anyone may while it's unclaimed |
| `POST /cases/:id/resolve` | owner, managers | Closes it. Anyone may while it's unclaimed |
| `POST /cases/:id/escalate` | everyone | Makes it urgent |
| `POST /cases/:id/claim` | those on duty | Takes an unclaimed case |
| `GET /cases/:id/entries` | everyone | The history, `after` an entry's number |
| `POST /cases/:id/entries` | everyone | Logs a finding: `text` |
| `POST /cases/:id/acknowledge` | everyone | The caller has read `through` this entry's number |
| `GET /cases/:id/readers` | everyone | Everyone who has written or acknowledged an entry, and what they have left to read |
| `GET /cases/:id/candidates` | everyone | Who could take it, in the order in which they'd be asked, each with `person`, `load` and `catch_up_seconds` |
| `POST /cases/:id/pass` | owner, managers | Requests a handover, optionally `to` one candidate. Anyone may while it's unclaimed, but only a manager may replace a manager's request |
| `DELETE /cases/:id/pass` | owner, managers | Cancels the request. Whoever may replace it may do this |
| `GET /cases/:id/handover` | everyone | The current offer, with the entries that its receiver has neither written nor acknowledged. `from` is null if the case is unclaimed |
| `POST /cases/:id/accept` | receiver, on duty | Takes the case. After any other refusal, it gets 409 `leaves_first` while their unbroken duty would end before the owner's, unless a request stands and they have over 30 minutes left. The offer then stands, and they may still decline it |
| `POST /cases/:id/decline` | receiver | Passes the offer on |
| `GET /reports/coverage` | managers | When nobody is on duty between `from` and `to`, optionally in one `region` |
| `GET /reports/handovers` | managers | Time lost to handovers begun between `from` and `to`, in total and for the 100 costliest cases |

Nothing is pushed, so engineers poll `/cases?offered_to=ID` and managers `/cases?flagged=true`. Cases, shifts and entries come 50 at a time, or up to 200 with `limit`. For more cases or shifts, pass a reply's `next` as `cursor`.

Those three lists and both reports answer 400 `bad_request` to a query name that they don't take, or to an empty value, with the name in `field`. That comes after 401 and 403. Only `cursor` may be empty, which means the first page.

Time lost has two parts: `catch_up_seconds` is what receivers had left to read when first asked, plus what others logged before they accepted, and `unattended_seconds` is how long cases waited with their owner off duty. `returned` counts the handovers accepted by someone who had written or acknowledged any entry when first asked, and `requested` those that had a request. An unclaimed case's offers aren't counted.

## Looking after the server
### If the admins are lost
Restart the server on the same data, with an `ADMIN_NAME` that nobody has had and a new `ADMIN_PASSWORD`. That adds another admin, even past the limit of 2,000 people, who can then dismiss the others. A name that's already been used adds nobody, so this can't reset a password or bring back an admin who was dismissed.

### Backing up
Stop the server cleanly, with SIGTERM, wait for it to exit, and copy the whole data folder. **A copy made in any other way may load with findings missing.**

### After an upgrade
Back up before you upgrade, since an older release may refuse the data afterwards. If the old release kept the people whom a handover had asked inside its case, the first start converts the handovers that are under way. That takes about ten seconds more for the largest backlog.

Older releases could also save these things, which you may come across. src/old_data.stet says which releases did.
- **Someone may have shifts or a role though they haven't joined.** `GET /people` shows them with `has_joined` false. Their shifts still count, as coverage and for offers, until they're canceled or given to someone else. If their role is above engineer, their code gets 403 `bad_code` until they're made an engineer.
- **An invitation may not say who sent it.** Its code gets 403 `bad_code`, so invite that person again.
- **A time may be outside the years 0000 to 9999.** A `PATCH` of a case brings such a `due` to the nearest end of that range. A `PATCH` of a shift gets 400 unless it replaces that time.
- **An offer may not say whether its receiver knew the case.** Their own findings then make the handover `returned` only if one was written by the time that it began.

## Limits
The service holds up to 2,000 people and 2,000 open cases. A case may have 2,000 entries of up to 10,000 bytes each. An engineer may have 1,000 upcoming shifts of up to 24 hours each. A report covers at most 366 days.

A rota with nearly a million shifts in the next four days is too much: editing a case that has to move or has a request then gets 422. A request that names someone reads the rota twice, so it may get that at half the size. A handover report on more than a million different cases may get 507, and need a shorter period.

- **The past goes by the server's clock.** If that's set back, the rota can be changed again for the time that repeats.
- **Nothing is archived.** Findings, shifts and handovers stay in memory until it's full, and those who have left count toward the 2,000 people.
- **An outage isn't counted as time lost** for a handover that should have begun during it. That counts from when the server is back, so a case that sat unattended for six hours may be reported as a few seconds.
- **Whoever sends an invitation is trusted with its code.** While they're a manager or an admin, they can use it themselves. That account is an engineer's, and outlasts their own. `has_joined` only shows that the code was used, so promote someone only once they've said that they're in.

## What's proved, and what's only tested
What's proved holds for every input, while a test only tries some. `stet prove --thorough` checks the proofs, and `stet test --thorough --scripts` runs the tests.

All of the proofs have these gaps:
- They take the library's store and sign-in on trust, and the library keeps the passwords and codes. They say nothing of a call that panics or that the store refuses.
- They cover what a handler works out. It's only tested that a handler is given the right inputs and time, that its answer is sent as JSON, and who may call it. Everyone who is signed in may read every case.
- They say who may get an offer, but not that one is ever made. A job called the sweep begins handovers, makes offers and withdraws them every 30 seconds, and that's only tested.

Below, "nothing can" means no route and no job. Those rules are listed in src/state.stet, and are also checked on every write. A "request" is a request to pass a case on.

### Owners
**Proved.** Nothing can take a claimed case from its owner, except the person it's offered to, for themselves. Nobody claims or accepts a case while off duty. Nobody accepts one if their unbroken duty ends before the owner's, unless a request stands and they have over 30 minutes left.

**Only tested.** The receiver can only take the case by the accept route. A valid claim or acceptance goes through.

### Requests
**Proved.** While a request names someone, nothing can offer the case to anyone else. Nothing can change a case's owner by making a request. When the owner does change, a standing request ends as `accepted`, or possibly as `canceled` if the case was unclaimed.

**Only tested.** An unclaimed case's request gets the right one of those two outcomes, and a request fails when it should. However a request ends, a case that still has to move goes to those coming on.

### Flags
**Proved.** An open urgent case shows `owner_off_duty` exactly when its owner has no shift at that moment, and `unclaimed` exactly when it has no owner. A case shows `overdue`, as its last flag, exactly when it's open and its `due` has come. The `flagged` filter, used alone, hides no flagged case.

**Only tested.** A case shows `no_receiver` when it should. The other filters pick the right cases, and unknown or empty ones are refused. A list's pages reach every case.

### Handovers
**Proved.** A handover lists exactly the entries that its receiver has neither written nor acknowledged, once each and in order, with their text, author and time. Its catching up is the reading time of just those entries.

**Only tested.** One entry's reading time is estimated as above. The list of readers and the pages of the history are right.

### Candidates
**Proved.** Those coming on for an absence are exactly those who could start during it and stay over 30 minutes, within 15 minutes of the first who could. If a case is unclaimed, or its owner has over 30 minutes left, its candidates are exactly the others who have over 30 minutes left. Both go by the next 96 hours of the rota.

**Only tested.** Each case's search is given the right rota and absence, and `/candidates` shows what it finds.

### Offers
**Proved.** An offer goes to the person whom a standing request names. Otherwise it goes to the freest candidate not yet asked, and among equals to the one with the least catching up.

**Only tested.** How free someone is gets counted correctly. Further ties, the order of several cases, deadlines and rounds all follow NOTES.md.

### Sleeping
**Proved.** An open, claimed case is `active` exactly when its owner's shifts cover the next 30 minutes and no request stands. While one stands, it's `handing_over`. An urgent case is never `sleeping`. A normal one is only `sleeping` if its owner will be on duty before it's due, and within 72½ hours from now. Without a request, it's only chosen to move if its owner is away over 72 hours, or it's due by their return.

**Only tested.** Handovers begin and are called off to match those statuses.

### Findings
**Proved.** Nothing can alter or remove a finding, or log one in another's name. Nothing can acknowledge for someone else, or undo an acknowledgment. Acknowledging goes up to the entry named and no further. Logging a finding acknowledges no other entry.

**Only tested.** No other call acknowledges entries for its caller. Confirmed findings and acceptances survive crashes, power cuts and races.

### Coverage
**Proved.** The report's gaps are exactly the moments of the period that no shift covers, in the region if one is given. Nothing can change who was on duty, or in which region, at a moment that has passed by the server's clock.

**Only tested.** `uncovered_seconds` is the sum of the gaps. A backdated shift starts when it's added.

### Shifts
**Proved.** Nothing can make one engineer's shifts overlap. An edit keeps the shift's id, and stores the engineer, region and times that it's given, apart from any time that has passed. It changes no case and no other existing shift. If it's refused as `shift_over`, `overlap` or `too_many_shifts`, it changes nothing.

**Only tested.** A field that's left out keeps its value. The right edits are refused, in the right order, and the other refusals change nothing either. An edit frees the old times and adds no other duty. A shift that's under way keeps its start when NOTES.md says that it does.

### Time lost
**Proved.** The record of an accepted handover names its receiver. Its catching up, and whether it's `returned`, go by a note of what they knew when first asked, and their own findings add no time. One that's called off has no catching up, and isn't `returned`. Nothing can change a record.

**Only tested.** The note is right, and each way of ending a handover makes its record like this. The report counts `requested`, unattended time and handovers that are still under way, and leaves out unclaimed cases. Its periods and sums are right.

### Invitations and admins
**Proved.** Nothing can record an invitation in another's name.

**Only tested.** Each invitation's sender is recorded. Its code only works while they're a manager or an admin, and only for an engineer's account. Only an admin can dismiss or lower an admin, so one is always left.

### Checked on every write, but not proved
- Nobody is given a shift before they've joined.
- Nobody is given a role above engineer before they've joined.
- A claimed case's handover can't end without a record of its cost.
- An admin who makes a change is still an admin after it.

### The largest tests
src/model.tests moves six cases between four engineers on generated rotas whose shifts are added, edited and canceled, with and without requests. It compares each offer, list of candidates, outcome and handover's cost with a plain model. test/largest.stet runs the built server with the most people and open cases that it allows, and the longest history in one of them.

It's only tested that no backlog stops the sweep. src/backlog.tests has the most open cases, with a fiftieth of the people and of the bytes that one change may write. slow/backlog.stet has 400 people in the built server. It takes about 20 minutes, so run it by hand:

    stet build && PROGRAM=$PWD/tmp/main DATA=$(mktemp -d) PORT=8090 URL=http://127.0.0.1:8090 stet run slow/backlog.stet
