# Satellite Dodge Approval

An HTTP service that checks a proposed avoidance burn against every known close approach, and
escalates its approval as the remaining ground contacts run out. It watches each threat until someone
deals with it, and keeps its data on disk.
[NOTES.md](NOTES.md) has the rules that must always hold, and the smaller ones.

## Running it
Build it with `stet build`, and start it with a name and a password for the first admin:

    ADMIN_NAME=ada ADMIN_PASSWORD='password of ada' tmp/main

It listens on `HOST` (127.0.0.1) and `PORT` (8080), and saves in the folder `DATA` (data). `HOSTS`
lists the names that it answers to once it's deployed.

To replace an admin who has left or whose password has leaked, start it with a name that's new, and
have that admin disable the old one. `ADMIN_PASSWORD` doesn't reset the password of a name in use.

Back up `DATA` before replacing a release in which the desks signed in a fixed order, since that
release can't read it afterward. Stored cases keep their signatures. If that release had no
`GET /threats`, then at the first start, open cases are brought up to date, and stored threats count as
new for the `uncovered` notice. After any earlier release, the first start also rechecks sent burns and
the cover of stored threats, and gives the notices that are owed.

This takes a burn from its warning to its go-ahead. It needs curl, jq and GNU date.

```sh
url=127.0.0.1:8080
at() { date -u -d "$1" +%FT%TZ; }
as() {  # as NAME METHOD PATH [BODY]
  token=$(curl -s $url/login --json '{"name":"'$1'","password":"password of '$1'"}' | jq -r .token)
  curl -s -X $2 $url$3 -H "Authorization: Bearer $token" ${4:+--json "$4"}; echo
}
hire() { as ada POST /people '{"name":"'$1'","password":"password of '$1'","role":"'$2'"}'; }

hire otto operator; hire ana analyst
for name in nina ned pia paul dora dan; do hire $name approver; done
as ada PUT /satellites/kestrel '{"limit_m":1000, "send_s":120, "arm_s":600,
  "navigation": {"primary":"nina", "deputy":"ned",  "reserve_s":3600},
  "payload":    {"primary":"pia",  "deputy":"paul", "reserve_s":2400},
  "director":   {"primary":"dora", "deputy":"dan",  "reserve_s":1200}}'

as otto PUT /satellites/kestrel/contacts/c1 '{"station":"Svalbard",
  "starts_at":"'$(at now)'", "ends_at":"'$(at '10 min')'"}'
as otto PUT /satellites/kestrel/contacts/c2 '{"station":"Troll",
  "starts_at":"'$(at '8 hours')'", "ends_at":"'$(at '490 min')'"}'
as otto PUT /satellites/kestrel/warnings/w1 '{"object":"COSMOS 2251 DEB", "revision":1,
  "tracked_at":"'$(at '-2 hours')'", "closest_at":"'$(at '24 hours')'",
  "miss_m":[40,-200,0], "drift":[[0,0,0],[0,-3,0],[0,0,0]]}'

id=$(as ana POST /satellites/kestrel/cases \
  '{"burn":{"at":"'$(at '10 hours')'", "delta_v_mm_s":[0,10,0]}}' | jq -r .id)
as nina GET /cases/$id | jq                # w1 goes from 203 m to 1,712 m
for name in nina pia dora; do as $name POST /cases/$id/approve '{"round":1}' | jq .status; done
as otto POST /cases/$id/send '{"contact":"c1"}' | jq .status    # "sent"
```

## How it decides
**Miss distances.** Vectors are radial, along-track and cross-track. A burn moves a warning's miss
vector by `drift × delta-v × time from the burn to the approach`. The `drift` comes with each
warning, as a 3 by 3 matrix with a row for each axis of the miss. Burns that have fired since the
warning's `tracked_at` are added in too. An approach is inside the limit if it's closer than `limit_m`.

**Threats.** A threat is a warning that's still ahead, isn't withdrawn, and is inside the limit with
the burns that have fired. When a warning, a raised limit or a burn that's reported as fired makes new
threats, every operator and analyst gets one `threats` notice, whose `case` is null. Its event has the
`satellite`, their `count`, and in `closest` the 20 closest, in order of distance and then of id. A
threat is announced again only if it stops being one and returns.

| Verdict | The burn | Passes |
|-|-|-|
| `clear` | solves a threat, and leaves no approach inside the limit | any review |
| `creates_risk` | widens a threat, and brings another approach inside | emergency review |
| `leaves_risk` | widens a threat, but some approach stays inside | emergency review |
| `no_help` | widens no threat | no review |
| `no_threat` | isn't needed | no review |

**Deadlines.** A command takes `send_s` to send, within one contact, and has to be on board `arm_s`
before its burn. The last moment at which it can start is `send_by`. The director's deadline is that
desk's `reserve_s` earlier, payload's is its own `reserve_s` before the director's, and navigation's is
likewise before payload's. A case's `contacts_left` is the largest number of contacts that can still
deliver it, of which no two overlap. Overlap goes by their whole booked times, and one that starts just
as another ends doesn't overlap it. The case is `routine` at three or more, `urgent` at two and
`last_contact` at one.

**Signatures.** The desks sign in any order, and the third signature authorizes the burn. A desk that
hasn't signed by its deadline has its deputy called in, whichever others have signed. The deputy stays
until a new round starts, even while the case is blocked or canceled. A burn is *pending* while it's
`authorized` or `sent`. While another of the satellite's burns is pending, a third signature gets 409
`burn_pending`, and so does the director's, even if it's the first or second.

| Status | Meaning |
|-|-|
| `in_review` | It's waiting for signatures. New figures start a new `round`, with none |
| `authorized` | All three desks have signed. A warning can still reopen, block or cancel it |
| `blocked` | The latest warnings don't let it pass its review. It's reopened if they do again |
| `canceled` | The threat has gone. If one returns in time, it's reopened if the burn passes, and blocked if not |
| `sent` | An operator has the go-ahead. A warning can now only raise an alarm, `changed_after_sending`, which it does until the outcome is reported. If the burn's time comes with no report, there's one `outcome_due` event |
| `fired`, `not_fired`, `rejected`, `withdrawn`, `expired` | It's over |

## Watching a threat
`GET /threats` lists each threat's `satellite`, `warning`, `revision`, `object`, `closest_at` and
`distance_m`, and:
- `cover` and `case`. A case covers a threat if it's `sent`, `authorized` or `in_review` and, by the
  latest warnings, its burn takes that threat outside the limit. But while the satellite has a burn
  that's `sent` or `authorized`, its cases in review cover nothing. `cover` is the status of a covering
  case, and `case` is the oldest such case. Otherwise `case` is null, and `cover` is `accepted` or `none`.
- `plan`, the last chance: the plan that a case would have for a burn `lead_s` before `closest_at`, or
  null. `lead_s` is an optional timing of the satellite, which is 3,600 by default.
- `stage`. From best to worst, that's the plan's urgency, then `late` once its navigation deadline has
  passed, and `no_contact` if there's no plan.
- `acceptance`: null, or its `by`, `at`, `floor_m` and `reason`.

**Escalation.** A threat whose cover is `none` is announced when it has just come to `none`, when its
stage gets worse, and when it's new and worse than `routine`. Each change or moment gives a satellite at
most one `uncovered` notice, after its other notices, and so does a restart. It's shaped like `threats`,
with each threat's `stage`. It reaches every operator and analyst and the director's primary, and the
director's deputy too if any threat that it counts is `late` or `no_contact`.

**Deciding not to burn.** Accepting a threat means "no burn is needed unless the miss falls below this
floor". The director's primary may accept, and so may the deputy while the threat is `late` or
`no_contact`. After 403 and 404, the refusals are 409 `not_a_threat`, `old_revision` and `below_floor`.
For a floor, the miss is the lesser of its distances with and without any `sent` burn. An acceptance
replaces any earlier one. It lapses for good when the miss falls below its floor, when `closest_at` is
more than 60 s from what was accepted, or when the warning stops being a threat. It gives an `accepted`
notice to every operator and analyst, the director's primary and whoever accepted. It changes no
verdict, case or signature, and a director's `accepts` in emergency review isn't one.

## Limits to know before you rely on it
- **People are told only through their inboxes,** so something outside has to poll an inbox to wake a
  person. Its token lasts about 30 days, and then it has to sign in again. Notices have no id, so it has
  to tell new ones by their time and content.
- **Nobody is reminded to send an authorized burn.** Its threat counts as covered until the case expires.
- **An acceptance can't be taken back.** It can only be replaced by another, or lapse.
- **One operator's report of an outcome is enough, and is final.** `not_fired` frees the satellite for
  another burn at once, even before the first burn's time. If it was wrong, two commands may be on
  board, and the burn that fired can't be recorded.
- **An admin is trusted.** One can authorize a burn alone, by hiring three approvers, seating them and
  signing as each. An admin can also lower a limit, and no history records either.
- **A satellite has at most 5,000 warnings, 5,000 contacts and 20 open cases.** Withdrawn and past
  warnings count toward the 5,000 until they're forgotten, a week after their `closest_at`.
- **With a full disk, `/healthz` gives 200 while nobody is told anything.** Writes get 507, and notices
  wait until there's room, so watch the disk's free space separately.
- **After a restore or a cut data file, a sent burn may show as `authorized`.** Check each authorized
  case against what the ground stations sent.
- **If the clock jumps past a threat and back, the threat is unlisted** until its warning is put again.
- **A restart with the same `ADMIN_NAME` logs a false warning** that no working admin has that name. The
  admin still works, so don't add another because of it.

## Routes
Send the token from `POST /login` as a bearer token. Everyone who is signed in can read the whole
fleet. Lists return `items` and `next`, and take `limit` and `from`. Errors have an `error` code and
a `message`. A write can be repeated safely with the same `idempotency-key` header, for a day. A
repeat gets the first reply, except that a hire gets 409 `already_done`, and a go-ahead that no longer
holds gets 409 `go_ahead_lapsed`.

| Route | Who | Body, or notes |
|-|-|-|
| `POST /login` | anyone | `name`, `password` |
| `POST /logout`, `POST /password` | everyone | the second takes `old_password`, `new_password` |
| `POST /people` | admin | `name`, `password`, `role`: operator, analyst or approver |
| `POST /people/:name/disable` | admin | |
| `PUT /satellites/:name` | admin | as above, and `lead_s` if it isn't 3,600 |
| `PUT /satellites/:name/warnings/:id` | operator | as above. An update has a higher `revision`, and may say `"withdrawn":true` |
| `POST /satellites/:name/warnings/:id/accept` | the director | `revision`, `floor_m` (0 to 1,000,000), `reason`. Returns the threat as listed |
| `PUT`, `DELETE /satellites/:name/contacts/:id` | operator | as above |
| `POST /satellites/:name/checks` | everyone | `burn`. Returns every prediction, and saves nothing |
| `POST /satellites/:name/cases` | analyst | `burn`, and for emergency review, a reason in `emergency` |
| `POST /cases/:id/withdraw` | analyst | |
| `POST /cases/:id/approve` | a desk | `round`. The director lists in `accepts` each warning that ends up inside the limit |
| `POST /cases/:id/reject` | a desk | `reason` |
| `POST /cases/:id/send` | operator | `contact`. Ask this during the contact, **before** sending the command |
| `POST /cases/:id/outcome` | operator | `fired`: true or false |
| `GET /inbox` | everyone | your notices, newest first |
| `GET /threats` | everyone | by `satellite` and `cover` if they're given, in order of `closest_at`, satellite and warning |
| `GET /cases` | everyone | newest first, by `satellite` and `status` if they're given |
| `GET /cases/:id`, `/cases/:id/history`, `/people`, `/satellites`, `/satellites/:name`, and its `/warnings` and `/contacts` | everyone | |
| `GET /healthz` | anyone | |

## What's proved, and what isn't
The numbers are those of the rules in [NOTES.md](NOTES.md). The proofs don't rule out a crash, and they
take the library's store on trust. A person means an account, so see [the limits](#limits-to-know-before-you-rely-on-it).
"Really inside the limit" goes by the exact drift model, with no rounding.

**Proved for every route and job,** of the stored data:
- (1) When a burn in normal review is authorized or gets the go-ahead, it leaves no approach ahead
  really inside the limit, (14) even one that was accepted. The burns that have fired are counted.
- (2) When a burn is authorized, it's tied to a contact that can still deliver the whole command in
  time. When it gets the go-ahead, such a contact is under way.
- (3) No satellite is given a second pending burn.
- (4) No burn is authorized without three signatures from three people, one for each desk. Each was
  added by its signer, an approver who was that desk's primary or its called-in deputy. No signature
  is carried over to another burn or round.
- (7) A burn that was sent stays so until an operator reports it as fired or not fired.
- (8) Only a burn that was sent becomes `fired` or `not_fired`. A case that's over is never removed,
  and its status never changes.

**Proved of each decision,** for every input. To *recheck* a case or a threat is to bring it up to date
with the warnings, contacts, settings and time. These say what a recheck or a request decides. That
rechecks happen when they should, and that people hear of the result, isn't proved.

*Distances and review*
- (1, 2) A decision about a case uses each of the satellite's stored warnings and contacts once, and no
  others. It leaves out no fired burn that moves a miss.
- (1) A miss distance is never more than the exact one, and is short of it by less than 1.003 m.
- (1) A burn in normal review is never opened or signed if it leaves an approach ahead inside the limit.
  In emergency review, the director has named each such approach that's left when the burn is
  authorized, even if they signed first.
- (5) A case's concerns are exactly the approaches ahead that are inside the limit, with the burn or
  without it, each with its time and both distances.
- A recheck expires a case only if no contact is left. Until then, a case that passes its review is in
  review or authorized, and one that doesn't is blocked or canceled, as in the table of statuses.
- (10) A recheck never leaves a case `canceled` while it has a contact and an approach ahead is really
  inside the limit. Becoming `blocked` always gives a `blocked` event.

*Signatures and sending*
- (4) Signatures are listed in the order in which they're given, and the third, never an earlier one,
  authorizes the burn.
- (5) A signature or a go-ahead is given only if the stored case already showed all that's at stake.
- (5) When a recheck leaves a case in review or authorized, it clears the signatures if the concerns
  have changed, and keeps them if not. An approach that has simply gone by isn't a change.
- (2, 7) The go-ahead is given only for an authorized burn, in a contact that has time for it, and always
  marks the burn as sent.
- (15) A recheck of a sent case, before its burn's time or after, updates its concerns and raises an alarm
  exactly when they've changed. If it raises none, the case already showed every approach ahead that's
  really inside the limit, with the burn or without it.
- (7) A sent burn can be reported as not fired at any time, and as fired from its time on. A case is
  rejected or withdrawn only while it has a `plan`. Each of those gives the status that was asked for.

*A safe burn isn't held up*
- A burn that passes its review and has a contact can be opened.
- While its case is up to date, `clear` and in review, any desk that hasn't signed can do so. The exceptions
  are a person who has signed already, and `burn_pending` as above.
- While it's up to date, `clear` and authorized, it can be sent in any contact that's under way and has
  time for it.

*Contacts, deadlines and deputies*
- (2) A case is opened or signed only with a contact that can still deliver the command. No contact
  allows a later start than its `send_by`, and the deadlines are worked back from that as above.
- (11) `contacts_left` and `urgency` are as described above, so contacts that overlap never count as two
  chances. A case that isn't canceled gets an `escalated` event exactly when the count comes down to two
  or to one, or is there already when the case is opened or comes back from `canceled`.
- (6) A desk is late if the case is in review, and past that desk's deadline without its signature,
  whichever others have signed. Opening or rechecking a case calls in the deputy of each late desk, and
  no other, with an event that names them.
- (17) No step of a case takes a desk out of `deputies_called` until a new round starts, whatever its
  status. No deputy is carried into the next round.
- A `seated` event names a desk's new primary exactly when the case is in review without that desk's
  signature.
- Until it's sent, an open case asks for a recheck within 1 ms of when it next loses a contact, a concern
  goes by, or a deputy is due to be called in.
- A sent case asks for a recheck at its burn's time. While it's sent, it gets one `outcome_due`, at the
  first recheck from that time on.

*Threats*
- (9) The search for new threats misses none that's really inside the limit, among the warnings that it's
  given. Each one that it finds is a threat, at the right distance, and wasn't really inside the limit
  before.
- A recheck counts a warning as a threat if it's ahead and really inside the limit. Its cover is the best
  of the cases that it's checked against, and never one whose burn leaves it really inside the limit.
- (16) The cases that are gathered for that check are exactly the satellite's sent or authorized case, or
  if it has none, its cases in review.
- (12) A threat's stage follows from its last chance, as above. No stage changes, and no threat goes by,
  before the time that's worked out for the next recheck.
- (12) A threat that's still ahead is picked for an `uncovered` notice exactly when its cover is `none` and
  it has lost a cover, has a worse stage, or is new and worse than `routine`.
- (13) An acceptance is given only for the stored revision, and only by the director's primary, or the
  deputy at `late` or `no_contact`.
- (13) An acceptance is given or kept only if the exact miss is at least its floor, with and without any
  sent burn that it's checked against. A recheck ends it exactly when the rounded miss is under the floor,
  the time has moved by over 60 s, or the warning has stopped being a threat.
- (14) Accepting or rechecking a threat changes nothing that a review reads: no case, warning, contact,
  setting or person.

**Checked as each change is saved,** and not proved. A change is refused unless:
- it leaves an authorized burn up to date with any settings, warnings or contacts that it changed;
- (9) it saves a notice of any new threats for every operator and analyst;
- (12) it leaves the satellite's stages up to date, and saves a notice for the right people if an
  uncovered threat's stage is worse;
- (13) it leaves no acceptance standing for a miss below its floor;
- it rewrites no history, name or role, and keeps to the quotas.

**Only tested,** apart from those checks:
- That a case is rechecked when news comes, and at the time that it asks for. So it's only tested
  that escalations, calls to deputies and reminders happen on time, that a returning threat reaches a
  canceled case, and that news reaches a sent one. A signature or a go-ahead doesn't rely on that, since
  each rechecks its case first.
- That events are saved in the history and reach the right inboxes. That includes telling a new
  primary, someone who replaces a deputy who was called in, and the admins of a call to a disabled
  deputy. src/timeline.tests, src/seating.tests and src/alarm.tests compare the inboxes with plain models.
- That a change gives just one notice of its threats, with the right count and list. src/threats.tests
  compares those with a plain model.
- That threats are rechecked on time, after a restart and at each change that can move them, and against
  the right contacts, fired burns and open cases. Also that a change gives just one `uncovered` notice,
  which comes last. src/watch_model.tests compares the list and the inboxes with a plain model.
- What `GET /threats` shows, with its plans, order, pages and filters, the `accepted` notice, and which
  refusal an acceptance gets.
- That a go-ahead is repeated, under its idempotency key, only while it holds. The proofs above are
  about the first time that it's given.
- That routes store the warnings, contacts and outcomes that they're sent, and accept a valid request,
  such as one with a time that has only just passed.
- What the first start does with an earlier release's data.
- Which refusal a burn or a signature gets, that an emergency burn can be signed in any order, that
  only the director lists `accepts`, and that a deputy can reject a blocked or canceled case.
- Signing in, the other roles, races, and recovery from crashes.

## The largest load that was measured
slow/every_request.py times the built server with a satellite at every quota: 5,000 warnings, 5,000
contacts and 20 open cases. Every warning is an accepted threat, and a concern of every case. On four
cores, the slowest request took:

| Burns fired since the warnings' `tracked_at` | Slowest request |
|-|-|
| 50 | 0.4 s |
| 200 | 0.7 s |

Fired burns have no quota, and nothing beyond 200 was tried. A write that takes over a second of CPU time
gets 422 `over_cpu`. A burn stops adding to that time once all of the satellite's stored warnings were
tracked after it.

The scripts in slow/ take minutes, so run them by hand, from an empty folder, with the built program's
path in `PROGRAM` and a free `PORT`. `stet test --scripts` runs the lighter ones in test/.
