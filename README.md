# Satellite Dodge Approval

This is an HTTP service for the people who fly a fleet of satellites. When a warning says that debris
will pass too close, an analyst proposes a small engine burn. The service checks that burn against every
known close approach, and finds the last ground contact that can deliver its command. Three desks then
have to sign it in time: navigation, payload and the flight director. As the contacts run out, the service
escalates the case and calls in deputies. It watches each threat until someone deals with it, and keeps
its data on disk.

Three promises matter most, and [each is proved](#whats-proved-and-whats-only-tested):
- A burn that solves one close approach and brings another inside the limit never passes normal review.
- An approval is never tied to a contact that ends before the command can be sent.
- A satellite never has two authorized burns pending.

## Running it
Build the server, and start it with a name and a password for the first admin:

    stet build
    ADMIN_NAME=ada ADMIN_PASSWORD='password of ada' tmp/main

Then run this in another terminal. It hires a crew, sets up a satellite, and takes a burn from its warning
to the go-ahead for its command. It needs bash, curl, jq and GNU date, and a server with no data yet.

```sh
url=127.0.0.1:8080
at() { date -u -d "$1" +%FT%TZ; }
as() {  # as NAME METHOD PATH [BODY]
  token=$(curl -s $url/login --json '{"name":"'$1'","password":"password of '$1'"}' | jq -r .token)
  curl -s -X $2 $url$3 -H "Authorization: Bearer $token" ${4:+--json "$4"}; echo
}
hire() { as ada POST /people '{"name":"'$1'","password":"password of '$1'","role":"'$2'"}'; }

hire otto operator; hire ana analyst
for name in nina ned pia paul dora dan; do hire $name approver; done
as ada PUT /satellites/kestrel '{"limit_m":1000, "send_s":120, "arm_s":600,
  "navigation": {"primary":"nina", "deputy":"ned",  "reserve_s":3600},
  "payload":    {"primary":"pia",  "deputy":"paul", "reserve_s":2400},
  "director":   {"primary":"dora", "deputy":"dan",  "reserve_s":1200}}'

as otto PUT /satellites/kestrel/contacts/c1 '{"station":"Svalbard",
  "starts_at":"'$(at now)'", "ends_at":"'$(at '10 min')'"}'
as otto PUT /satellites/kestrel/contacts/c2 '{"station":"Troll",
  "starts_at":"'$(at '8 hours')'", "ends_at":"'$(at '490 min')'"}'
as otto PUT /satellites/kestrel/warnings/w1 '{"object":"COSMOS 2251 DEB", "revision":1,
  "tracked_at":"'$(at '-2 hours')'", "closest_at":"'$(at '24 hours')'",
  "miss_m":[40,-200,0], "drift":[[0,0,0],[0,-3,0],[0,0,0]]}'

id=$(as ana POST /satellites/kestrel/cases \
  '{"burn":{"at":"'$(at '10 hours')'", "delta_v_mm_s":[0,10,0]}}' | jq -r .id)
as nina GET /cases/$id | jq                # w1 goes from 203 m to 1,712 m
for name in nina pia dora; do as $name POST /cases/$id/approve '{"round":1}' | jq .status; done
as otto POST /cases/$id/send '{"contact":"c1"}' | jq .status    # "sent"
```

The server listens on `HOST` (127.0.0.1) and `PORT` (8080), and saves in the folder `DATA` (data). `HOSTS`
lists the names that it answers to once it's deployed.

To replace an admin who has left or whose password has leaked, start it with a name that's new, and
have that admin disable the old one. `ADMIN_PASSWORD` doesn't reset the password of a name in use.

## Limits to know before you rely on it
- **People are told only through their inboxes,** so something outside has to poll an inbox to wake a
  person. Its token lasts about 30 days, and then it has to sign in again. Notices have no id, so it has
  to tell new ones by their time and content.
- **Nobody is reminded to send an authorized burn.** Its threat counts as covered until the case expires.
- **An acceptance can't be taken back.** It can only be replaced by another, or lapse.
- **One operator's report of an outcome is enough, and is final.** `not_fired` frees the satellite for
  another burn at once, even before the first burn's time. If it was wrong, two commands may be on
  board, and the burn that fired can't be recorded.
- **An admin is trusted.** One can authorize a burn alone, by hiring three approvers, seating them and
  signing as each. An admin can also lower a limit, and no history records either.
- **A satellite has at most 5,000 warnings, 5,000 contacts and 20 open cases.** Withdrawn and past
  warnings count toward the 5,000 until they're forgotten, a week after their `closest_at`.
- **With a full disk, `/healthz` gives 200 while nobody is told anything.** Writes get 507, and notices
  wait until there's room, so watch the disk's free space separately.
- **After a restore or a cut data file, a sent burn may show as `authorized`.** Check each authorized
  case against what the ground stations sent.
- **If the clock jumps past a threat and back, the threat is unlisted** until its warning is put again.
- **A restart with the same `ADMIN_NAME` logs a false warning** that no working admin has that name. The
  admin still works, so don't add another because of it.

## How it decides
[NOTES.md](NOTES.md) has the rules that must always hold, and the smaller ones that aren't given here.

**Miss distances.** Vectors are radial, along-track and cross-track. A burn moves a warning's miss
vector by `drift × delta-v × time from the burn to the approach`. The `drift` comes with each
warning, as a 3 by 3 matrix with a row for each axis of the miss. Burns that have fired since the
warning's `tracked_at` are added in too. An approach is inside the limit if it's closer than `limit_m`.

**Threats.** A threat is a warning that's still ahead, isn't withdrawn, and is inside the limit with
the burns that have fired. When a warning, a raised limit or a burn that's reported as fired makes new
threats, every operator and analyst gets one `threats` notice, whose `case` is null. Its event has the
`satellite`, their `count`, and in `closest` the 20 closest, in order of distance and then of id. A
threat is announced again only if it stops being one and returns.

| Verdict | The burn | Passes |
|-|-|-|
| `clear` | solves a threat, and leaves no approach inside the limit | any review |
| `creates_risk` | widens a threat, and brings another approach inside | emergency review |
| `leaves_risk` | widens a threat, but some approach stays inside | emergency review |
| `no_help` | widens no threat | no review |
| `no_threat` | isn't needed | no review |

**Deadlines.** A command takes `send_s` to send, within one contact, and has to be on board `arm_s`
before its burn. The last moment at which it can start is `send_by`. The director's deadline is that
desk's `reserve_s` earlier, payload's is its own `reserve_s` before the director's, and navigation's is
likewise before payload's. A case's `contacts_left` is the largest number of contacts that can still
deliver it, of which no two overlap. Overlap goes by their whole booked times, and one that starts just
as another ends doesn't overlap it. The case is `routine` at three or more, `urgent` at two and
`last_contact` at one. It gets an `escalated` event when it comes down to either, or is there already when
it's opened or comes back from `canceled`. Its `plan` shows all of these.

**Signatures.** A case's `concerns` are the approaches ahead that are inside the limit, with its burn or
without it, and they're what the desks sign for. The desks sign in any order, and the third signature
authorizes the burn. A desk that hasn't signed by its deadline has its deputy called in, whichever others
have signed. The deputy stays until a new round starts, even while the case is blocked or canceled.

A burn is *pending* while it's `authorized` or `sent`. While another of the satellite's burns is pending, a
third signature gets 409 `burn_pending`, and so does the director's, even if it's the first or second.

| Status | Meaning |
|-|-|
| `in_review` | It's waiting for signatures. New figures start a new `round`, with none |
| `authorized` | All three desks have signed. A warning can still reopen, block or cancel it |
| `blocked` | The latest warnings don't let it pass its review. It's reopened if they do again |
| `canceled` | The threat has gone. If one returns in time, it's reopened if the burn passes, and blocked if not |
| `sent` | An operator has the go-ahead. A warning can now only raise an alarm, `changed_after_sending`, which it does until the outcome is reported. If the burn's time comes with no report, there's one `outcome_due` event |
| `fired`, `not_fired`, `rejected`, `withdrawn`, `expired` | It's over |

## Watching a threat
`GET /threats` lists each threat's `satellite`, `warning`, `revision`, `object`, `closest_at` and
`distance_m`, and:
- `cover` and `case`. A case covers a threat if it's `sent`, `authorized` or `in_review` and, by the
  latest warnings, its burn takes that threat outside the limit. But while the satellite has a burn
  that's `sent` or `authorized`, its cases in review cover nothing. `cover` is the status of a covering
  case, and `case` is the oldest such case. Otherwise `case` is null, and `cover` is `accepted` or `none`.
- `plan`, the last chance: the plan that a case would have for a burn `lead_s` before `closest_at`, or
  null. `lead_s` is an optional timing of the satellite, which is 3,600 by default.
- `stage`. From best to worst, that's the plan's urgency, then `late` once its navigation deadline has
  passed, and `no_contact` if there's no plan.
- `acceptance`: null, or its `by`, `at`, `floor_m` and `reason`.

**Escalation.** A threat whose cover is `none` is announced when it has just come to `none`, when its
stage gets worse, and when it's new and worse than `routine`. Each change or moment gives a satellite at
most one `uncovered` notice, after its other notices, and so does a restart. It's shaped like `threats`,
with each threat's `stage`. It reaches every operator and analyst and the director's primary, and the
director's deputy too if any threat that it counts is `late` or `no_contact`.

**Deciding not to burn.** Accepting a threat means "no burn is needed unless the miss falls below this
floor". The director's primary may accept, and so may the deputy while the threat is `late` or
`no_contact`. After 403 and 404, the refusals are 409 `not_a_threat`, `old_revision` and `below_floor`.
For a floor, the miss is the lesser of its distances with and without any `sent` burn. An acceptance
replaces any earlier one. It lapses for good when the miss falls below its floor, when `closest_at` is
more than 60 s from what was accepted, or when the warning stops being a threat. It gives an `accepted`
notice to every operator and analyst, the director's primary and whoever accepted. It changes no
verdict, case or signature, and a director's `accepts` in emergency review isn't one.

## Routes
Send the token from `POST /login` as a bearer token. Everyone who is signed in can read the whole
fleet. Lists return `items` and `next`, and take `limit` and `from`. Errors have an `error` code and
a `message`. A write can be repeated safely with the same `idempotency-key` header, for a day. A
repeat gets the first reply, except that a hire gets 409 `already_done`, and a go-ahead that no longer
holds gets 409 `go_ahead_lapsed`.

| Route | Who | Body, or notes |
|-|-|-|
| `POST /login` | anyone | `name`, `password` |
| `POST /logout`, `POST /password` | everyone | the second takes `old_password`, `new_password` |
| `POST /people` | admin | `name`, `password`, `role`: operator, analyst or approver |
| `POST /people/:name/disable` | admin | |
| `PUT /satellites/:name` | admin | as in the example, and `lead_s` if it isn't 3,600 |
| `PUT /satellites/:name/warnings/:id` | operator | as in the example. An update has a higher `revision`, and may say `"withdrawn":true` |
| `POST /satellites/:name/warnings/:id/accept` | the director | `revision`, `floor_m` (0 to 1,000,000), `reason`. Returns the threat as listed |
| `PUT`, `DELETE /satellites/:name/contacts/:id` | operator | as in the example |
| `POST /satellites/:name/checks` | everyone | `burn`. Returns every prediction, and saves nothing |
| `POST /satellites/:name/cases` | analyst | `burn`, and for emergency review, a reason in `emergency`. All three desks still sign |
| `POST /cases/:id/withdraw` | analyst | |
| `POST /cases/:id/approve` | a desk | `round`. The director lists in `accepts` each warning that ends up inside the limit |
| `POST /cases/:id/reject` | a desk | `reason` |
| `POST /cases/:id/send` | operator | `contact`. Ask this during the contact, **before** sending the command |
| `POST /cases/:id/outcome` | operator | `fired`: true or false |
| `GET /inbox` | everyone | your notices, newest first |
| `GET /threats` | everyone | by `satellite` and `cover` if they're given, in order of `closest_at`, satellite and warning |
| `GET /cases` | everyone | newest first, by `satellite` and `status` if they're given |
| `GET /cases/:id`, `/cases/:id/history`, `/people`, `/satellites`, `/satellites/:name`, and its `/warnings` and `/contacts` | everyone | |
| `GET /healthz` | anyone | |

## What's proved, and what's only tested
The numbers are those of the rules in [NOTES.md](NOTES.md). The proofs don't rule out a crash, and they
take the library's store on trust. A person means an account. "Really inside the limit" goes by the exact
drift model. The distances that are shown are never more than the exact ones, and are short of them by
less than 1.003 m.

**The main promises are proved of the stored data, for every route and job.**
- (1, 14) When a burn in normal review is authorized or gets the go-ahead, it leaves no approach ahead
  really inside the limit, even one that was accepted. The burns that have fired are counted.
- (2) When a burn is authorized, it's tied to a contact that can still deliver the whole command in
  time. When it gets the go-ahead, such a contact is under way.
- (3) No satellite is given a second pending burn.
- (4) No burn is authorized until three people have signed its round, one for each desk. Each signature
  was added by its signer, who was that desk's primary or its called-in deputy.
- (7, 8) A sent burn stays so until an operator reports its outcome, and no other burn has an outcome. A
  case that's over stays as it ended.

**Each decision is proved, for every input.** To *recheck* a case or a threat is to bring it up to date
with the warnings, contacts, settings and time. These proofs say what a recheck or a request decides, and
not that it happens on time or that people hear of it. The claims in src/ have the details.
- (5) A signature or a go-ahead is given only if the case already showed all that's at stake, and a recheck
  clears the signatures if that has changed. In emergency review, the director has named each approach
  that the burn leaves inside the limit.
- (6, 17) A recheck calls in the deputy of each late desk, and no other. No step of a case sends one away
  during the round.
- (10) A recheck never leaves a case `canceled` while it has a contact and an approach ahead is really
  inside the limit.
- (11) A plan has the latest `send_by` that any contact allows, and contacts that overlap never count as two
  chances.
- (15) A recheck of a sent case raises an alarm exactly when its concerns have changed.
- (9, 12) Among the warnings that are looked at, none that has really come inside the limit is missed. A
  threat that's ahead is picked for an `uncovered` notice exactly as [described above](#watching-a-threat).
- (13) An acceptance is given or kept only if the exact miss is at least its floor, with and without any
  sent burn that it's checked against.
- (16) The cases that are offered as cover are exactly the satellite's pending one, or if it has none,
  those in review.
- A safe burn isn't held up. A `clear` burn that has a contact can be proposed, and while its case is up to
  date, each desk can sign it and an operator can send it. The exceptions are `burn_pending`, a person who
  has signed already, and the quota of open cases.

**Some rules are checked as each change is saved, and aren't proved.** A change is refused unless it leaves
an authorized burn and the threats' stages up to date, (9, 12) saves a notice of any new threat or worse
uncovered stage for the right people, and (13) leaves no acceptance standing for a miss below its floor. It
also has to keep to the quotas, and rewrite no history, name or role.

**The rest is only tested.** Much of it is compared with plain models, over generated steps.
- It's only tested that cases and threats are rechecked when news comes, when their time comes and after a
  restart, and that threats are rechecked against the right contacts and burns. So escalations, calls to
  deputies, reminders and alarms are only tested to come on time. A signature or a go-ahead doesn't rely
  on that, since each rechecks its case first.
- It's only tested that events reach the history and the right inboxes, once each and in order.
- What the routes store and show is only tested, and so is which refusal a request gets. That includes
  repeating a go-ahead under its idempotency key, since the proofs are about the first time that it's given.
- Signing in, the other roles, races, recovery from crashes and an earlier release's data are only tested.

To check it all, run `stet prove --thorough` and `stet test --thorough --scripts`.

## The largest load that was measured
slow/every_request.py times the built server with a satellite at every quota: 5,000 warnings, 5,000
contacts and 20 open cases. Every warning is an accepted threat, and a concern of every case. On four
cores, the slowest request took:

| Burns fired since the warnings' `tracked_at` | Slowest request |
|-|-|
| 50 | 0.4 s |
| 200 | 0.7 s |

Fired burns have no quota, and nothing beyond 200 was tried. A write that takes over a second of CPU time
gets 422 `over_cpu`. A burn stops adding to that time once all of the satellite's stored warnings were
tracked after it.

The scripts in slow/ take minutes, so run them by hand, from an empty folder, with the built program's
path in `PROGRAM` and a free `PORT`. `stet test --scripts` runs the lighter ones in test/.

## Replacing an earlier release
Back up `DATA` first. A release in which the desks signed in a fixed order can't read it afterward.

Stored cases keep their signatures. The first start rechecks sent burns and the cover of stored threats,
and gives the notices that are owed. If the earlier release had no `GET /threats`, it also brings open
cases up to date, and counts stored threats as new for the `uncovered` notice. If it has any of that to
save and the disk is full, the server doesn't start.
