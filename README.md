# Satellite Dodge Approval

An HTTP service that checks a proposed avoidance burn against every known close approach, and
escalates its approval as the remaining ground contacts run out. It watches each threat until someone
deals with it, and keeps its data on disk.
[NOTES.md](NOTES.md) has the open questions and the smaller rules.

## Running it
Build it with `stet build`, and start it with a name and a password for the first admin:

    ADMIN_NAME=ada ADMIN_PASSWORD='password of ada' tmp/main

It listens on `HOST` (127.0.0.1) and `PORT` (8080), and saves in the folder `DATA` (data). `HOSTS`
lists the names that it answers to once it's deployed.

To replace an admin who has left or whose password has leaked, start it with a name that's new, and
have that admin disable the old one. `ADMIN_PASSWORD` doesn't reset the password of a name in use.

Back up `DATA` before replacing a release in which the desks signed in a fixed order, since that
release can't read it afterward. Stored cases keep their signatures. If that release had no
`GET /threats`, then at the first start, open cases are brought up to date, and stored threats count as
new for the `uncovered` notice.

This takes a burn from its warning to its go-ahead. It needs curl, jq and GNU date.

```sh
url=127.0.0.1:8080
at() { date -u -d "$1" +%FT%TZ; }
as() {  # as NAME METHOD PATH [BODY]
  token=$(curl -s $url/login --json '{"name":"'$1'","password":"password of '$1'"}' | jq -r .token)
  curl -s -X $2 $url$3 -H "Authorization: Bearer $token" ${4:+--json "$4"}; echo
}
hire() { as ada POST /people '{"name":"'$1'","password":"password of '$1'","role":"'$2'"}'; }

hire otto operator; hire ana analyst
for name in nina ned pia paul dora dan; do hire $name approver; done
as ada PUT /satellites/kestrel '{"limit_m":1000, "send_s":120, "arm_s":600,
  "navigation": {"primary":"nina", "deputy":"ned",  "reserve_s":3600},
  "payload":    {"primary":"pia",  "deputy":"paul", "reserve_s":2400},
  "director":   {"primary":"dora", "deputy":"dan",  "reserve_s":1200}}'

as otto PUT /satellites/kestrel/contacts/c1 '{"station":"Svalbard",
  "starts_at":"'$(at now)'", "ends_at":"'$(at '10 min')'"}'
as otto PUT /satellites/kestrel/contacts/c2 '{"station":"Troll",
  "starts_at":"'$(at '8 hours')'", "ends_at":"'$(at '490 min')'"}'
as otto PUT /satellites/kestrel/warnings/w1 '{"object":"COSMOS 2251 DEB", "revision":1,
  "tracked_at":"'$(at '-2 hours')'", "closest_at":"'$(at '24 hours')'",
  "miss_m":[40,-200,0], "drift":[[0,0,0],[0,-3,0],[0,0,0]]}'

id=$(as ana POST /satellites/kestrel/cases \
  '{"burn":{"at":"'$(at '10 hours')'", "delta_v_mm_s":[0,10,0]}}' | jq -r .id)
as nina GET /cases/$id | jq                # w1 goes from 203 m to 1,712 m
for name in nina pia dora; do as $name POST /cases/$id/approve '{"round":1}' | jq .status; done
as otto POST /cases/$id/send '{"contact":"c1"}' | jq .status    # "sent"
```

## How it decides
**Miss distances.** Vectors are radial, along-track and cross-track. A burn moves a warning's miss
vector by `drift × delta-v × time from the burn to the approach`. The matrix has a row for each axis
of the miss. Burns that have fired since the warning's `tracked_at` are added in too. An approach is
inside the limit if it's closer than `limit_m`.

**Threats.** A threat is a warning that's still ahead, isn't withdrawn, and is inside the limit with
the burns that have fired. When a warning, a raised limit or a burn that's reported as fired makes new
threats, every operator and analyst gets one `threats` notice, whose `case` is null. Its event has the
`satellite`, their `count`, and in `closest` the 20 closest, in order of distance and then of id. A
threat is announced again only if it stops being one and returns.

| Verdict | The burn | Passes |
|-|-|-|
| `clear` | solves a threat, and leaves no approach inside the limit | any review |
| `creates_risk` | widens a threat, and brings another approach inside | emergency review |
| `leaves_risk` | widens a threat, but some approach stays inside | emergency review |
| `no_help` | widens no threat | no review |
| `no_threat` | isn't needed | no review |

**Deadlines.** A command takes `send_s` to send, within one contact, and has to be on board `arm_s`
before its burn. The last moment at which it can start is `send_by`. The director's deadline is that
desk's `reserve_s` earlier, payload's is its own `reserve_s` before the director's, and navigation's is
likewise before payload's. A case's `contacts_left` is the largest number of contacts that can still
deliver it, of which no two overlap. Overlap goes by their whole booked times, and one that starts just
as another ends doesn't overlap it. The case is `routine` at three or more, `urgent` at two and
`last_contact` at one.

**Signatures.** The desks sign in any order, and the third signature authorizes the burn. A desk that
hasn't signed by its deadline has its deputy called in, whichever others have signed. While another of
the satellite's burns is pending, a third signature gets 409 `burn_pending`, and so does the director's.

| Status | Meaning |
|-|-|
| `in_review` | It's waiting for signatures. New figures start a new `round`, with none |
| `authorized` | All three desks have signed. A warning can still reopen, block or cancel it |
| `blocked` | The latest warnings don't let it pass its review. It's reopened if they do again |
| `canceled` | The threat has gone. If one returns in time, it's reopened if the burn passes, and blocked if not |
| `sent` | An operator has the go-ahead. A warning can now only raise an alarm. If the burn's time comes with no report, there's one `outcome_due` event |
| `fired`, `not_fired`, `rejected`, `withdrawn`, `expired` | It's over |

## Watching a threat
`GET /threats` lists each threat's `satellite`, `warning`, `revision`, `object`, `closest_at` and
`distance_m`, and:
- `cover` and `case`. A case covers a threat if it's `sent`, `authorized` or `in_review` and, by the
  latest warnings, its burn takes that threat outside the limit. `cover` is the first of those statuses
  that a covering case has, and `case` is the oldest such case. Otherwise `case` is null, and `cover` is
  `accepted` or `none`.
- `plan`, the last chance: the plan that a case would have for a burn `lead_s` before `closest_at`, or
  null. `lead_s` is an optional timing of the satellite, which is 3,600 by default.
- `stage`. From best to worst, that's the plan's urgency, then `late` once its navigation deadline has
  passed, and `no_contact` if there's no plan.
- `acceptance`: null, or its `by`, `at`, `floor_m` and `reason`.

**Escalation.** A threat whose cover is `none` is announced when it has just come to `none`, when its
stage gets worse, and when it's new and worse than `routine`. Each change or moment gives a satellite at
most one `uncovered` notice, after its other notices, and so does a restart. It's shaped like `threats`,
with each threat's `stage`. It reaches every operator and analyst and the director's primary, and the
director's deputy too if any threat that it counts is `late` or `no_contact`.

**Deciding not to burn.** Accepting a threat means "no burn is needed unless the miss falls below this
floor". The director's primary may accept, and so may the deputy while the threat is `late` or
`no_contact`. After 403 and 404, the refusals are 409 `not_a_threat`, `old_revision` and `below_floor`.
For a floor, the miss is the lesser of its distances with and without any `sent` burn. An acceptance
replaces any earlier one. It lapses for good when the miss falls below its floor, when `closest_at` is
more than 60 s from what was accepted, or when the warning stops being a threat. It gives an `accepted`
notice to every operator and analyst, the director's primary and whoever accepted. It changes no
verdict, case or signature, and a director's `accepts` in emergency review isn't one.

## Two limits
- **An admin is trusted.** One can authorize a burn alone, by hiring three approvers, seating them and
  signing as each. An admin can also lower a limit, and no history records either.
- **One operator's report of an outcome is enough, and is final.** `not_fired` frees the satellite for
  another burn at once, even before the first burn's time. If it was wrong, two commands may be on
  board, and the burn that fired can't be recorded.

## Routes
Send the token from `POST /login` as a bearer token. Everyone who is signed in can read the whole
fleet. Lists return `items` and `next`, and take `limit` and `from`. Errors have an `error` code and
a `message`. A write can be repeated safely with the same `idempotency-key` header. A repeat gets
the first reply, except that a go-ahead that no longer holds gets 409 `go_ahead_lapsed`.

| Route | Who | Body, or notes |
|-|-|-|
| `POST /login` | anyone | `name`, `password` |
| `POST /logout`, `POST /password` | everyone | the second takes `old_password`, `new_password` |
| `POST /people` | admin | `name`, `password`, `role`: operator, analyst or approver |
| `POST /people/:name/disable` | admin | |
| `PUT /satellites/:name` | admin | as above, and `lead_s` if it isn't 3,600 |
| `PUT /satellites/:name/warnings/:id` | operator | as above. An update has a higher `revision`, and may say `"withdrawn":true` |
| `POST /satellites/:name/warnings/:id/accept` | the director | `revision`, `floor_m` (0 to 1,000,000), `reason`. Returns the threat as listed |
| `PUT`, `DELETE /satellites/:name/contacts/:id` | operator | as above |
| `POST /satellites/:name/checks` | everyone | `burn`. Returns every prediction, and saves nothing |
| `POST /satellites/:name/cases` | analyst | `burn`, and for emergency review, a reason in `emergency` |
| `POST /cases/:id/withdraw` | analyst | |
| `POST /cases/:id/approve` | a desk | `round`. The director lists in `accepts` each warning that ends up inside the limit |
| `POST /cases/:id/reject` | a desk | `reason` |
| `POST /cases/:id/send` | operator | `contact`. Ask this during the contact, **before** sending the command |
| `POST /cases/:id/outcome` | operator | `fired`: true or false |
| `GET /inbox` | everyone | your notices, newest first |
| `GET /threats` | everyone | by `satellite` and `cover` if they're given, in order of `closest_at`, satellite and warning |
| `GET /cases` | everyone | newest first, by `satellite` and `status` if they're given |
| `GET /cases/:id`, `/cases/:id/history`, `/people`, `/satellites`, `/satellites/:name`, and its `/warnings` and `/contacts` | everyone | |
| `GET /healthz` | anyone | |

## What's proved, and what isn't
The numbers are those of the rules in [NOTES.md](NOTES.md). A proof covers the calls that return, and
one about stored data takes the library's store on trust.

**Proved for every route and job,** in terms of the stored rows:
- (1) When a burn in normal review is authorized or gets the go-ahead, it leaves no stored approach
  that's still ahead inside the limit, (14) even one that was accepted. That's by the exact drift
  model, with the burns that have fired.
- (2) When a burn is authorized, it's tied to a stored contact that can still deliver the whole
  command in time. When it gets the go-ahead, such a contact is under way.
- (3) No satellite is given a second pending burn.
- (4) No burn is authorized without three signatures from three people, one for each desk. A change
  adds at most one signature to a case, and it's the caller's own. The caller is an approver, and is
  that desk's primary, or its deputy who was called in. No signature is carried over to another burn
  or round.
- (7) A burn that was sent stays so until an operator reports it as fired or not fired.
- (8) Only a burn that was sent becomes `fired` or `not_fired`. A case that's over is never removed,
  and its status never changes.

**Proved of each decision,** for every input:
- (1, 2) What's gathered for a decision about a case has each of the satellite's stored warnings and contacts
  once, and no others. Its fired burns give the same misses as all that the satellite ever fired.
- (1) A miss distance is never more than the drift model's exact answer, and is short of it by less
  than 1.003 m. A burn in normal review is never opened or signed if an approach that's ahead would
  end up inside the limit. In an emergency, the director signs only by naming each one that the case
  shows. At every signature the case shows them all, and it gains none without clearing its signatures.
  So a director who signs early has still named each one that's left when the burn is authorized.
- (2) A case is opened or signed only with a contact that can still deliver the command. No contact
  allows a later start than its `send_by`, and the deadlines are worked back from that as above. The
  go-ahead is only given for an authorized burn, in a contact that has time for it.
- (5) A case's concerns are just the approaches ahead that are inside the limit, with the burn or
  without it, each with its time and both distances. If a case is still in review or authorized once
  it's brought up to date, it keeps its signatures just if its concerns are unchanged, apart from any
  that have gone by. A signature or a go-ahead is given only if the stored case already showed all
  that's at stake.
- (6) When a case is opened or brought up to date, deputies are called in for just the desks that are
  late, each with an event that names them. A desk is late if it's past its deadline without its own
  signature, whichever others have signed. News and signatures don't send deputies away during that
  round, and they aren't carried into the next.
- (4) A signature goes at the end of the case's list, and authorizes the burn just if it's the third.
- (7) A go-ahead always marks its burn as sent. An outcome is taken just for a burn that was sent, and
  `fired` only from the burn's time on. A case is rejected or withdrawn only while it has a `plan`.
  Each of those steps leaves the case in the status that was asked for.
- (9) The search for new threats finds each warning that it's given whose approach is ahead and really
  inside the limit, unless it could have counted as a threat before the change. Each one that it finds
  is a threat, at its true distance rounded down, and wasn't really inside the limit before.
- (10) A case that's brought up to date and has a contact is never `canceled` while an approach ahead
  is really inside the limit. Becoming `blocked` always gives a `blocked` event.
- (11) `contacts_left` is the largest number of contacts that can still deliver the command, of which
  no two overlap, and `urgency` follows it as above. Unless a case is canceled, it gets an `escalated`
  event just when that number comes down to two or to one, or is there already when the case is opened
  or comes back from `canceled`.
- A sent case asks to be woken at its burn's time. It gets one `outcome_due` the first time that it's
  brought up to date from then on, and none before or after.
- Given a satellite's old and new settings, a case has a `seated` event naming a desk's primary just
  if that primary is new and the case is in review without that desk's signature.
- A case asks to be woken no later than 1 ms after it next loses a contact, one of its concerns goes
  by, or a desk whose deputy has yet to be called becomes late.
- A case that's brought up to date expires only if no contact is left. Until then it's in review or
  authorized just if it passes its review, and is otherwise blocked or canceled as above.
- A burn that passes its review can be opened if it has a contact. Suppose that a case has a contact,
  figures that are up to date and a `clear` verdict. If it's in review, any desk that hasn't signed can,
  unless that person has signed already, or another burn is pending and the signature would be the
  director's or the third. If it's authorized, it can be sent in any contact that's under way and has
  time for it.
- When a warning is looked at, it gets a standing if its approach is ahead and really inside the limit.
  Of the open burns that it's given, its cover is the best that takes it outside the limit, and the
  first of those. A burn that really leaves it inside the limit is never its cover.
- (12) The stage that a threat is watched at is the stage of its last chance's plan. No stage changes,
  and no threat goes by, before the time that's worked out for the next look.
- (12) Given a threat's stored standing and its new one, it's picked for an `uncovered` notice just if
  its cover is `none` and it has lost a cover, has a worse stage, or is new and worse than `routine`.
- (13) An acceptance is given or kept only if the exact miss is at least its floor, with and without
  each sent burn that it's checked against. When its threat is looked at, it's kept just if the rounded
  misses keep to the floor, the time is within 60 s and the threat hadn't gone by. It's given only for
  the stored revision, and by the director's primary, or the deputy at `late` or `no_contact`.
- (14) Saving an acceptance, or bringing standings up to date, changes no case, warning, contact,
  setting or person, which are all that a review reads.

**Checked as each change is saved,** and not proved: a change to a satellite's settings, warnings or
contacts leaves its authorized burn up to date; (9) a change that makes new threats saves a notice of
them for every operator and analyst; (12) a change to a satellite leaves its threats' stages up to date,
and saves a notice for the right people if one that's uncovered is worse; (13) no change leaves an
acceptance standing for a miss below its floor; history, names and roles are never rewritten; and the
quotas hold.

**Only tested:**
- That a case is brought up to date when news comes, and woken when it asks to be. So it's only tested
  that escalations, calls to deputies and reminders happen on time, and that a returning threat
  reaches a canceled case. A signature or a go-ahead doesn't rely on that, since each brings its case
  up to date first.
- That events are saved in the history and reach the right inboxes. That includes telling a new
  primary, someone who replaces a deputy who was called in, and the admins of a call to a disabled
  deputy. src/timeline.tests and src/seating.tests compare the inboxes with plain models.
- That a change gives just one notice of its threats, with the right count and list. src/threats.tests
  compares those with a plain model.
- That a satellite's threats are woken on time and after a restart, that each change looks at every
  threat that it can move, with the right open burns, and that it gives just one `uncovered` notice,
  which comes last. src/watch_model.tests compares the list and the inboxes with a plain model.
- The list's order, pages and filters, the `accepted` notice, and which refusal an acceptance gets.
- That a go-ahead is repeated, under its idempotency key, only while it holds. The proofs above are
  about the first time that it's given.
- That routes store the warnings, contacts and outcomes that they're sent, and accept a valid request.
- Which refusal a burn or a signature gets, that an emergency burn can be signed in any order, that
  only the director lists `accepts`, and the alarm after sending.
- Signing in, the other roles, races, and recovery from crashes.

test/full_size.py runs the built server at its quotas, where the slowest request takes about 0.4 s.
