# Notes

## Rules that must always hold
1. A burn that solves one close approach and brings another inside the limit never passes normal
   review.
2. An approval is never tied to a contact that ends before the command can be sent.
3. A satellite never has two authorized burns pending.
4. No burn is authorized until three different people have signed its current round, one for each
   of navigation, payload and the flight director.
5. Nobody's signature stands for figures that they didn't see. When a warning changes what's at
   stake, everyone signs again.
6. When a desk misses its deadline, its deputy is called in, whichever other desks have signed. A
   deputy can't sign before that.
7. A burn whose command has gone out is never written off until an operator says what became of it.
8. Only a burn that was sent can be reported on, and a case that's over stays as it ended.
9. No warning becomes a threat without every operator and analyst being told.
10. A case that still has a contact is never left `canceled` once a threat has returned.
11. Two contacts that overlap never count as two chances.
12. A threat that's neither covered nor accepted never reaches a worse stage without people being told.
13. An acceptance never stands for a miss below its floor.
14. Accepting a threat never lets a burn pass a review that it would have failed.
15. Until its outcome is reported, a sent burn never brings an approach inside the limit without an
    alarm.
16. A case that another burn keeps from being authorized never counts as cover.
17. A deputy who was called in stays so for the whole round.

## Other rules
These are the ones that neither SPEC.md nor README.md gives.

### Review
- A warning shows just the burns from before its `tracked_at`. If one assumed a burn that was only
  planned, that burn would be counted twice.
- Normal review needs every approach that's still ahead to be clear, even one that was inside the limit
  already, or that comes before the burn.
- A case is reopened when the time or a distance changes for an approach that's inside the limit,
  with the burn or without it, or when such an approach appears or is withdrawn. News of approaches
  that are clear both ways leaves the signatures alone, so that it can't cost the last contact.
- In emergency review, the director names the approaches that end up inside the limit as of when they
  sign. If one of those goes by before the other desks sign, the director's signature stands.
- A blocked case can't be moved to emergency review. An analyst proposes the burn again.
- A change of contacts moves a case's deadlines and keeps its signatures. If no contact is left, the
  case expires for good, or stays `canceled` for good, even if another is booked or its threat returns.
  So book a replacement before removing the last one.
- Any desk can reject a case, even one that it has signed, and any analyst can withdraw one, for as long
  as it has a `plan`.

### Desks and deputies
- A case lists its signatures in the order in which they were given. A primary can still sign after
  their deadline.
- A desk that has signed the round gets `already_signed`. A deputy who wasn't called in gets
  `not_called_in`, even if their desk has signed.
- While a case is `blocked` or `canceled`, its called-in deputies can reject it whenever their primary can,
  and no other deputy is called in. A new round starts with only the deputies of desks that are late.
- When a seat changes hands while a case is in review without that desk's signature, the new holder is
  told. A primary gets `seated`, once the rest of the new settings have been applied to the case. Someone
  who replaces a called-in deputy is called in.
- If a deputy is disabled when they're called in, that one notice also goes to every admin. Admins
  aren't told of a deputy who is disabled afterward, so one who disables someone has to look at the
  seats that they hold.

### Pending and sent burns
- While a burn is pending, other cases may be reviewed as alternatives, whose figures leave it out. A desk
  that gets `burn_pending` signs again once the burn is out of the way, and the other signatures stay. If
  the burn is reported as fired, those cases are checked again.
- The command may go through any contact that has time for it, and not just the last.
- A go-ahead holds, and so can be repeated, while its contact has time for the command, no alarm has been
  raised and no outcome reported. A refused repeat changes nothing, so if the command never went out, an
  operator still has to report the burn as not fired.
- Whatever would reopen a case in review updates a sent one's concerns and gives `changed_after_sending`,
  before the burn's time or after. That includes a warning that's tracked after the burn's time and shows
  a threat to be gone.
- A sent burn can be reported as fired from its time on, and is taken to have fired exactly as proposed.
  It can be reported as not fired at any time, as after a failed upload or an abort, and trying again then
  takes a new case. If its time comes while the server is down, `outcome_due` comes after the restart.

### Threats
- A burn covers a threat just by its own figures, which leave out any other burn that has yet to be
  reported as fired. A sent burn stops covering a threat whose `tracked_at` moves past the burn's time.
- A threat's stage is compared with the one that it last had. So if a new contact makes it better, and
  it then gets worse again, it's announced again. A change is judged by how it leaves the threat.
- A threat that nobody was dealing with, and that both got worse and went by while the server was
  down, is counted in the `uncovered` notice after the restart, at `no_contact`.
- The director's deputy gets 403 for accepting a warning that's unknown or isn't a threat. Only the
  primary gets 404 or `not_a_threat`.
- A threat can be accepted while a case covers it, and the acceptance can lapse meanwhile. Nobody is
  told of that until the cover is `none`.
- The 60 s that an accepted approach may move are counted from the revision that was accepted, and not
  from the one before.

### People and notices
- Each person has one role, for good, and a satellite's desks need six different approvers.
- A signature or an acceptance stands even if whoever gave it is later disabled or moved.
- An admin chooses each person's first password, and so could act as them until they change it.
  Admins come only from the server's settings, and can be disabled only by a later admin.
- A case's notices go to its proposer, its three primaries and the deputies who were called in. While
  its burn is pending, they also go to every operator. They show its 20 closest concerns.
- A notice of threats comes before the events that the same change causes in open cases, apart from
  `fired`. Someone who is hired later isn't sent it.

### Inputs and quotas
- Settings that leave out `lead_s` put it back to 3,600.
- A warning is refused if its revision isn't newer than the stored one, unless it's an exact repeat.
  Its `tracked_at` can't be in the future by the server's clock, or more than 366 days before
  `closest_at`.
- A time is kept to the microsecond, and further decimals are cut off. A `tracked_at`, or the time of a
  burn that's reported as fired, has come as soon as it has passed. Contacts, deadlines and approaches go
  by the clock's whole milliseconds, so a go-ahead can be refused in the first millisecond of a contact.
- Warnings and contacts are forgotten a week after their time. Cases, history and notices are kept
  for good.
- A case counts toward a satellite's 20 open cases while it's `sent` or has a `plan`, as a canceled one
  does until its contacts run out.
- A person's name has up to 64 bytes, and other names and ids have up to 80. A miss is whole meters, up
  to 10,000 km on each axis. A burn is whole mm/s, up to 100 m/s on each axis. A drift factor is from
  -100 to 100, with up to six decimals. A limit is up to 1,000 km, and each of a satellite's timings is
  up to a week.
