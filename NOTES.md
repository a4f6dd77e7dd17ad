# Notes

## Open questions for the owner
None.

## Rules that must always hold
1. A burn that solves one close approach and brings another inside the limit never passes normal
   review.
2. An approval is never tied to a contact that ends before the command can be sent.
3. A satellite never has two authorized burns pending.
4. No burn is authorized until three different people have signed its current round, one for each
   of navigation, payload and the flight director.
5. Nobody's signature stands for figures that they didn't see. When a warning changes what's at
   stake, everyone signs again.
6. When a desk misses its deadline, its deputy is called in, whichever other desks have signed. A
   deputy can't sign before that.
7. A burn whose command has gone out is never written off until an operator says what became of it.
8. Only a burn that was sent can be reported on, and a case that's over stays as it ended.
9. No warning becomes a threat without every operator and analyst being told.
10. A case that still has a contact is never left `canceled` once a threat has returned.
11. Two contacts that overlap never count as two chances.
12. A threat that's neither covered nor accepted never reaches a worse stage without people being told.
13. An acceptance never stands for a miss below its floor.
14. Accepting a threat never lets a burn pass a review that it would have failed.
15. Until its outcome is reported, a sent burn never brings an approach inside the limit without an
    alarm.
16. A case that another burn keeps from being authorized never counts as cover.
17. A deputy who was called in stays so for the whole round.

## Other rules
- Normal review needs every approach that's still ahead to be clear, even one that was inside the
  limit already.
- The desks sign in any order, in every round and either kind of review, and the third signature
  authorizes the burn. A case lists its signatures in the order in which they were given.
- A desk that has signed the round gets `already_signed`, and its deputy isn't called in. A deputy who
  wasn't called in gets `not_called_in`, even if their desk has signed.
- In emergency review, the analyst gives a reason, all three desks still sign, and the flight director
  alone names each approach that stays inside the limit, as of when they sign. If one of those goes by
  before the other desks sign, the director's signature stands.
- The drift model comes with each warning, as a 3 by 3 matrix.
- A warning shows just the burns from before its `tracked_at`. If one assumed a burn that was only
  planned, that burn would be counted twice.
- People are told, and deputies called in, only through their inboxes. Something outside has to poll
  an inbox to wake a person.
- An approach that comes before the burn counts too, so one that's inside the limit keeps the burn
  out of normal review until it has gone by.
- A case is reopened when the time or a distance changes for an approach that's inside the limit,
  with the burn or without it, or when such an approach appears or is withdrawn. News of approaches
  that are clear both ways leaves the signatures alone, so that it can't cost the last contact.
- A blocked case can't be moved to emergency review. An analyst proposes the burn again.
- A change of contacts moves a case's deadlines and keeps its signatures. If no contact is left, the
  case expires for good, so book a replacement before removing the last one. A canceled case whose
  contacts run out likewise stays `canceled` for good, even if another is booked. If its threat
  returns, an analyst proposes the burn again.
- The command may go through any contact that has time for it, and not just the last.
- A burn is pending while it's `authorized` or `sent`. Other cases may be reviewed meanwhile, as
  alternatives whose figures leave it out. They're checked again when it's reported as fired.
- While another burn is pending, a third signature gets `burn_pending` whichever desk gives it, and so
  does the director's, even first or second. That desk signs again once the burn is out of the way, and
  the other signatures stay.
- While a burn is pending, the satellite's cases in review cover nothing, and keep their signatures,
  deadlines and notices. They cover again as soon as none is pending. A stored threat that loses its
  cover this way is announced at the first start.
- A burn that was sent is watched until its outcome is reported, on the same terms after its time as
  before. Whatever would reopen a case updates its concerns and gives `changed_after_sending`. That
  includes a warning that's tracked after the burn's time and shows a threat to be gone. An alarm that an
  earlier release didn't raise comes at the first start.
- A burn that was sent can be reported as fired from its time on, and is taken to have fired exactly
  as proposed. It can be reported as not fired at any time, as after a failed upload or an abort, and
  trying again then takes a new case. If its time comes while the server is down, `outcome_due` comes
  after the restart.
- A go-ahead can be repeated under its idempotency key while its contact has time for the command,
  no alarm has been raised and no outcome reported. A refused repeat changes nothing, so if the
  command never went out, an operator still has to report the burn as not fired.
- A primary can still sign after their deadline. If a called-in deputy's seat is given to someone else
  while the case waits for that desk, that person is called in.
- While a case is `blocked` or `canceled`, its called-in deputies get its notices, and can reject it
  whenever their primary can. No other deputy is called in then. A new round starts with only the
  deputies of desks that are late. Those whom an earlier release sent away aren't brought back.
- A desk's new primary gets `seated` for each case that's in review without that desk's signature,
  once the rest of the new settings have been applied to it. It changes no signature or deadline.
- If a deputy is disabled when they're called in, that one notice also goes to every admin. Admins
  aren't told of a deputy who is disabled afterward, so one who disables someone has to look at the
  seats that they hold.
- Any desk can reject a case, even one that it has signed, and any analyst can withdraw one, until
  it's sent.
- A case's notices go to its proposer, its three primaries and the deputies who were called in. While
  its burn is pending, they also go to every operator. They show its 20 closest concerns.
- A notice of threats comes before the events that the same change causes in open cases, apart from
  `fired`. Someone who is hired later isn't sent it. Threats that were stored before there were such
  notices get none.
- A threat's stage is compared with the one that it last had. So if a new contact makes it better, and
  it then gets worse again, it's announced again. A change is judged by how it leaves the threat.
- A threat that nobody was dealing with, and that both got worse and went by while the server was
  down, is counted in the `uncovered` notice after the restart, at `no_contact`.
- The director's deputy gets 403 for accepting a warning that's unknown or isn't a threat. Only the
  primary gets 404 or `not_a_threat`.
- A threat that's stored already counts as new for `uncovered` at the first start of a release that
  has that notice.
- A burn covers a threat just by its own figures, which leave out any other burn that has yet to be
  reported as fired. A sent burn stops covering a threat whose `tracked_at` moves past the burn's time.
- A threat can be accepted while a case covers it, and the acceptance can lapse meanwhile. Nobody is
  told of that until the cover is `none`.
- The 60 s that an accepted approach may move are counted from the revision that was accepted, and not
  from the one before. An acceptance stands even if whoever gave it is later disabled or moved.
- Settings that leave out `lead_s` put it back to 3,600.
- Each person has one role, for good, and a satellite's desks need six different approvers. A
  signature stands even if its signer is later disabled or moved.
- An admin chooses each person's first password, and so could act as them until they change it.
  Admins come only from the server's settings, and can be disabled only by a later admin.
- A warning is refused if its revision isn't newer than the stored one, unless it's an exact repeat.
  Its `tracked_at` can't be in the future by the server's clock, or more than 366 days before
  `closest_at`.
- A time is kept to the microsecond, and further decimals are cut off. A `tracked_at`, or the time of a
  burn that's reported as fired, has come as soon as it has passed. Contacts, deadlines and approaches go
  by the clock's whole milliseconds, so a go-ahead can be refused in the first millisecond of a contact.
- Warnings and contacts are forgotten a week after their time. Cases, history and notices are kept
  for good.
- A satellite has at most 5,000 warnings, 5,000 contacts and 20 open cases. A case is open while
  it's `sent` or has a `plan`, as a canceled one does until its contacts run out.
- Names and ids have up to 80 bytes. A miss is whole meters, up to 10,000 km on each axis. A burn is
  whole mm/s, up to 100 m/s on each axis. A drift factor is from -100 to 100, with up to six
  decimals. A limit is up to 1,000 km, and each of a satellite's timings is up to a week.
