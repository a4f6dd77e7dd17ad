# Reviews

## 2027-01-08, at f6505c5
One small bug. Nothing that was tried authorized or sent an unsafe burn, lost data or caused a panic.
The examples start from README.md's people, satellite, contacts, warning w1 and burn.

### Bugs
1. **A deputy who was called in loses their say when the case is blocked, in the same round.** (Minor.)
   - Input: set the three `reserve_s` to 100000, 1 and 1, and propose the burn, so that ned is called in
     at once. Add w2, like w1 but at [0,1512,0], which blocks the case. ned posts `{"reason":"x"}` to
     `/cases/:id/reject`.
   - Right answer: 200, and `rejected`. NOTES.md says that "a deputy who was called in stays so for the
     round", and that any desk can reject a case until it's sent. README.md called it proved that news
     doesn't send deputies away during a round.
   - What it did: the case shows `round` 1 and an empty `deputies_called`. ned gets 403 `not_called_in`,
     "A deputy acts only once their desk has missed its deadline", though it has.

### For the owner to decide
Each of these was seen. None breaks a written rule, but each could hurt a user. The worst come first.

1. **Between a sent burn's time and its report, a collision that it causes raises no alarm.** A warning
   that came then, at 1,500 m without the burn and 0 m with it, gave no notice. The case still said
   `clear`, and `/threats` left the warning out until `fired` was reported. Should alarms go on until
   the report? Before the burn's time there is an alarm, but `/threats` leaves the warning out then too.
2. **A case that can't be authorized still counts as cover.** Send the burn, which is 10 hours ahead. Add
   a threat 5 hours ahead, and open a case for it. Its director gets `burn_pending`, and will until it
   expires, unless the first burn is reported as not fired. Yet the threat's cover is `in_review`, and it
   went from `routine` to `late` with no `uncovered` notice to the operators, who alone could free it.
3. **One operator's `not_fired` is final.** One reported it for a burn that another had just sent. A second
   burn then got its go-ahead, and `fired` for the first got `wrong_status`.
4. **A threat that gets closer isn't announced again.** With no case open, a revision from 999 m to 0 m
   gave no notice.
5. **An admin can silence threats, or sign alone.** Setting `limit_m` to 1 emptied the satellite's
   `/threats`, with no notice. The three passwords that the admin chose were enough to authorize a burn.
6. **Moving someone who has signed can stall a desk.** dora signs as director, and then swaps seats with
   nina. `seated` names dora for navigation, but both get `already_signed`, and ned gets `not_called_in`.
   Nobody can sign for navigation until its deadline passes or the seats change again.
7. **Disabling people tells nobody, and their signatures stand.** A desk whose primary and called-in deputy
   were both disabled was left with nobody, and no event said so. A signature from an account that was then
   disabled, as it would be after a leak, still counted toward authorizing a burn.
8. **Removing the last contact before booking its replacement ends an authorized case for good.** A
   canceled case likewise stays canceled when its threat returns, though the threat is announced.
9. **Dead warnings can keep out a live one.** With w1 and 4,999 warnings that were withdrawn or had gone
   by, a new one at 0 m got 409. No route deletes a warning.
10. **A case gets no event when `burn_pending` stops holding it up.** The director, who can't sign it even
    first (NOTES.md, question 2), has to notice that the other case has ended, and try again.
11. **A warning that assumed a planned burn has that burn counted twice.** One at 0 m, tracked before a
    burn that then fired, was shown as clear at 1,500 m. The owner should check what their source assumes.

### What was tried
All of it ran against the built server.
- The ticket's six cases, both sides of the limit, of a floor and of an acceptance's 60 s, and changes of
  seats during a round.
- Strangers, wrong roles, a succession of admins, and repeated go-aheads, with up to 5,000 concerns.
- Four cases racing for one satellite, and two go-aheads racing a rejection and a withdrawal. One won each time.
- A kill during writes, an outage across deadlines, and data from two earlier releases (b756496, a989eb0).
- Years 0 and 9999, a leap second, the largest numbers, odd names, and lists read one item at a time.
  A person's name of 80 bytes is refused, though NOTES.md allows names of that size. One of 64 is taken.
- About 26,000 random writes on 12 satellites, with deadlines seconds apart. Threats, covers, floors and
  concerns matched an exact model, and no call to a deputy or expiry was missed.
- The quotas, with 40 fired burns, where the slowest request that was timed took 0.35 s. Forgetting 1,000
  contacts at once at the quotas took about a minute in the background, and delayed another satellite's
  calls to deputies by at most 0.3 s.

## 2027-01-09, at 5c82914
This looked where the review above didn't. It found one serious bug, which takes thousands of accepted
threats, and three small ones. Nothing that was tried authorized or sent an unsafe burn, or caused a
panic. The bug above is still open. The examples again start from README.md's.

### Bugs
1. **With many accepted threats and a few fired burns, a satellite refuses warnings, rejections and
   go-aheads.** (Serious, though it takes a large satellite. It's within every quota.)
   - Input: set `send_s` to 1 and `arm_s` to 0, and book one contact, c1, from now for 20,000 s.
     1. Put w1 to w5000, each like w1, but with the drift `[[0,0,0],[0,-3,-0.1],[0,0,0]]`.
     2. Ten times, propose an emergency burn of [0,0,1] that's 2 s ahead, sign it, send it and report it
        as fired.
     3. Propose README.md's burn, which is `clear`, and authorize it.
     4. dora accepts all 5,000 threats, with a floor of 0.
     5. Put a new revision of w1 at [0,1598,0], which the authorized burn takes to about 0 m.
   - Right answer: 200, with the case `blocked` and its people told. The spec has updated warnings reopen
     or cancel a case. README.md says that the slowest request at the quotas takes about 0.4 s, and the
     ticket for threats asked for under a second with every warning a threat.
   - What it did: 422 `over_cpu` after 1 s, each time, and after a restart too. The warning isn't saved, and
     the case stays `authorized`. Rejecting, withdrawing and sending that case also got 422, as did proposing
     another, and shortening or removing c1. The message says to "ask for less at once", which nobody can.
   - In a run with a short c1, the case did expire on time, but that held up another satellite's writes for
     1.9 s, and booking a new contact then got 422.
   - In a run with 5,000 varied threats that were accepted first, each fired burn added about 0.16 s to a
     proposal or a go-ahead. Reporting the seventh as fired got 422, so that burn was left out of every miss.
   - With 5 fired burns, 2 of 20 proposals were refused, and with 4, none. 2,000 accepted threats with 50 fired
     burns fail as above. In every run, the burns came after those warnings' `tracked_at`.
     With no acceptances, 5,000 threats, 20 cases and 250 fired burns of one concern each took at most 0.6 s.
2. **Each ordinary restart warns that the admin doesn't work.** (Minor.)
   - Input: start it as README.md says, stop it, and start it again with the same command.
   - Right answer: no warning, since nothing is wrong with ada.
   - What it did: it logged "WARNING: no working admin has the admin's name. A member has it or once had it,
     so it isn't added again. To add an admin, give a new name". ada could still sign in and hire. Someone
     who follows that advice adds an admin who outranks her, and gets the same warning at the next restart.
3. **A warning that was tracked just now is refused as being from the future.** (Minor.)
   - Input: from the server's machine, put a warning whose `tracked_at` is the present time with its
     microseconds, as Python's `datetime.now(timezone.utc).isoformat()` gives it.
   - Right answer: 201. That time had passed before the request was sent, and NOTES.md rules out only the future.
   - What it did: 400 `tracked_in_future`, for 200 of 300 tries in one run, and 243 of 300 in another.
4. **Not every repeat gets the first reply.** (Minor. It may be README.md that should change.)
   - Input: send `POST /people` twice under one `idempotency-key`. Or, in a contact of 72 hours, repeat a
     proposal and its go-ahead under their keys 25 hours later.
   - Right answer: the first replies. README.md promises that of any write, with no time limit, and NOTES.md
     lets a go-ahead be repeated while its contact has time for the command.
   - What it did: the hire got 409 `already_done`. The proposal opened a second case, and the go-ahead got
     409 `wrong_status`, though its repeat at 23 hours got 200.

### For the owner to decide
Each of these was seen, and none is in the list above. The worst come first.

1. **With a full disk, the service looks healthy while it tells nobody anything.** For 7 hours, `/healthz`
   and `/inbox` gave 200, while an escalation and a call to a deputy were overdue. Writes got 507. The
   notices came within 2 minutes of there being room. Should `/healthz` fail then?
2. **An acceptance can't be taken back.** dora accepted w1 by mistake. No route removes that, and a floor above
   the miss gets `below_floor`. She can only raise the floor to the miss, and the threat stays `accepted`. An
   acceptance also outlived a revision that named a different `object`.
3. **Nobody is reminded to send an authorized burn.** One was authorized in its last contact. The operators'
   next notice was `expired`, and its threat counted as covered until then.
4. **A change of reserves moves the deadlines with no event.** Raising navigation's `reserve_s` to 25,000 took
   its deadline from 6 hours ahead to 11 minutes, and nina wasn't told. Nor is anyone told when the case's
   contact moves to another station.
5. **A new director isn't told of the threats that wait for them.** With w1 uncovered and `late`, both of the
   director's seats were given to new people. Their inboxes stayed empty. `seated` is only for cases.
6. **A clock that runs fast and is put right loses threats.** After a jump of 25 hours and back, w1 was
   announced as `no_contact`, and then left out of `/threats`, though a check had it ahead at 203 m. A new
   contact and a restart didn't bring it back, and it never escalated again. Putting the warning again did.
7. **A higher revision with older orbit data wins.** One that was tracked 30 days before the stored one moved
   w1 to 5,000 m, and the threat left the list with no notice.
8. **Removing the contact that has the go-ahead raises no alarm.** The case stays `sent` and covers its threat,
   though the command may never have gone out. Nothing is said until the burn's time.
9. **Whatever polls an inbox has to look after itself.** Its token stops working after about 30 days, which
   README.md doesn't say. Notices have no id, so it has to tell new ones by their time and content.
10. **A data file that's cut short can turn a sent burn back into an authorized one.** With the last 300 bytes
    of its records gone, the server started, logged that it had dropped part of a record, and showed the case
    as `authorized`. Restoring a backup would do the like. Someone should check sent burns after either.

### What was tried
On the built server:
- Thousands of acceptances together with fired burns, 5,000 contacts in random order with 32 readers of
  `/threats`, and a list of 200 cases of 5,000 concerns each.
- 5,000 satellites with the same deadlines. In the 500 that were read, every deputy was called within 0.7 s.
- Times with microseconds, nanoseconds and extreme offsets, numbers with exponents, repeated and misspelled
  fields, and ids and names with odd characters.
- A repeat of most kinds of write, and about 2,200 cursors that were damaged or came from another list. None
  showed a row from outside its list.
- A deputy replaced in the change that starts a new round.
- Data files that were cut short, damaged, missing, linked or replaced while in use, and two servers on one
  folder. A damaged or missing journal and the second server were refused.

In scenario tests that weren't committed: a clock that jumps, a full disk, keys over a day old, and an outage
of 20 days with a burn sent.
