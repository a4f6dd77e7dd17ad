# Reviews

## 2027-01-08, at f6505c5
One small bug. Nothing that was tried authorized or sent an unsafe burn, lost data or caused a panic.
The examples start from README.md's people, satellite, contacts, warning w1 and burn.

### Bugs
1. **A deputy who was called in loses their say when the case is blocked, in the same round.** (Minor.)
   - Input: set the three `reserve_s` to 100000, 1 and 1, and propose the burn, so that ned is called in
     at once. Add w2, like w1 but at [0,1512,0], which blocks the case. ned posts `{"reason":"x"}` to
     `/cases/:id/reject`.
   - Right answer: 200, and `rejected`. NOTES.md says that "a deputy who was called in stays so for the
     round", and that any desk can reject a case until it's sent. README.md called it proved that news
     doesn't send deputies away during a round.
   - What it did: the case shows `round` 1 and an empty `deputies_called`. ned gets 403 `not_called_in`,
     "A deputy acts only once their desk has missed its deadline", though it has.

### For the owner to decide
Each of these was seen. None breaks a written rule, but each could hurt a user. The worst come first.

1. **Between a sent burn's time and its report, a collision that it causes raises no alarm.** A warning
   that came then, at 1,500 m without the burn and 0 m with it, gave no notice. The case still said
   `clear`, and `/threats` left the warning out until `fired` was reported. Should alarms go on until
   the report? Before the burn's time there is an alarm, but `/threats` leaves the warning out then too.
2. **A case that can't be authorized still counts as cover.** Send the burn, which is 10 hours ahead. Add
   a threat 5 hours ahead, and open a case for it. Its director gets `burn_pending`, and will until it
   expires, unless the first burn is reported as not fired. Yet the threat's cover is `in_review`, and it
   went from `routine` to `late` with no `uncovered` notice to the operators, who alone could free it.
3. **One operator's `not_fired` is final.** One reported it for a burn that another had just sent. A second
   burn then got its go-ahead, and `fired` for the first got `wrong_status`.
4. **A threat that gets closer isn't announced again.** With no case open, a revision from 999 m to 0 m
   gave no notice.
5. **An admin can silence threats, or sign alone.** Setting `limit_m` to 1 emptied the satellite's
   `/threats`, with no notice. The three passwords that the admin chose were enough to authorize a burn.
6. **Moving someone who has signed can stall a desk.** dora signs as director, and then swaps seats with
   nina. `seated` names dora for navigation, but both get `already_signed`, and ned gets `not_called_in`.
   Nobody can sign for navigation until its deadline passes or the seats change again.
7. **Disabling people tells nobody, and their signatures stand.** A desk whose primary and called-in deputy
   were both disabled was left with nobody, and no event said so. A signature from an account that was then
   disabled, as it would be after a leak, still counted toward authorizing a burn.
8. **Removing the last contact before booking its replacement ends an authorized case for good.** A
   canceled case likewise stays canceled when its threat returns, though the threat is announced.
9. **Dead warnings can keep out a live one.** With w1 and 4,999 warnings that were withdrawn or had gone
   by, a new one at 0 m got 409. No route deletes a warning.
10. **A case gets no event when `burn_pending` stops holding it up.** The director, who can't sign it even
    first (NOTES.md, question 2), has to notice that the other case has ended, and try again.
11. **A warning that assumed a planned burn has that burn counted twice.** One at 0 m, tracked before a
    burn that then fired, was shown as clear at 1,500 m. The owner should check what their source assumes.

### What was tried
All of it ran against the built server.
- The ticket's six cases, both sides of the limit, of a floor and of an acceptance's 60 s, and changes of
  seats during a round.
- Strangers, wrong roles, a succession of admins, and repeated go-aheads, with up to 5,000 concerns.
- Four cases racing for one satellite, and two go-aheads racing a rejection and a withdrawal. One won each time.
- A kill during writes, an outage across deadlines, and data from two earlier releases (b756496, a989eb0).
- Years 0 and 9999, a leap second, the largest numbers, odd names, and lists read one item at a time.
  A person's name of 80 bytes is refused, though NOTES.md allows names of that size. One of 64 is taken.
- About 26,000 random writes on 12 satellites, with deadlines seconds apart. Threats, covers, floors and
  concerns matched an exact model, and no call to a deputy or expiry was missed.
- The quotas, with 40 fired burns, where the slowest request that was timed took 0.35 s. Forgetting 1,000
  contacts at once at the quotas took about a minute in the background, and delayed another satellite's
  calls to deputies by at most 0.3 s.
