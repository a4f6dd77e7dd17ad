# Notes

## Open questions for the owner
1. **May normal review pass a burn that leaves an approach inside the limit, if it was inside
   already?** The spec only rules out bringing one inside. We chose the safer reading: normal review
   needs every approach that's still ahead to be clear.
2. **What is the review that isn't "normal"?** We took it to be an emergency review. The analyst
   gives a reason, all three desks still sign, and the flight director names each approach that
   stays inside the limit.
3. **What form does the supplied drift model have?** We took it to come with each warning, as a
   3 by 3 matrix that's multiplied by the burn and by the time from the burn to the approach.
4. **How are deputies called in?** Through an inbox in this service. The spec names no pager or mail
   service, so something outside has to poll the inbox to wake a person.

## Rules that must always hold
1. A burn that solves one close approach and brings another inside the limit never passes normal
   review.
2. An approval is never tied to a contact that ends before the command can be sent.
3. A satellite never has two authorized burns pending.
4. No burn is authorized until navigation, payload and the flight director have each signed it.
5. Nobody's signature stands for figures that they didn't see. When a warning changes what's at
   stake, everyone signs again.
6. When a desk misses its deadline, its deputy is called in, and a deputy can't sign before that.
7. A burn whose command has gone out is never written off until an operator says what became of it.
