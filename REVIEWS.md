# Reviews

## 2027-01-09, of ff9fc20
**No bug found.** All of this was tried on the built server:

- 718 random seasons of 2 to 12 growers, under both kinds of `beds`, with leavers, changed votes and over 200 kills and restarts. A model of README.md's rules, which saw only the pages, checked the sharing, drying, defects, `dry_on`, cash, contracts, costs and payouts. They differed only by rounding to the gram, which reaches half a percentage point in a batch from one kilo of cherries.
- A stranger and a caller with no token on each of a season's routes; repeated and reused idempotency keys; a deleted account's name taken again; odd names, numbers and JSON; and empty, short and odd federation codes.
- Many callers at once joining, finishing a day, taking the dryer, selling one batch, making seasons and deleting their accounts.
- Days and a settlement by the real clock, and an outage of two days, which ended one.
- Data from the first release and from the last one before `by_turn`, saved at six stages and played to the end.
- A second server on the same data, and a journal that was emptied, removed or had a bit changed: each refuses to start. One that's cut short starts from its last whole change, and logs that it dropped the rest.
- Twelve accounts using up their idempotency keys. With 128 MB they got 507, and one sign-up got 503, but another season played on. With 256 MB nothing failed.

**For the owner to decide.** Each follows README.md or NOTES.md, but can hurt a player.

1. **Those who leave on day 1 can sink the rest, and win.** Twelve began a harvest and ten left at once. The contracts stayed at 720 to 1,008 kg each, and missing them cost 8,376,000. Sales still covered that, so the two who delivered bore all of it, and closed at -1,583,884 and -1,874,956. A leaver's seat closed at 300,000, the best score. Anyone with the invitation can do this with spare accounts, since the host can't turn them away.
2. **A grower can burn the others' money in the dryer for free.** Under `first_come`, one of two growers put the same batch back in the dryer every day, long after it had cracked, and delivered nothing. The 810,000 of fuel all came out of the other's share. Fuel for a batch that goes to the buyer falls on the others in the same way.
3. **A manager who stops playing without leaving can't be replaced in a game of two.** The other grower's vote is only half, so they get 403 `not_manager`, and every contract will be missed. The rule does the same whenever half of the growers have gone quiet.
4. **An outage ends a day that nobody could play.** If the deadline passes while the server is down, the day ends as it starts again, so that day's buyer or a contract due that day can be lost.
5. **Guesses at the federation's code aren't limited.** One caller made 20,000 in under two seconds. That's safe for a random code, but 16 characters may be a phrase such as the federation's name.

Also, README.md and NOTES.md don't say that `DELETE /me` needs the `password` once a session is ten minutes old.

## 2027-01-09, of 36ec8a1
**No bug found.** This looked where the review above didn't, again on the built server:

- 3,000 seasons whose days all ran out while the server was paused, with 710 requests waiting to race the clock: finishing that day or the next, voting, picking, leaving and deleting an account. Each season moved on one day, or two where a lone grower finished the next, and no late vote changed a payment rule.
- Deleting the account of the manager of 50 seasons, each with twelve growers and 102 to 219 lots, so that 25 settled and 25 moved on a day in that one request. It took 17 ms.
- Accounts deleted under the first release just before a kill, and then an upgrade. Their seats were all emptied, and an idempotency key from before still got its first reply.
- Going back to two older releases. They refuse data with a `by_turn` season, and run on a `first_come` one. Either way, the season was intact on coming forward again.
- A disk that refused writes, once for the length of two days. Moves got 507, none that had got 200 was lost, and one day ended when it recovered.
- The data folder and its journal reached through links, which works. The folder moved, deleted or replaced while in use: writes get 503 within a second. One write before that got 200 and wasn't in the copy that replaced the folder, so stop the server before a restore.
- Memory filled by 137 accounts with 990 keys each, at 128 MB, with the real clock running. Another season's moves got 507 for a while if they had a key, and went through without one.
- README.md's first game as it's printed; misspelled and doubled fields; other methods, and odd numbers in paths; keys on signing up, logging in and logging out; and federation codes with spaces, accents or 5,000 characters, as JSON and as a form.
- Timing, which the proofs of secrets leave out. A rival's 25 batches slowed `GET /yard` by under a microsecond, in the median of 10,000 local calls. I didn't try to work out a seed, which has 64 random bits.

**For the owner to decide,** beside the five above. Each follows README.md or NOTES.md.

6. **A manager who has been voted out has the rest of the day to wreck the season.** On day 20, three of four growers voted for another. The manager saw those votes, mixed all 1,070 kg in the warehouse into one lot, and shipped it for a contract of 248 kg. In a copy of that season, the same coffee filled all three open contracts. Nobody played on in either, and the growers shared 13,143,086 in place of 22,184,836.
7. **Under `first_come`, dry coffee can hold a bed all season for nothing.** In a game of two, one grower put a batch on each of the two covered beds by day 3, and still had both on day 28. One of them weighed 2.4 kg. That leaves the other no shelter from rain but the one dryer.
8. **`dry_on` is often null on the patio for a batch that will dry in time,** which bears on the open question in NOTES.md. Of 475 fresh batches that were picked on day 3, 12 or 20 and put there, 155 showed null, and 82 of those were dry by day 28. A grower who trusts it may sell them wet, for a fifth less. The 313 that showed a day and dried beat it by two days on average, but 47 missed it, by up to 12 days. Under cover, none of 239 showed null.
9. **Names can look alike.** With `aa` taken, `AA` is refused, but Cyrillic `аа` is accepted. Growers know each other only by name, so anyone with the invitation can pose as a friend for the manager's vote.
