# Reviews

## 2027-01-09, of ff9fc20
**No bug found.** All of this was tried on the built server:

- 718 random seasons of 2 to 12 growers, under both kinds of `beds`, with leavers, changed votes and over 200 kills and restarts. A model of README.md's rules, which saw only the pages, checked the sharing, drying, defects, `dry_on`, cash, contracts, costs and payouts. They differed only by rounding to the gram, which reaches half a percentage point in a batch from one kilo of cherries.
- A stranger and a caller with no token on each of a season's routes; repeated and reused idempotency keys; a deleted account's name taken again; odd names, numbers and JSON; and empty, short and odd federation codes.
- Many callers at once joining, finishing a day, taking the dryer, selling one batch, making seasons and deleting their accounts.
- Days and a settlement by the real clock, and an outage of two days, which ended one.
- Data from the first release and from the last one before `by_turn`, saved at six stages and played to the end.
- A second server on the same data, and a journal that was emptied, removed or had a bit changed: each refuses to start. One that's cut short starts from its last whole change, and logs that it dropped the rest.
- Twelve accounts using up their idempotency keys. With 128 MB they got 507, and one sign-up got 503, but another season played on. With 256 MB nothing failed.

**For the owner to decide.** Each follows README.md or NOTES.md, but can hurt a player.

1. **Those who leave on day 1 can sink the rest, and win.** Twelve began a harvest and ten left at once. The contracts stayed at 720 to 1,008 kg each, and missing them cost 8,376,000. Sales still covered that, so the two who delivered bore all of it, and closed at -1,583,884 and -1,874,956. A leaver's seat closed at 300,000, the best score. Anyone with the invitation can do this with spare accounts, since the host can't turn them away.
2. **A grower can burn the others' money in the dryer for free.** Under `first_come`, one of two growers put the same batch back in the dryer every day, long after it had cracked, and delivered nothing. The 810,000 of fuel all came out of the other's share. Fuel for a batch that goes to the buyer falls on the others in the same way.
3. **A manager who stops playing without leaving can't be replaced in a game of two.** The other grower's vote is only half, so they get 403 `not_manager`, and every contract will be missed. The rule does the same whenever half of the growers have gone quiet.
4. **An outage ends a day that nobody could play.** If the deadline passes while the server is down, the day ends as it starts again, so that day's buyer or a contract due that day can be lost.
5. **Guesses at the federation's code aren't limited.** One caller made 20,000 in under two seconds. That's safe for a random code, but 16 characters may be a phrase such as the federation's name.

Also, README.md and NOTES.md don't say that `DELETE /me` needs the `password` once a session is ten minutes old.
