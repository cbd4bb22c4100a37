# Notes

## What must always hold
1. A lot's weight, moisture and defects come from the deliveries that were mixed into it, and no delivery is in two lots.
2. Final payments and advances add up to sales minus costs, to the peso. The penalties among those costs are the sum of those that the missed contracts show.
3. A contract is filled only by a lot that met both its weight and its quality by the due day, and a lot is refused for its quality exactly when the figures on its page are outside the contract's. No contract is filled twice.
4. No batch is sold or delivered twice, and no lot is sold twice.
5. The season is settled under the payment rule that the members voted for, which is fixed once the harvest has begun. The settlement never changes.
6. Only the elected manager mixes and ships lots. During the harvest, a grower who has the votes of more than half of those who are playing and not quiet is the manager.
7. Someone who leaves before the harvest begins adds nothing to its contracts or beds, and neither pays nor is paid.
8. No bed holds two batches, and nobody holds more than four beds. A batch that's dry as any of days 1 to 27 ends has no bed that night, and costs no fuel.
9. A season's choice of `beds` never changes. Under `by_turn`, who gets a bed never depends on the order in which different growers made their farm moves that day, and the sharing leaves no bed free that a wish could take.
10. `dry_on` is never before today, and until the settlement it's today exactly when the batch shows 12.00% or less. A batch that's left in the dryer is dry on the day that it showed, and not before.
11. Only a season's growers can see it or play in it, and each works only their own farm and casts only their own votes. Nobody can cut another's day short, or take a seat after the start.
12. Growers see each other's deliveries and beds, but no reply tells them of each other's farms or wishes, or their cash until the settlement. Nor does one tell the weather after tomorrow, or the buyer's later prices. The beds and the queue are all that the sharing tells of other farms, and `quiet` is all that's told of when another grower last made a farm move.
13. While a federation code is set, nobody gets an account without it. The code is in no reply, log or saved data.

## Other rules
**Accounts and requests**
- The length of `FEDERATION_CODE` is in characters, and not bytes. One that's set but empty is too short.
- While a code is set, a sign-up without it gets 403 whatever else is wrong with it, even if its body can't be read. Wrong codes don't count toward the 600 sign-ups an hour that one address may make.
- A member can be in 50 seasons, counting settled ones.
- A repeated write gets its first reply, with the `dry_on` that was first shown, even if its sender or someone that it names has since left. It doesn't count as a move.

**Joining and leaving**
- Zero-width spaces count as white space in a new season's name. A name is kept as it was sent.
- The host is whoever has been in the season longest, and can't turn anyone away. Any grower can pass the invitation on, and anyone who has it can take a seat until the start, even after leaving.
- Someone who leaves before the start gives up their seat, and the later seats move up. After the start, their seat keeps its number, its deliveries and its payout. Their name and votes are removed, their picking is called off and their batches go into sacks.
- Someone whose leaving ends the assembly doesn't begin the harvest, and one grower is enough to begin it. A seat that was left in the assembly is listed in the payouts with no points, share, advances or final payment.
- Someone who leaves after the settlement drops out of the queue too.
- Deleting an account leaves all of its seasons at once. A season is deleted when its last grower leaves.

**Votes and days**
- Votes are open, and can be changed. A tie, or a vote in which nobody voted, goes to the earliest seat, or to the first of `by_weight`, `by_quality` and `by_lot`.
- A majority counts however briefly it exists, so one that a finish or a leaving makes takes effect even if that also ends the day.
- If the manager leaves and nobody has a majority, whoever has the most votes takes over at once. Quiet growers' votes count for that.
- A move counts even if it changes nothing, such as the same vote again.
- A grower who has finished a day can still make moves until it ends.
- Each day's time runs from the end of the last, so an outage ends at most one day.

**Farms and beds**
- Every farm bears the same crop, and only the days of its waves differ. Each night a fifth of the ripe cherries turn overripe, and a third of the overripe fall.
- There's no prize, so the season's draws needn't be cryptographic.
- Pickers are paid even if they find nothing. Picking can't be scheduled for day 28.
- A batch that cracks in the dryer is back in sacks by morning, and keeps its wish until the next sharing empties it. If it only got the dryer that evening, the yard never shows it there, but the books show its fuel.
- The cooperative pays for the dryer's fuel even if the batch is then sold to the buyer.
- A wish that's null or can't be read gets 400 before any of the game's refusals.
- A batch that's already dry may be given a wish, which the next sharing empties. Moving a batch to sacks empties its wish even if it was there already.
- `already_dry` holds on day 28 too, though a dry batch that's still on a bed then stays there for the last night, and costs fuel in the dryer.
- The beds are listed by seat, so that their order doesn't tell who picked first.

**The cooperative and the settlement**
- In the warehouse, moisture drifts slowly toward 10.5% in sun, 12% in cloud and 15% in rain. A lot stops changing once it's sold.
- The manager has to ship a lot for a contract to be filled. At the end, unmixed deliveries become one last lot, and every unsold lot is sold in town.
- A filled contract's page goes on showing the penalty that it would now have. No penalty changes after the settlement, whoever leaves then.
- A delivery's score goes by the percentages that are shown, and loses a point for each whole 0.2% of defects. Points are rounded down for each delivery.
- A batch that's still in the yard when day 28 ends is lost. The farm and the yard go on showing it, with the buyer's last offer.
- After the settlement, the farm's cash includes the final payment, which only the books list.

**Seasons that an earlier release saved**
- A season keeps a name that would now be refused, and the penalties that it was already charged.
- If its moves weren't recorded, everyone counts as having moved on the day that it had reached. A majority that was waiting for the night has taken effect when it opens.
- A harvest from the first release was sized for every seat, and keeps its contracts and beds. So a seat that was left in its assembly lowers its penalties, as a later leaver does.
