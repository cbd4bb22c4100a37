# Notes

## Open questions
- **Should the pages say who played to the settlement?** Only they can win, but someone who leaves afterward is shown just as an earlier leaver is, with no name and a closing cash. The ticket asked for no change in behavior, so the winner can be told from the pages only until one of those growers leaves.

## What must always hold
1. A lot's weight, moisture and defects come from the deliveries that were mixed into it, and no delivery is in two lots.
2. Final payments and advances add up to sales minus costs, to the peso.
3. A contract is filled only by a lot that met both its weight and its quality by the due day. No lot is sold twice, and no contract is filled twice.
4. The season is settled under the payment rule that the members voted for, and the settlement never changes.
5. Only the elected manager mixes and ships lots. During the harvest, a grower who has the votes of more than half of those who are playing and not quiet is the manager.
6. No bed holds two batches, nobody holds more than four beds, and each batch is sold or delivered only once.
7. Only a season's growers can see it or play in it, and each works only their own farm and casts only their own votes. Nobody can cut another's day short, or take a seat after the start.
8. Growers see each other's deliveries and beds, but no reply tells them of each other's farms or wishes, or their cash until the settlement. Nor does one tell the weather after tomorrow, or the buyer's later prices. The beds and the queue are all that the sharing tells of other farms, and `quiet` is all that's told of when another grower last made a farm move.
9. Someone who leaves before the harvest begins adds nothing to its contracts or beds, and neither pays nor is paid.
10. While a federation code is set, nobody gets an account without it. The code is in no reply, log or saved data.
11. A lot is refused for its quality exactly when the figures on its page are outside the contract's.
12. A season's choice of `beds` never changes. Under `by_turn`, who gets a bed never depends on the order in which different growers made their farm moves that day.
13. After the sharing, no bed is free that a wish could take.
14. A batch that's left in the dryer is dry on the day that its `dry_on` showed, and not before.
15. `dry_on` is never before today, and until the settlement it's today exactly when the batch shows 12.00% or less.
16. Showing `dry_on` changes nothing in how a season plays or is settled.
17. A batch that's dry as any of days 1 to 27 ends has no bed that night, and costs no fuel.
18. The books' penalties are the sum of those that the missed contracts show.

## Other rules
- A quiet grower is still playing, so they count toward the penalties, and can win.
- A final payment is negative if the grower's share is less than their advances.
- A loss is shared equally among those who began the harvest, whatever the payment rule.
- The payment rule is fixed once the harvest has begun, while a majority can replace the manager.
- The host can't turn anyone away. Anyone who has had the invitation can take a seat until the start, even after leaving.
- There's no prize, so the draws needn't be cryptographic.
- A `FEDERATION_CODE` that's set but empty is too short, so the server doesn't start. Its length is in characters, and not bytes.
- While a code is set, a sign-up without it gets 403 whatever else is wrong with it, even if its body can't be read. Wrong codes aren't limited, and don't count toward the 600 sign-ups an hour that one address may make.
- A tied vote goes to the earliest seat, or to the first of `by_weight`, `by_quality` and `by_lot`. So does one in which nobody voted. Votes are open, and can be changed.
- A majority counts however briefly it exists. So one that a finish or a leaving makes takes effect even if that also ends the day, and one that was waiting for the night in a saved season has taken effect when it opens.
- A quiet grower can still be voted for, and a quiet manager can still mix and ship. If the manager leaves and nobody has a majority, whoever has the most votes takes over at once, and quiet growers' votes count for that.
- A move counts even if it changes nothing, such as the same vote again. A write that's only given its first reply again isn't one.
- In a season that was saved before moves were recorded, everyone counts as having moved on the day that it had reached.
- Zero-width spaces count as white space in a new season's name. A name is kept as it was sent, and a saved season keeps one that would now be refused.
- The host is whoever has been in the season longest. Any grower can pass the invitation on, and it works until the season starts.
- Someone who leaves after the start can't come back. Their name and votes are removed, their picking is called off and their batches go into sacks. Their seat keeps its deliveries and its payout.
- Someone whose leaving ends the assembly doesn't begin the harvest, and someone who leaves after that still counts. One grower is enough to begin it.
- A seat that was left in the assembly keeps its number, and is listed in the payouts with no points, share, advances or final payment. Its closing cash is null, even in a season that was already settled.
- A harvest that was saved by a release in which every seat counted keeps its contracts and beds, and all of its seats share a loss. So an empty seat there keeps a number for its closing cash, as the one exception to the rule above. Its contracts were sized for every seat, so an empty one lowers their penalties as a leaver does.
- A filled contract's page goes on showing the penalty that it would now have. No penalty changes after the settlement, whoever leaves then, and a saved season keeps those that it was already charged.
- Deleting an account leaves all of its seasons at once. A season is deleted when its last grower leaves.
- A member can be in 50 seasons, counting settled ones.
- A grower who has finished a day can still make moves until it ends.
- Each day's time runs from the end of the last, so an outage ends at most one day.
- Every farm bears the same crop. Only the days of its waves differ. Each night a fifth of the ripe cherries turn overripe, and a third of the overripe fall.
- Pickers are paid even if they find nothing. Picking can't be scheduled for day 28, and a batch that's still in the yard when that day ends is lost.
- `already_dry` holds on day 28 too, though a dry batch that's still on a bed then stays there for the last night, and costs fuel in the dryer.
- A batch that cracks in the dryer is put back in sacks. It keeps its wish until the next sharing empties it.
- A batch can get the dryer in the evening and crack that same night. The yard then never shows it there, but the books show its fuel.
- A wish that can't be read gets 400 before any of the game's refusals, and so does a null one. A batch that's already dry may be given a wish, which the next sharing empties.
- Moving a batch to sacks empties its wish even if it was in sacks already.
- Someone who leaves after the settlement drops out of the queue too.
- The cooperative pays for the dryer's fuel even if the batch is then sold to the buyer.
- In the warehouse, moisture drifts slowly toward 10.5% in sun, 12% in cloud and 15% in rain. A lot stops changing once it's sold.
- The manager has to ship a lot for a contract to be filled. At the end, unmixed deliveries become one last lot, and every unsold lot is sold in town.
- A delivery's score goes by the percentages that are shown, and loses a point for each whole 0.2% of defects. Points are rounded down for each delivery.
- The beds are listed by seat, so that their order doesn't tell who picked first.
- After the settlement, the farm and the yard still show the batches that were lost, with the buyer's last offer. The farm's cash then includes the final payment, which only the books list.
- A repeated write gets its first reply for a day, even if its sender or someone that it names has since left. So the `dry_on` in it is the one that was first shown.
