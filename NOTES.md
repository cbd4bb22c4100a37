# Notes

## Open questions
SPEC.md is a short brief, so these were decided here.

- **Is an advance ever paid back?** Yes. The books have to add up exactly, so a grower whose share is less than their advances gets a negative final payment.
- **Who bears a loss?** If costs are more than sales, every grower bears an equal part, whatever the payment rule. Sharing it by deliveries would charge only those who stood by the cooperative.
- **Can the vote be changed?** The payment rule can't once the harvest has begun, since growers pick with it in mind. The manager can be replaced by a majority, so that an idle one can't ruin the season.
- **When does a day pass?** When every grower has finished it, or when its time runs out.

## What must always hold
1. A lot's weight, moisture and defects come from the deliveries that were mixed into it, and no delivery is in two lots.
2. Final payments and advances add up to sales minus costs, to the peso.
3. A contract is filled only by a lot that met both its weight and its quality by the due day. No lot is sold twice, and no contract is filled twice.
4. The season is settled under the payment rule that the members voted for, and the settlement never changes.
5. Only the elected manager mixes and ships lots.
6. No bed holds two batches, and each batch is sold or delivered only once.
7. Only a season's growers can see it or play in it, and each works only their own farm.
