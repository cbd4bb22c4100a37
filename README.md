# The Coffee Cooperative Season

A harvest game for 2 to 12 players, as an HTTP service. Each grows coffee on a small Colombian farm for 28 days, and chooses between a passing buyer's cash and the cooperative's pooled lots, whose price depends on how everyone picks and dries. Of those who play to the settlement, whoever ends with the most cash wins. Someone who leaves before then can't win, whatever closing cash their seat shows. Someone who leaves after the settlement looks just like an earlier leaver on the pages, so note the winner before anyone leaves.

    stet build
    tmp/main

It listens on `HOST` and `PORT` (127.0.0.1:8080), and keeps its data in the folder `DATA` (data/). Back that up before an upgrade, since a release from before quiet growers refuses data that a later one has saved.

**On a public server, set `FEDERATION_CODE`** to a random text, such as what `openssl rand -hex 16` prints, and give it only to the federation's members. Signing up then needs it. Guesses aren't limited, so a name or a phrase won't do. It must have at least 16 characters, or the server doesn't start. Accounts that already exist never need it, even after it changes. Without the setting, anyone can sign up.

People who have the code can still fill a small server, since only each account's storage is limited. One with a full farm can hold about 70 MB for a day under its 10,000 idempotency keys. With 256 MB, a dozen accounts filled the memory in under 20 seconds, and sign-ups then got 503.

## A first game
With the server running, this takes two players as far as their first batch:

```sh
api() { curl -s -X "$2" "127.0.0.1:8080$3" -H "Authorization: Bearer $1" ${4:+--json "$4"}; echo; }
field() { python3 -c "import json, sys; print(json.load(sys.stdin)['$1'])"; }
ANN=$(curl -s 127.0.0.1:8080/join --json '{"name": "ann", "password": "a long password"}' | field token)
BO=$(curl -s 127.0.0.1:8080/join --json '{"name": "bo", "password": "another long one"}' | field token)

S=/seasons/$(api $ANN POST /seasons '{"name": "Huila", "day_minutes": 10}' | field id)
api $BO POST $S/growers "$(api $ANN GET $S/invitation)"
api $ANN POST $S/start

api $ANN PUT $S/votes/manager '{"seat": 1}'
api $BO PUT $S/votes/payment-rule '{"rule": "by_quality"}'
for who in $ANN $BO; do api $who POST $S/days/0/finish; done

api $ANN PUT $S/farm/picking/4 '{"plot": "low", "method": "selective", "pickers": 3}'
for day in 1 2 3 4; do for who in $ANN $BO; do api $who POST $S/days/$day/finish; done; done
api $ANN PUT $S/farm/batches/4/place '{"place": "patio"}'
api $ANN GET $S/contracts
```

## How to play
**The assembly** is day 0. Growers vote for a manager and a payment rule, and the most votes win. Each day ends when everyone has finished it, or after `day_minutes`. The harvest is for those who are still there when the assembly ends: their number sets the beds and the contracts' weights, and they alone share a loss. The books show a `closing_cash` of null for a seat that was left in the assembly, except in a harvest from the first release, where every seat shares a loss.

**The manager** can be replaced at any time in the harvest. Whoever has the votes of more than half of those who are playing and not quiet takes over at once. A grower is *quiet* once three harvest days running have ended with no move of theirs, until their next move. So if the manager of a game of two stops playing after day 2, the other grower's vote replaces them on day 6. A move is an accepted vote, finish, farm move, mix or shipment in that season, and reading a page isn't one. Nothing else changes for a quiet grower: each day still waits for them, they count toward the penalties, and they can be voted for, mix and ship as the manager, and win. The season's page shows `quiet` for everyone, which is false outside the harvest and for someone who has left.

**Picking.** A farm's `low`, `middle` and `high` plots each ripen in two waves. Ripe cherries turn overripe, and then fall. Each day, 1 to 4 pickers can work one plot, for 70,000 pesos each. The next morning their work is a batch in sacks, at 55% moisture, which is named by the day that it was picked.

| Method | Kilos a picker | Takes | Defects |
|-|-|-|-|
| `selective` | 60 | Ripe cherries | 2% |
| `quick` | 85 | Overripe ones too | More: 20% of those are defective |
| `strip` | 120 | Green ones too | Most: half of those are defective |

**Drying.** Wet coffee spoils in `sacks`, and coffee that's dried below 9% cracks. A bed holds one batch, and a grower may hold four. The farm shows today's weather and tomorrow's.

| Place | Beds | Dries a batch in |
|-|-|-|
| `patio` | 2 for each grower | 4 nights of sun. Rain wets it again |
| `covered` | 1 for each grower | 5 nights of sun, or more in other weather |
| `dryer` | 1 for every 4 growers | 2 nights, on the cooperative's fuel |

Each night, a batch's moisture moves part of the way toward a level that depends on its place and that day's weather. So the dryer takes 55% to 22.17%, and then to 11.34%.

| Place | Sun | Cloud | Rain |
|-|-|-|-|
| `sacks` | No change | No change | No change |
| `patio` | 50% of the way to 8% | 30% of the way to 10.5% | 15% of the way to 30% |
| `covered` | 45% of the way to 9% | 40% of the way to 9.5% | 30% of the way to 11% |
| `dryer` | 67% of the way to 6% | The same | The same |

A night in sacks spoils 0.5% of the sound beans for each point of moisture over 12%, up to 2%. Rain on the patio spoils half as many. A night that dries coffee to below 9% cracks 1% of them.

**When it will be dry.** Each batch on the farm's page, and in the reply to a farm move, has a `dry_on`. That's the first day, from today on, on which it's expected to show 12.00% moisture or less if it stays where it lies. It takes no account of wishes or of the evening's sharing.

- It's today for a batch that's already dry, wherever it lies.
- It's null for one that isn't expected to be dry by day 28, such as a wetter batch in sacks. A batch on the patio that shows null may still dry in time, if the later days are sunny. Once the season is settled, it's null for all.
- It goes by today's weather and the forecast, and counts every later day as cloud. So it's exact in the dryer, and for a day that's at most two away. Otherwise it's a guide, which can move either way as the weather becomes known, and most of all on the patio. Leave some days to spare for a contract.

**Getting a bed.** A season's `beds` is chosen when it's made, and never changes. Under `first_come`, you move a batch to any free bed at once, and it stays there until it's dry. As each of days 1 to 27 ends, before that night's drying and fuel, every batch that shows 12.00% or less goes into sacks, and moving such a batch to a bed gets 409 `already_dry`. Under `by_turn`, you give it a *wish*, and the beds are shared out each evening, so it doesn't matter who gets up first.

A wish lists up to three of `patio`, `covered` and `dryer`, best first, and only you can see it. Give one with a picking, and its batch starts with it. It stands from day to day, even once it's granted, so you can miss a day. You can still move a batch to sacks at once, which empties its wish. Moving one to a bed gets 409 `beds_by_turn`, just as a wish that isn't empty gets 409 `beds_first_come` in the other kind of season.

The yard shows the `queue`, which is the seats still playing, at first in seat order. It's null under `first_come`. As each of days 1 to 27 ends, before that night's drying and fuel:

1. Every batch that shows 12.00% moisture or less goes into sacks, and its wish is emptied.
2. The first grower in the queue who has a batch that can move takes a turn. Their oldest such batch moves to the best place in its wish that has a free bed, and they go to the back of the queue. Those who were passed over keep their places.
3. Step 2 repeats until no batch can move. The queue carries over to the next day.

A batch can move when there's a free bed at a place that its wish ranks above where it lies, and a place that isn't in the wish ranks last. One in sacks can't move while its grower holds four beds. A bed that a move frees is free for the next turn, so a batch may move twice. No wish pushes another batch off its bed, and batches don't swap. Take care with `dryer` as a first choice: a batch that's nearly dry will still move there, and one that's under about 15% cracks in a night.

**Quick cash.** The buyer comes on days 1, 4, 7 and so on, and pays 15,000 to 21,000 a dry kilo, whatever the defects, or a fifth less above 14% moisture. Growers start with 300,000, and a debt grows by 2% a night.

**The cooperative** takes batches of up to 14% moisture, and advances 7,000 a dry kilo. The manager mixes whole deliveries into lots, which can't be unmixed. Moisture evens out through a lot overnight, and all of it molds while it's over 12%.

**Contracts.** Five fall due, on days 12, 16, 20, 24 and 28. Each needs a weight of 60 to 85 kilos for each grower, 10% to 12% moisture, and at most 10% defects for `standard`, 6% for `excelso` or 3% for `specialty`. Weight goes by the gram, and the rest by the percentages on the lot's page. They pay about 21,000, 25,000 and 30,000 a kilo. All other coffee, including a lot's surplus, fetches 15,000 a dry kilo of sound beans in town.

A contract's penalty is 2,000 a kilo, times the growers still playing, divided by the number that it was sized for, and rounded down to the peso. Someone whose leaving ends the day is no longer playing. Its page shows that figure, or once it's missed, what was charged.

**The settlement** follows day 28. Costs are fuel (30,000 a night for a batch), handling (600 a dry kilo), freight (800 a kilo) and the penalties of missed contracts. Sales minus costs are shared in proportion to points, but a loss is shared equally, whatever the rule. A final payment is a share less its advances, so it can be negative.

| Rule | A delivery's points |
|-|-|
| `by_weight` | Its dry weight |
| `by_quality` | Its dry weight, times its score on arrival. That's 100%, less 5 for each 1% of defects, less 10 outside 10% to 12% moisture, and at least 20% |
| `by_lot` | Its part, by dry weight, of what its lot was sold for |

## Routes
`POST /join` and `POST /login` take a `name` and a `password`, and return the bearer `token` that the rest need. If the server has a code, `POST /join` also needs exactly that as `federation_code`, or it gets 403 `not_in_federation`. Members' names can look alike, as a Latin and a Cyrillic `a` do, so make sure who is in a seat before you vote for it. `POST /logout` ends a session, and `DELETE /me` an account. Once a session is ten minutes old, `DELETE /me` needs the `password` in its body, or it gets 403.

`POST /seasons` takes a `name` (up to 80 characters, not only white space, and with no control character), `day_minutes` (1 to 10,080, or a day if it's left out) and `beds` (`first_come` if it's left out, or `by_turn`), and `GET /seasons` lists yours. These are under `/seasons/:id`:

| Route | Body | What it does |
|-|-|-|
| `GET` | | Shows the stage, the day, the choice of `beds`, the growers, their votes and who is quiet |
| `GET /invitation` | | Shows the code that lets someone join |
| `POST /growers` | `invitation` | Joins |
| `DELETE /growers/me` | | Leaves |
| `POST /start` | | The host opens the assembly |
| `PUT /votes/manager` | `seat` | Votes for a manager |
| `PUT /votes/payment-rule` | `rule` | Votes for a payment rule |
| `POST /days/:day/finish` | | Says that you're done for the day |
| `GET /farm` | | Shows your plots, your batches and when they'll be dry, your money, the weather and the buyer's price |
| `PUT /farm/picking/:day` | `plot`, `method`, `pickers`, and an optional `wish` | Schedules picking in place of any for that day, which `DELETE` calls off |
| `PUT /farm/batches/:batch/place` | `place` | Moves a batch |
| `PUT /farm/batches/:batch/wish` | `wish` | Replaces its wish |
| `POST /farm/batches/:batch/sell` | `day`, which is today | Sells it to the buyer |
| `POST /farm/batches/:batch/deliver` | | Delivers it to the cooperative |
| `GET /yard`, `/warehouse`, `/contracts`, `/books` | | Shows the beds and the queue, the deliveries and lots, the contracts, or the accounts and payouts |
| `POST /lots` | `deliveries` | The manager mixes a new lot |
| `POST /lots/:lot/deliveries` | `deliveries` | The manager adds to a lot |
| `POST /lots/:lot/ship` | `contract` | The manager fills a contract |

Money is in whole pesos, and moisture and defects are percentages, rounded up to hundredths. A refusal looks like `{"error": "lot_too_wet", "message": "…"}`, and src/refusal.stet lists the game's. A write that repeats an `Idempotency-Key` header within a day isn't made twice. A member may use 10,000 keys in that time, and then gets 429 for a new one.

## What's proved
Most of these proofs are about one step of the game, such as mixing a lot, a night in the warehouse or building a page. Joining those steps up is only tested: that a night takes all of them, that a request acts for the caller on the batch, lot or contract that it named, and that its reply is the page that was built. All the proofs are about calls that don't panic, and take the store's own code on trust.

**Lots and contracts**
- A lot's sound beans, defective beans and water are the sums of those in the deliveries mixed into it, and its page shows those sums. Mixing adds just the deliveries that were named, to the lot that was named or else a new one. The warehouse refuses a mix exactly when it names no delivery, one that's unknown or already mixed, or a lot that's unknown or sold.
- Each night, a delivery ages by the moisture of its own lot, or by its own if it's in none, and doesn't change once its lot is sold. What that ageing does is only tested.
- A delivery's grower, day, advance and weighing never change, and it never leaves its lot. It never gains or loses a bean, and its defects never fall below what was weighed in. The warehouse shows both that weighing and the coffee as it is now.
- Every filled contract has a lot with its weight and its quality, shipped by the due day, and only such a contract is shown as filled. No contract is filled twice, and no lot is sold twice. The warehouse never refuses an unsold lot for an open contract that it meets.
- A lot that's heavy enough and on time is refused for its quality exactly when the moisture or the defects on its page are outside those on the contract's.
- When someone leaves the harvest, each contract that hasn't been missed gets the penalty for those who stay, before any night that their leaving brings on. A missed one keeps its own, and none is ever over 2,000 a kilo. A contract's page shows that penalty.
- In a harvest that this release began, the books' penalties are always the sum of those that the missed contracts show. For a harvest from an earlier release, that and the scaling of its penalties as it's opened are only tested.

**The settlement**
- In every settled season, final payments and advances add up exactly to the recorded sales minus the recorded costs, both as they're stored and as the books show them. No delivery is left unsold.
- The points that are stored for each grower are those of the table above, so quality is scored on arrival, and a lot's proceeds are split by dry weight.
- Each stored share is within a peso of its exact proportion of the points, or of an equal part among those who began the harvest if there's a loss or nobody has points. Without a loss, nobody owes more than they were advanced.
- Each stored final payment is that grower's share less their advances. The payout that the books show for each seat, and the closing cash that decides who wins, are only tested.
- A harvest begins with contracts and beds for just the growers who are still playing. Every other seat is empty for good: it has no points, share, advances or final payment, and only such a seat is shown with no closing cash. That it makes no delivery is checked on every call.
- The harvest begins under a payment rule that no other beat in the vote, and is settled under it. No route or job changes that rule, or anything in a settled harvest, other than by deleting the season.

**Who may do what**
- `POST /join` is the only route that signs anyone up. If the server has a code, it does so only for exactly that text. Reading the code from the setting and from the request is only tested.
- A season is changed only by its growers, by someone who joins before the start, or once a day's time has run out. A stranger can never delete it, or get a seat after the start. A member is never taken for the grower in someone else's seat.
- A vote that's accepted is recorded as it was cast, for that seat alone. No vote for a payment rule is refused during the assembly.
- Throughout the harvest, a grower who has the votes of more than half of those who are playing and not quiet is the manager, in a saved season too. Only such a majority replaces a manager who is still playing. Any other new manager is still playing, and has at least as many votes as anyone else who is.
- A grower counts as quiet exactly when the harvest is on, they haven't left, and three whole days have passed since the day of their last recorded move. An accepted vote for a manager, farm move, mix or shipment is recorded for that grower alone, and so is a finish while others are still at work. A refused farm move, mix or shipment isn't. The other finishes and refusals, and the page's `quiet`, are only tested.
- A request to mix or ship from any seat but the manager's is refused.
- Ending a day moves the season on by just one, and doesn't happen before the deadline unless everyone who is still playing has finished. Until the others have, finishing a day marks only that grower.

**Farms**
- A sale or a delivery takes just that batch out of the yard, and a farm's other moves sell and deliver nothing. A delivery records that batch's coffee, for an advance of 7,000 a dry kilo.
- A grower's move leaves other growers' farms and batches alone, and a refused one changes nothing.
- No place has more batches than beds, and nobody comes to hold more than four. Under `first_come`, a free bed is refused only to a dry batch, or to someone who holds four.
- A batch that shows 12.00% or less as any of days 1 to 27 ends spends that night in sacks, under either choice of `beds`. Fuel is charged for just the batches that spend the night in the dryer.
- The farm's forecast is the next day's weather, and each night has the weather that its day showed.

**The day that a batch will be dry**
- Until the settlement, `dry_on` is today exactly when the batch shows 12.00% or less. It's never earlier, and it's null for a wetter batch in sacks, and for every batch once the season is settled.
- A wet batch that's left in the dryer, with no other place first in its wish, has the same `dry_on` after the night. So it's dry on that day and not before, and if it has null, it isn't dry by day 28. For a wet batch on the patio or a covered bed, whether it has a day, and which, are only tested.
- Working it out changes nothing, since the compiler lets it only read the harvest.

**Beds by turn**
- A harvest begins under its season's choice of `beds`, and no move or night changes either. Under `by_turn`, moving a batch never gets it a bed.
- Under `by_turn`, two growers' farm moves leave the same yard in either order, and no farm move changes the order of turns. The sharing goes by the yard alone. That the next mornings' new batches are the same too is only tested.
- The beds are shared once on each of days 1 to 27, before the night's drying and fuel, and not on day 28. Under `first_come`, that moves only the dry batches.
- Each turn goes to the first grower in the order who has a batch that can move. It moves the first such batch of theirs in the yard to its best free place, and sends just that grower to the back. The order starts by seat, and never gains or loses one. It's only tested that the yard keeps batches oldest first, that the order carries over to the next evening, and that `queue` shows it without those who have left.
- The sharing comes to an end, and then no bed is free that a wish could take. Every batch of 12.00% or less is in sacks with no wish. Every other keeps its wish, and is where it was or at a place that it ranks higher.

**Secrets.** These are other growers' farms, batches and wishes; the days of their last moves; their cash, until the settlement; the weather after tomorrow; the buyer's later prices; and the season's seed. Who is quiet, the beds that each grower holds, the order of turns and the cooperative's records aren't secret. src/privacy.stet has the exact list.
- The season's page, the farm, the yard, the contracts and the books don't depend on any of them. The warehouse is shown from the cooperative's records alone.
- Nor does the refusal or the visible result of a grower's own farm move, manager's move or vote.

These proofs don't cover a route that's added later, timing, or whether the seed could be worked out from the draws that have been shown, since the generator isn't a cryptographic one. A night tells two things about another's batch: its bed is freed if it was dry, or if it cracks in the dryer. The sharing tells who has the beds, which the night's fuel also reflects, and the queue. That joining, starting, leaving, finishing a day, the sharing and the night tell nothing else before the settlement is only tested, on generated pairs of seasons and by playing scenes on the server in two worlds.

**Checked at every save, and not proved:** no route or job ends a day that another grower still has time to finish, or skips one; nobody changes the votes of another grower, finishes a day or records a move for them, or takes them out of a season; within a day, a grower changes only their own farm and batches, and only the manager changes the lots; and a member is in at most 50 seasons.

**Only tested:** ripening, drying and mold rates; the buyer's offer, what a lot is sold for, costs, wages and interest; that a picking gives just one batch, with its wish; who wins a tie; when a day's deadline falls, and that the day then ends; the replies' other figures; which names a season may have; the limit on idempotency keys; that the federation's code is in no reply, log or saved data; that a deleted account leaves its seasons at once; that a harvest from an earlier release keeps its contracts, its beds and who shares a loss; invitations, and that strangers can't see a season; and surviving crashes and simultaneous requests. Bots also play whole seasons, to check that care pays and that the vote matters. Whole `by_turn` seasons are compared with a plain model of the sharing, `dry_on` with one that sees only the farm's page, and the manager and who is quiet with a third.
