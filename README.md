# The Coffee Cooperative Season

This is an HTTP service that runs a harvest game for 2 to 12 players. Each grows coffee on a small Colombian farm for 28 days, and chooses between a passing buyer's cash and the cooperative's pooled lots, whose price depends on how everyone picks and dries.

Of those who play to the settlement, whoever ends with the most cash wins. Someone who leaves before then can't win, whatever closing cash their seat shows. Someone who leaves after the settlement looks just like an earlier leaver on the pages, so note the winner before anyone leaves.

## A first game
Build the server and start it. It listens on 127.0.0.1:8080, and keeps its data in data/.

    stet build
    tmp/main

In another terminal, this plays a whole season for two. It needs curl and python3, and a server on which Ann and Bo haven't signed up yet.

```sh
api() { curl -s -X "$2" "127.0.0.1:8080$3" -H "Authorization: Bearer $1" ${4:+--json "$4"}; echo; }
field() { python3 -c "import json, sys; print(json.load(sys.stdin)['$1'])"; }
finish_days() {
  for day in $(seq $1 $2); do
    for who in $ANN $BO; do api $who POST $S/days/$day/finish > /dev/null; done
  done
}

# Ann and Bo sign up. Ann makes a season, Bo joins it with her invitation, and she starts it.
ANN=$(curl -s 127.0.0.1:8080/join --json '{"name": "ann", "password": "a long password"}' | field token)
BO=$(curl -s 127.0.0.1:8080/join --json '{"name": "bo", "password": "another long one"}' | field token)
S=/seasons/$(api $ANN POST /seasons '{"name": "Huila", "day_minutes": 10}' | field id)
api $BO POST $S/growers "$(api $ANN GET $S/invitation)"
api $ANN POST $S/start

# The assembly makes Bo the manager, and chooses to pay by quality.
api $ANN PUT $S/votes/manager '{"seat": 1}'
api $BO PUT $S/votes/payment-rule '{"rule": "by_quality"}'
finish_days 0 0

# Each schedules two days of careful picking.
api $ANN PUT $S/farm/picking/4 '{"plot": "low", "method": "selective", "pickers": 4}'
api $BO PUT $S/farm/picking/6 '{"plot": "low", "method": "selective", "pickers": 4}'
api $ANN PUT $S/farm/picking/8 '{"plot": "middle", "method": "selective", "pickers": 4}'
api $BO PUT $S/farm/picking/10 '{"plot": "middle", "method": "selective", "pickers": 4}'
finish_days 1 4

# Each batch has two nights in the dryer, and is then delivered to the cooperative.
dry_and_deliver() {
  api $1 PUT $S/farm/batches/$2/place '{"place": "dryer"}'
  finish_days $(($2 + 1)) $(($2 + 2))
  api $1 POST $S/farm/batches/$2/deliver
}
dry_and_deliver $ANN 4
dry_and_deliver $BO 6
dry_and_deliver $ANN 8
dry_and_deliver $BO 10

# On day 13, Bo mixes the four deliveries into a lot, and ships it for the contract of day 16.
api $BO POST $S/lots '{"deliveries": [0, 1, 2, 3]}'
api $BO POST $S/lots/0/ship '{"contract": 1}'

# They let the rest of the season pass, and read the contracts and the settled books.
finish_days 13 28
api $ANN GET $S/contracts
api $ANN GET $S/books
```

The figures differ in each season, but contract 1 always shows as `filled`, and the other four as `missed`. The books end with each grower's `final_payment` and `closing_cash`. These two left most of their crop on the trees, so you can do better.

## How to play
**The assembly** is day 0. Growers vote for a manager and a payment rule, and the most votes win. Each day ends when everyone has finished it, or after `day_minutes`. The harvest is for those who are still there when the assembly ends: their number sets the beds and the contracts' weights, and they alone share a loss. The books show a `closing_cash` of null for a seat that was left in the assembly, except in a harvest from the first release, where every seat shares a loss.

**The manager** can be replaced at any time in the harvest. Whoever has the votes of more than half of those who are playing and not quiet takes over at once. A grower is *quiet* once three harvest days running have ended with no move of theirs, until their next move. So if the manager of a game of two stops playing after day 2, the other grower's vote replaces them on day 6. A move is an accepted vote, finish, farm move, mix or shipment in that season, and reading a page isn't one. Nothing else changes for a quiet grower: each day still waits for them, they count toward the penalties, and they can be voted for, mix and ship as the manager, and win. The season's page shows `quiet` for everyone, which is false outside the harvest and for someone who has left.

**Picking.** A farm's `low`, `middle` and `high` plots each ripen in two waves. Ripe cherries turn overripe, and then fall. Each day, 1 to 4 pickers can work one plot, for 70,000 pesos each. The next morning their work is a batch in sacks, at 55% moisture, which is named by the day that it was picked.

| Method | Kilos a picker | Takes | Defects |
|-|-|-|-|
| `selective` | 60 | Ripe cherries | 2% |
| `quick` | 85 | Overripe ones too | More: 20% of those are defective |
| `strip` | 120 | Green ones too | Most: half of those are defective |

**Drying.** Wet coffee spoils in `sacks`, and coffee that's dried below 9% cracks. A bed holds one batch, and a grower may hold four. The farm shows today's weather and tomorrow's.

| Place | Beds | Dries a batch in |
|-|-|-|
| `patio` | 2 for each grower | 4 nights of sun. Rain wets it again |
| `covered` | 1 for each grower | 5 nights of sun, or more in other weather |
| `dryer` | 1 for every 4 growers | 2 nights, on the cooperative's fuel |

Each night, a batch's moisture moves part of the way toward a level that depends on its place and that day's weather. So the dryer takes 55% to 22.17%, and then to 11.34%.

| Place | Sun | Cloud | Rain |
|-|-|-|-|
| `sacks` | No change | No change | No change |
| `patio` | 50% of the way to 8% | 30% of the way to 10.5% | 15% of the way to 30% |
| `covered` | 45% of the way to 9% | 40% of the way to 9.5% | 30% of the way to 11% |
| `dryer` | 67% of the way to 6% | The same | The same |

A night in sacks spoils 0.5% of the sound beans for each point of moisture over 12%, up to 2%. Rain on the patio spoils half as many. A night that dries coffee to below 9% cracks 1% of them.

**When it will be dry.** Each batch on the farm's page, and in the reply to a farm move, has a `dry_on`. That's the first day, from today on, on which it's expected to show 12.00% moisture or less if it stays where it lies. It takes no account of wishes or of the evening's sharing.

- It's today for a batch that's already dry, wherever it lies.
- It's null for one that isn't expected to be dry by day 28, such as a wetter batch in sacks. A batch on the patio that shows null may still dry in time, if the later days are sunny. Once the season is settled, it's null for all.
- It goes by today's weather and the forecast, and counts every later day as cloud. So it's exact in the dryer, and for a day that's at most two away. Otherwise it's a guide, which can move either way as the weather becomes known, and most of all on the patio. Leave some days to spare for a contract.

**Getting a bed.** A season's `beds` is chosen when it's made, and never changes. Under `first_come`, you move a batch to any free bed at once, and it stays there until it's dry. As each of days 1 to 27 ends, before that night's drying and fuel, every batch that shows 12.00% or less goes into sacks, and moving such a batch to a bed gets 409 `already_dry`. Under `by_turn`, you give it a *wish*, and the beds are shared out each evening, so it doesn't matter who gets up first.

A wish lists up to three of `patio`, `covered` and `dryer`, best first, and only you can see it. Give one with a picking, and its batch starts with it. It stands from day to day, even once it's granted, so you can miss a day. You can still move a batch to sacks at once, which empties its wish. Moving one to a bed gets 409 `beds_by_turn`, just as a wish that isn't empty gets 409 `beds_first_come` in the other kind of season.

The yard shows the `queue`, which is the seats still playing, at first in seat order. It's null under `first_come`. As each of days 1 to 27 ends, before that night's drying and fuel:

1. Every batch that shows 12.00% moisture or less goes into sacks, and its wish is emptied.
2. The first grower in the queue who has a batch that can move takes a turn. Their oldest such batch moves to the best place in its wish that has a free bed, and they go to the back of the queue. Those who were passed over keep their places.
3. Step 2 repeats until no batch can move. The queue carries over to the next day.

A batch can move when there's a free bed at a place that its wish ranks above where it lies, and a place that isn't in the wish ranks last. One in sacks can't move while its grower holds four beds. A bed that a move frees is free for the next turn, so a batch may move twice. No wish pushes another batch off its bed, and batches don't swap. Take care with `dryer` as a first choice: a batch that's nearly dry will still move there, and one that's under about 15% cracks in a night.

**Quick cash.** The buyer comes on days 1, 4, 7 and so on, and pays 15,000 to 21,000 a dry kilo, whatever the defects, or a fifth less above 14% moisture. Growers start with 300,000, and a debt grows by 2% a night.

**The cooperative** takes batches of up to 14% moisture, and advances 7,000 a dry kilo. The manager mixes whole deliveries into lots, which can't be unmixed. Moisture evens out through a lot overnight, and all of it molds while it's over 12%.

**Contracts.** Five fall due, on days 12, 16, 20, 24 and 28. Each needs a weight of 60 to 85 kilos for each grower, 10% to 12% moisture, and at most 10% defects for `standard`, 6% for `excelso` or 3% for `specialty`. Weight goes by the gram, and the rest by the percentages on the lot's page. They pay about 21,000, 25,000 and 30,000 a kilo. All other coffee, including a lot's surplus, fetches 15,000 a dry kilo of sound beans in town.

A contract's penalty is 2,000 a kilo, times the growers still playing, divided by the number that it was sized for, and rounded down to the peso. Someone whose leaving ends the day is no longer playing. Its page shows that figure, or once it's missed, what was charged.

**The settlement** follows day 28. Costs are fuel (30,000 a night for a batch), handling (600 a dry kilo), freight (800 a kilo) and the penalties of missed contracts. Sales minus costs are shared in proportion to points, but a loss is shared equally, whatever the rule. A final payment is a share less its advances, so it can be negative.

| Rule | A delivery's points |
|-|-|
| `by_weight` | Its dry weight |
| `by_quality` | Its dry weight, times its score on arrival. That's 100%, less 5 for each 1% of defects, less 10 outside 10% to 12% moisture, and at least 20% |
| `by_lot` | Its part, by dry weight, of what its lot was sold for |

## Routes
`POST /join` and `POST /login` take a `name` and a `password`, and return the bearer `token` that the rest need. If the server has a code, `POST /join` also needs exactly that as `federation_code`, or it gets 403 `not_in_federation`. Members' names can look alike, as a Latin and a Cyrillic `a` do, so make sure who is in a seat before you vote for it. `POST /logout` ends a session, and `DELETE /me` an account. Once a session is ten minutes old, `DELETE /me` needs the `password` in its body, or it gets 403.

`POST /seasons` takes a `name` (up to 80 characters, not only white space, and with no control character), `day_minutes` (1 to 10,080, or a day if it's left out) and `beds` (`first_come` if it's left out, or `by_turn`), and `GET /seasons` lists yours. These are under `/seasons/:id`:

| Route | Body | What it does |
|-|-|-|
| `GET` | | Shows the stage, the day, the choice of `beds`, the growers, their votes and who is quiet |
| `GET /invitation` | | Shows the code that lets someone join |
| `POST /growers` | `invitation` | Joins |
| `DELETE /growers/me` | | Leaves |
| `POST /start` | | The host opens the assembly |
| `PUT /votes/manager` | `seat` | Votes for a manager |
| `PUT /votes/payment-rule` | `rule` | Votes for a payment rule |
| `POST /days/:day/finish` | | Says that you're done for the day |
| `GET /farm` | | Shows your plots, your batches and when they'll be dry, your money, the weather and the buyer's price |
| `PUT /farm/picking/:day` | `plot`, `method`, `pickers`, and an optional `wish` | Schedules picking in place of any for that day, which `DELETE` calls off |
| `PUT /farm/batches/:batch/place` | `place` | Moves a batch |
| `PUT /farm/batches/:batch/wish` | `wish` | Replaces its wish |
| `POST /farm/batches/:batch/sell` | `day`, which is today | Sells it to the buyer |
| `POST /farm/batches/:batch/deliver` | | Delivers it to the cooperative |
| `GET /yard`, `/warehouse`, `/contracts`, `/books` | | Shows the beds and the queue, the deliveries and lots, the contracts, or the accounts and payouts |
| `POST /lots` | `deliveries` | The manager mixes a new lot |
| `POST /lots/:lot/deliveries` | `deliveries` | The manager adds to a lot |
| `POST /lots/:lot/ship` | `contract` | The manager fills a contract |

Money is in whole pesos, and moisture and defects are percentages, rounded up to hundredths. A refusal looks like `{"error": "lot_too_wet", "message": "…"}`, and src/refusal.stet lists the game's. A write that repeats an `Idempotency-Key` header within a day isn't made twice. A member may use 10,000 keys in that time, and then gets 429 for a new one.

## Running a server
`stet build` makes a program to try, and `stet release --scripts` makes one to deploy, in out/. It takes its settings from the environment.

- It listens on `HOST` and `PORT`, which are 127.0.0.1 and 8080 unless they're set.
- `HOSTS` lists the names that it answers to, such as `coffee.example.com`. Any other name with a dot then gets 421.
- It keeps its data in the folder `DATA`, which is data/ unless that's set.
- `FEDERATION_CODE` is what someone needs to sign up. Without that setting, anyone can.

**On a public server, set `FEDERATION_CODE`** to a random text, such as what `openssl rand -hex 16` prints, and give it only to the federation's members. Guesses aren't limited, so a name or a phrase won't do. It must have at least 16 characters, or the server doesn't start. Accounts that already exist never need it, even after it changes.

**Health.** `GET /healthz` needs no token, and gets 200 while the server is ready for requests.

**Memory.** People who have the code can still fill a small server, since only each account's storage is limited. One with a full farm can hold about 70 MB for a day under its 10,000 idempotency keys. With 256 MB, a dozen accounts filled the memory in under 20 seconds, and sign-ups then got 503.

**Backups.** Back up the data folder before an upgrade, since an earlier release may refuse data that a later one has saved. **Stop the server before you restore a backup.** If the folder is replaced while the server runs, a write can get 200 and still be lost.

## What's proved
The compiler proves what's in this section for every input. Most of the proofs are about one step of the game, such as mixing a lot or building a page. All of them are about calls that don't panic, and take the store's own code on trust.

The three rules of SPEC.md come first.

1. **A lot's quality comes from the deliveries that were mixed into it.** Its sound beans, defective beans and water are the sums of theirs, and its page shows those sums. Mixing adds just the deliveries that were named, and a delivery never leaves its lot.
2. **Final payments and advances add up exactly to sales minus costs.** That holds for the recorded sales and costs of every settled season, both as they're stored and as the books show them.
3. **A contract is filled only when its weight and its quality are met by the due day.** Only such a contract is shown as filled. No contract is filled twice, and no lot is sold twice.

These are proved too, and `stet prove --list-claims` gives the exact claims.

- **Lots.** An unsold lot is never refused for an open contract that it meets, and its quality is judged by the figures on its page. A delivery never gains or loses a bean, and its defects never fall below what was weighed in.
- **Penalties.** When someone leaves the harvest, each contract that hasn't been missed gets the penalty for those who stay. The books' penalties are the sum of those that the missed contracts show, in any harvest that this release begins.
- **The settlement.** It uses a payment rule that no other beat in the vote, and never changes. Each stored share is within a peso of its proportion of the points, or of an equal part if there's a loss or nobody has points. A new harvest is sized for those who begin it, and any other seat neither pays nor is paid.
- **Access.** Only `POST /join` signs anyone up, and if the server has a code, it does so only for exactly that text. A season is changed only by its growers, by someone who joins before the start, or once a day's time has run out.
- **The manager.** Nobody else can mix or ship. Throughout the harvest, a grower who has a majority of those who are playing and not quiet is the manager, and only such a majority replaces one who is still playing.
- **Days.** Ending a day moves the season on by just one, and doesn't happen before the deadline unless everyone who is still playing has finished.
- **Farms.** A sale or a delivery takes just that batch out of the yard. A farm move leaves other growers' farms and batches alone, and a refused one changes nothing.
- **Beds.** No place has more batches than beds, and nobody comes to hold more than four. A batch that's dry as any of days 1 to 27 ends spends that night in sacks, and costs no fuel. Under `by_turn`, two growers' farm moves leave the same yard in either order, and the sharing leaves no bed free that a wish could take.
- **`dry_on`.** It's never before today, and until the settlement it's today exactly for a dry batch. It comes true for a wet batch that's left in the dryer, with no other place first in its wish.
- **Secrets.** The season's page, the farm, the yard, the contracts and the books don't depend on other growers' farms, batches or wishes, the days of their last moves, their cash before the settlement, the weather after tomorrow or the buyer's later prices. Nor does the refusal or the visible result of a grower's own farm move, manager's move or vote. The warehouse is shown from the cooperative's records alone. Who is quiet, the beds that each holds, the queue and the cooperative's records aren't secret, and src/privacy.stet has the exact list.

## What's checked as it runs
These aren't proved, but the server checks them on each change, and saves nothing if one is broken.

- No day is skipped, or ended while another grower still has time to finish it.
- Nobody votes, finishes a day, records a move or leaves for another grower.
- Within a day, a grower changes only their own farm and batches, and only the manager changes the lots.
- A seat that was left in the assembly makes no delivery, and a member is in at most 50 seasons.

## What's only tested
`stet test` runs the tests, some of which crash the server or make requests at the same time. They're all that checks the following.

- **The steps fit together.** A night takes all of its steps, a request acts for its caller on what it named, and its reply is the page that was built.
- **The figures are right.** That covers ripening, drying, mold, the buyer's offer, what a lot is sold for, the costs, wages and interest. It also covers the payout that the books show for each seat, the closing cash that decides who wins, and the pages' other figures.
- **The smaller rules hold.** Those include ties, deadlines, invitations, names, the limit on idempotency keys, and that a picking gives just one batch. They also include that strangers can't see a season, that a deleted account leaves its seasons at once, and that the federation's code is read correctly and never shown, logged or saved.
- **Whole seasons agree with plain models** of the sharing and its queue, of `dry_on` in every place, and of the manager, what counts as a move and who is shown as quiet.
- **Seasons that earlier releases saved still play,** with their contracts, beds, shares and penalties.
- **The other steps keep secrets.** Joining, starting, leaving, finishing a day, the sharing and the night tell nothing more before the settlement than the beds, the queue and the fuel do. So a night does tell that another's batch was dry or has cracked, since its bed is freed.
- **Care pays, and the vote matters,** when bots play whole seasons. They compare selective picking only with stripping, and never with `quick`.

Nothing checks whether the timing of replies gives a secret away, or whether a season's seed could be worked out from the draws that have been shown. The proofs of secrets don't cover a route that's added later.
