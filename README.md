# Price Collectors' Rounds

This is an HTTP service for a team that publishes a consumer price index. The team follows the same
products in the same shops every month, and the service keeps that work in order and works out the index.

Collectors claim a shop's list and report what's on the shelf. If a price is surprising, the service sends
a second collector to check it, and if a product has gone, it asks for a replacement. Analysts file similar
products in groups, and open and close each month's round. They can then read a **series** for each
product, an **index** for each group, and a weighted **overall index**.

The figures follow the price of a unit, such as a gram, so a smaller package at the same price is a rise.
A month with no price is estimated from similar products, and is always marked as an estimate.

If you're new here, read [Running a month](#running-a-month), and then the short answers in
[What's proved](#whats-proved-and-whats-only-tested). The rest is for looking things up:
[Routes](#routes), [The rules in full](#the-rules-in-full), [Limits](#limits) and [Upgrading](#upgrading).

## Running a month
Build the server and start it. The two `ADMIN_` settings create the first account. It listens on `HOST`
and `PORT` (127.0.0.1:8080), and keeps its data in the folder `DATA` (./data).

    stet build
    ADMIN_NAME=boss ADMIN_PASSWORD='boss password' tmp/main

The steps below follow a bag of coffee that shrinks. Run them in order in another shell, against a server
with no data yet. A line that begins with `#>` shows part of the reply.

### Setting up
These helpers call the server with curl, and pick a field out of its reply.

```sh
server=127.0.0.1:${PORT:-8080}
get() { curl -s "$server$2" -H "Authorization: Bearer $1"; echo; }
post() { curl -s "$server$2" -H "Authorization: Bearer $1" -H 'Content-Type: application/json' -d "$3"; echo; }
field() { sed "s/.*\"$1\":\"\([^\"]*\)\".*/\1/"; }
log_in() { curl -s $server/login -d "name=$1&password=$1+password" | field token; }
```

The admin may do all that an analyst may. Here they add two collectors, a shop, a group and a product, and
then a basket, which gives each group its weight in the overall index.

```sh
boss=$(log_in boss)
post $boss /people '{"name":"ann","password":"ann password","role":"collector"}'
post $boss /people '{"name":"bob","password":"bob password","role":"collector"}'
ann=$(log_in ann)
bob=$(log_in bob)
shop=$(post $boss /shops '{"name":"Corner Shop","address":"1 High Street"}' | field id)
group=$(post $boss /groups '{"name":"Coffee","unit":"g"}' | field id)
beans=$(post $boss /products '{"shop":"'$shop'","group":"'$group'","description":"Beans"}' | field id)
post $boss /baskets '{"from":"2026-01","weights":{"'$group'":600}}'
```

An index starts at 100, so it needs a first month. In January, the beans are 799 cents for 500 g.

```sh
post $boss /rounds '{"month":"2026-01"}'
post $ann /rounds/2026-01/lists/$shop/claim '{}'
post $ann /rounds/2026-01/reports/$beans '{"price_cents":799,"size":500}'
post $boss /rounds/2026-01/close '{}'
```

### February, step by step
**1. An analyst opens the round.** Only one round is open at a time.

```sh
post $boss /rounds '{"month":"2026-02"}'
#> {"month":"2026-02","status":"open"}
```

**2. A collector claims a shop's list, and reads it.** The list is then theirs for 48 hours.

```sh
post $ann /rounds/2026-02/lists/$shop/claim '{}'
get $ann /rounds/2026-02/lists/$shop
#> "description":"Beans","unit":"g","reported":false
```

**3. They report on each product.** The bag is still 799 cents, but it has shrunk to 450 g, and Ann types
45 by mistake. If the beans had been gone, she would have sent `{"missing":true}`.

```sh
post $ann /rounds/2026-02/reports/$beans '{"price_cents":799,"size":45}'
```

**4. Another collector rechecks each surprising price.** Both reports are kept, and Bob's is the one that
counts.

```sh
get $bob /rounds/2026-02/rechecks
#> "description":"Beans","unit":"g"
post $bob /rounds/2026-02/rechecks/$beans/claim '{}'
post $bob /rounds/2026-02/rechecks/$beans/report '{"price_cents":799,"size":450}'
```

**5. An analyst closes the round,** which publishes the month for good. That's refused while any reports or
rechecks are due, unless they add `?force=true`.

```sh
post $boss /rounds/2026-02/close '{}'
#> {"month":"2026-02","status":"closed"}
```

**6. They read the figures.** A gram costs a ninth more than it did. The series and both indexes agree,
because the beans are the only product.

```sh
get $boss /products/$beans/series
#> {"month":"2026-02","index":111.1111,"estimated":false,"basis":"observed"
get $boss /groups/$group/index
#> {"month":"2026-02","index":111.1111,"products":1,"estimated":false}
get $boss /index
#> {"month":"2026-02","index":111.1111,"basket":"2026-01"
```

## What's proved, and what's only tested
What's proved holds for every input, and what's tested has only been tried on some. These are the short
answers for the rules that must always hold, as NOTES.md numbers and words them in full. One gap runs
through them: a group's **mean,** which is its average change for a month, is only tested. The proofs
take it as given, and every estimate and index rests on it.

| The rule | The short answer |
|-|-|
| 1. A reported price is kept to the cent. | It's proved, from the request as the library has read it. Surviving a crash is only tested. |
| 2. An estimate is marked, and never stands in for a price. | It's proved for a series. The marks on an index are only tested. |
| 3. A smaller package is a rise. | It's proved for a series, and only tested for an index. |
| 4. A switch to a replacement is no change. | It's proved for a series, given the means. That a mean leaves the switch out is only tested. |
| 5. Nobody rechecks their own report. | It's proved of accounts. An analyst could still use a second account that they had added. |
| 6. Only a claim's holder reports, and only an analyst can take it away. | It's proved. |
| 7. What's published never changes. | It's only tested. It's proved that closed months keep their reports, means, groups and published weights. |
| 8. Steady regular prices read 100. | It's proved for a series and the overall index, if the means show no change. That they then do is only tested. |
| 9. A product never counts in two groups in a month. | It's proved that its month's reports are filed under one group. That only that group counts them is only tested. |
| 10. A move is no change. | It's proved from one observed price to the next in a series. For estimates and indexes it's only tested, and has a [limit](#limits). |
| 11. The overall index follows prices that all move alike. | It's only tested. |

[The proofs in full](#the-proofs-in-full) says exactly what's proved, and lists what's only tested.

## Routes
Send the login's `token` as a bearer token. Roles are `collector` (0), `analyst` (1) and `admin` (2),
and each may do all that a lower one may. Lists take `limit` and `from`, and return `items` and `next`,
which is the next page's `from`. Errors look like `{"error": "not_claimed", "message": "…"}`. A report
or other write that may be retried can carry an `Idempotency-Key` header.

| Route | Who | What |
|-|-|-|
| `POST /login`, `GET /healthz` | anyone | Log in with `name` and `password`; check readiness |
| `POST /logout`, `POST /password` | collector | The latter takes `old_password` and `password` |
| `POST /people`, `GET /people` | analyst | `name`, `password`, and a `role` up to their own |
| `POST /people/:id/disable` | analyst | Shut out someone of a lower role, so never an admin |
| `POST /shops` | analyst | `name`, `address` |
| `POST /groups`, `GET /groups` | analyst | `name`, and a `unit` of `g`, `ml`, `m` or `piece` |
| `POST /products`, `GET /products` | analyst | `shop`, `group`, `description` |
| `POST /products/:id/retire` | analyst | Stop following it |
| `POST /products/:id/move` | analyst | File it under another `group` |
| `GET /products/:id/series` | analyst | Its linked series |
| `GET /products/:id/reports` | analyst | All that was reported, including this month |
| `GET /groups/:id/index`, `GET /index` | analyst | A group's index; the overall one. Both take `?regular=true` |
| `POST /baskets`, `GET /baskets` | analyst | `from`, `weights`; the baskets, latest month first |
| `GET /replacements` | analyst | The products that need one |
| `POST /rounds` | analyst | Open a `month`, such as `2026-01` |
| `POST /rounds/:month/close` | analyst | Close it for good. With reports or rechecks due, add `?force=true` |
| `GET /shops`, `GET /rounds` | collector | The shops; the rounds, latest first |
| `GET /rounds/:month/lists` | collector | Each shop's progress, and who has claimed it |
| `GET /rounds/:month/lists/:shop` | collector | The shop's products |
| `POST`, `DELETE /rounds/:month/lists/:shop/claim` | collector | Claim or release. An analyst can release anyone's |
| `POST /rounds/:month/reports/:product` | list's holder | A report |
| `POST /rounds/:month/replacements/:product` | list's holder | The replacement's `description` |
| `GET /rounds/:month/rechecks` | collector | The rechecks that are due |
| `POST /rounds/:month/rechecks/:product` | its reporter, analyst | Ask for a recheck |
| `POST`, `DELETE /rounds/:month/rechecks/:product/claim` | collector | Claim or release, as for a list |
| `POST /rounds/:month/rechecks/:product/report` | recheck's holder | The second report |

## The rules in full
NOTES.md has the sizes that are allowed, and a few finer points.

### Rounds and reports
- **Rounds** go month by month, one at a time, and none can be skipped. The first may be in any month
  that has begun.
- **A claim** on a list or a recheck lasts 48 hours, and claiming again renews it.
- **A report** is `{"price_cents": 799, "size": 500, "on_sale": true}` or `{"missing": true}`. The size
  is in the group's unit, and `on_sale` may be left out. A report is final: to put a slip right, ask
  for a recheck.
- **Three absences in a row** put `needs_replacement` on the shop's list. The list's holder names a
  replacement, and the product's next report is about that.

### Outliers and rechecks
- **An outlier** is a change in unit price that differs from its group's median change by a factor of
  more than 1.25, or 2 where a sale beginning or ending explains it. Until the group has three changes,
  the median is taken to be no change. A change across a gap is compared with the medians of all the
  months that it covers, multiplied together. A change to over three times, or under a third, is always
  an outlier, whatever its group did, and across any gap.
- **Screening treats an earlier unconfirmed price as a gap.** A price is compared with its version's latest
  that wasn't unconfirmed, and is screened as a first price if there's none.
- **A first price** has no change to screen. A replacement's is always an outlier. A product's is one if
  its unit price is over three times, or under a third of, the median of all its group's unit prices
  that month, including its own. That takes three prices.
- **An outlier is rechecked,** by anyone but the first collector. Both reports are kept, and the second
  price counts.
- **A price is `unconfirmed`** if its recheck wasn't done or didn't find the product, or if it's still
  an outlier and the two collectors disagree on its cents, its size or whether it's on sale. Leaving out
  `on_sale` means that it isn't. A price is **regular** if it's neither unconfirmed nor on sale.

### Series and estimates
- **A group's mean** for a month is geometric. It uses each product that has a regular price then, and
  an earlier one of the same version. It counts the change in unit price since the latest of those,
  divided by the group's means for the months in between (see Moving a product). With no such product,
  it's no change.
- **A series** starts at 100 and follows the unit price through the closed months, including sale and
  unconfirmed prices. Each point has a `basis`. If that's `missing`, `not_collected` or `replacement`,
  the point is `estimated`. Only the index is ever estimated, and never a price. When a product comes
  back, its series goes on from its last price, and the estimates in between aren't revised.
- **An estimate** is the index at the series' latest regular price, or at its first point if it has
  none, times one group's mean for each month since. That's the group that the product was in during the
  month after that point. `estimated_from` counts the products in that group's mean for this month.
- **A replacement's first price** has the basis `replacement`, and so does its first regular price. But
  if that has the same cents as its previous price, it's an observed change, so a smaller package is
  still a rise.

### Moving a product
An analyst can move a product to another group with the same unit, any number of times, during a round
or between rounds. It keeps its id, shop, description, reports and absences, and baskets stay as they are.

- **In every month that isn't closed,** it's screened with its new group, and counts in that group's mean and
  index. Closed months read as they did.
- **Its estimates** follow the new group if it had a regular price, or its first point, in the latest closed
  month. Otherwise they stay with the group that they were following, until its next regular price.
- **Its next price** is compared with its earlier ones as usual. Months in between use the
  new group's medians and means if they're after that group's first point. The others use those of the
  group in which it had the earlier price.
- **A group that had no price before** can have a mean in its first month, and then starts a month earlier
  (see Indexes). So a change in the month of a split counts like any other.
- **The answer** is the first of these that applies: 404 for an unknown product, 400 `unknown_group`,
  409 `retired`, 200 if it's in that group already, 409 `different_unit`, 409 `already_reported` if it
  has a report in the open round, and 409 `too_many_products` if the group has 2,000. Otherwise it's
  moved, and the answer is 200 with the product.

### Indexes
An index is `{"points": […]}`, with a point for each closed month from its start. It counts sale prices,
and `?regular=true` gives the **regular index**, which doesn't.

- **A group's regular index** starts at 100 in the first month in which the group has a price, and is
  then multiplied by the group's mean for each month. If that first month's mean with sales has a product,
  which takes a move, both of its indexes start in the month before, and get two points at once.
- **With sales,** it's the regular index of the month before, times a mean that's worked out as the
  group's is, except that this month's price may be on sale. The earlier price still has to be regular.
- **A group's point** has `month`, `index`, `products` (how many are in the mean that it used) and
  `estimated`, which is true if there are none.
- **A basket** is `{"from": "2026-01", "weights": {"<group id>": 600}}`, with 1 to 1,000 groups and whole
  weights from 1 to 1,000,000. It applies until the next basket's month, and a new one with the same
  `from` replaces it. Once the overall index has a point, a `from` that isn't after the latest closed
  month gets a 409, `month_closed`.
- **The overall index** starts in the first closed month that a basket applies to, where its regular
  index is 100. That's the basket's **link month**, and a later basket's is the month before its `from`.
  Each group's index is divided by its regular index in the link month, and the weighted arithmetic mean
  of those is multiplied by the overall regular index then. Before its start, a group counts as 100.
- **An overall point** has `month`, `index`, `basket` (its `from`), `estimated_weight` and `estimated`,
  which is true if that's above 0. It's the weight of the groups that have no point that month, or one
  whose `products` is 0.
- **In both,** the first point is never estimated, and its `products` or `estimated_weight` is 0. A point
  with one twelve months before it has `year_change`, in percent. Figures are written to four places,
  and worked out from unrounded ones.

## Limits
- A slip in a first price stays in the series unless a recheck puts it right, and in the indexes too if it
  passed as regular. One that's within the factor of three, or in a group with under three prices, is
  rechecked only on request. So 4000 and then 400 reads 100, 10.
- An emptied group counts as no change, in a basket and in the estimates that follow it.
- After a month with no mean, a group is catching up: its next mean has the change for both months, since
  nobody knows in which of them an unseen price rose. A product that's moved or newly added to that group
  may have shown the change already. If it goes missing, its estimate counts the change again, and if it's
  priced, it holds the mean back. So both its series and the group's index can be off. Say that every price
  goes from 400 to 480 in February, when Tea's only product is missing, and that Chai is then moved to Tea.
  If Chai is missing in March, its series reads 100, 120, 144 (an estimate), 120. Tea's index ends at
  109.5445 either way, and not at 120.
- A change in regular price during a product's final sale, or during a replacement's opening sale, is
  only estimated.
- A replacement's first regular price is an observed change if it has the cents of the price before,
  even where that wasn't its first. So 300 on sale, then 600 whose recheck finds nothing, then 600 again,
  leaves its series at 200 for good.
- Only a replacement joins again at its first regular price. So an original that opens at half off reads
  200 from then on.
- One basket covers the past, and it's final. The first basket from a closed month gives the overall
  index its points at once, and then no closed month takes another, even to put a wrong weight right.

## Upgrading
Take a backup first, since releases 1 to 5 won't start on data that this one has written. Then start the
new build on the same `DATA`. Months that are already closed read exactly as before.

To find your release, look at the last file in the folder saved/ of the source that you built it from.

| Release | That file begins | What was new in it | What to read below |
|-|-|-|-|
| 1 | 0001 | It was the first. | All four parts |
| 2 | 0002 | It screened a gap by its months' medians. | The first three |
| 3 | 0004 | It linked a series through regular prices, and not through sales. | The first two |
| 4 | 0005 | It had indexes and baskets. | The first |
| 5 | 0006 | It could move a product. | The first |
| 6 | 0008 | It had today's rules for moves and doubtful prices. | Nothing, since its rules and data are the same as this release's |

**From release 5 or earlier.** In the months that it closed, estimates follow whichever group the product
was in each month, and a disagreement about a sale leaves no price unconfirmed. A group with a price in one
of those months keeps its start, and no index counts a mean from that group's first month.
- A round that's open at the upgrade closes by today's rules for a group's start and for estimates.
  A report that's already in keeps the earlier price, means and medians that it was compared with, and a
  recheck that's already done isn't held to agree on a sale. The factor of three applies to a group from
  its next report, or from when one of its rechecks is asked for, claimed, released or done.
- A gap that's open at the upgrade keeps the means that its estimate has counted so far. Later months
  follow the one group that today's rule gives. So a rise can still count twice in that gap, if the product
  was moved during it and a month was then closed before the upgrade.

**From release 3 or earlier.** The months that it closed have their points in the indexes at once, and the
first basket may cover them.

**From release 2 or earlier.** In the months that it closed, an estimate goes on from the month before, and
only a replacement's very first price is estimated. Later months go on from them.
- A round that's open at the upgrade is linked by today's rules. Each group keeps the outliers and the
  mean that it had until its next report, or until one of its rechecks is asked for, claimed, released or
  done. Both are then worked out by today's rules, except that a report from before the upgrade counts in
  the mean only if its product had a regular price the month before.
- Series and indexes use that release's saved means as they are. Those took in sales, and left out a product
  after a gap. So an index can be off 100 in and after its months, though no regular price has moved.

**From release 1.** It saved no medians, so its months count as no change when a gap is screened.

## The proofs in full
The proofs trust the libraries, such as the store's. They say nothing of a request that panics, which
gets a 500. In src/, no position in a list, conversion or value of a limited type can be out of range.

### Proved of every route
These are also checked at each write.
- A saved report is never changed or removed.
- A report is saved under the name of whoever holds its list or recheck, and only an analyst can take
  away a claim that hasn't lapsed.
- A claim that's taken or renewed is in its maker's name, and is set to last 48 hours.
- No account claims or reports on the recheck of its own report.
- A month's reports are about the version of the product that was on the list when the first was made, and
  are filed for good under the group that it was in then.
- A round opens only after the latest has closed. A closed round is never reopened, and its reports and
  its groups' means and medians never change.
- The first month that has release 3's rules is recorded once, while it's open. So is the first that has
  release 6's.
- A product keeps its shop and its earlier descriptions, and a group keeps its unit. A product is retired
  only once, and never from a month that's closed.
- A product keeps the group that it had in each closed month. It's moved only within its unit, and not
  once it's retired or has a report in the open round.
- A product is replaced only once its count of absences is at least three, by whoever holds its list in
  the open round.
- Only an analyst adds shops, groups and products, moves or retires products, and opens or closes rounds.
- Only an analyst changes a basket. Once one applies to a closed month, a basket can be added, changed
  or removed only if it begins after the latest closed month.

### Proved of reports, screening and moves
- What's saved of a report is the cents, size and sale that were sent, or the absence, under the month and
  product in the path. The step that saves it accepts every report that's due, from whoever holds the work.
- A first report adds one to the count of absences, or clears it if it has a price.
- A second report is saved so that, if it's an outlier, its price is confirmed exactly when both collectors
  gave the same cents, size and sale.
- A change is an outlier by just the factors above, given the group's median and the product's earlier
  price. So a tenfold change in just its cents or its size is one, whatever the median. A first price is an
  outlier by just its own rule, given its median.
- Changing the prices and sizes in any month's reports makes no difference to a shop's list, its summary,
  their refusals, or the details of a recheck. That's proved of the functions that build those, and doesn't
  cover which rechecks are offered, or timing.
- The step that saves a move accepts it exactly when "Moving a product" allows it. The product is then in
  the group that was asked for, and nothing else changes but its record of earlier groups.

### Proved of a series
These hold for any stored rows, up to the point where the series is written as JSON. Months that an earlier
release closed follow its rules instead, as given under Upgrading.
- It has a point for each round from the first price on, until one is open or the product is retired.
- A point has that month's reported cents, size and sale, which are the second collector's if they found
  a price, and the description that was looked for. If no price was reported, it has none.
- The index starts at 100. A later point is marked as an estimate in just three cases: it has no price,
  it has a replacement's first price, or it has a replacement's first regular price and the cents differ
  from its price before.
- Any other price moves the index by exactly the change in unit price since the last, across any gap. So
  a smaller package at the same price raises it, though a tiny rise may not show in four places.
- An estimate is exactly the index at the latest regular price, or else at the first point, times the
  stored mean for each month since, whatever a replacement costs. Those means are all of one group, which
  is the one that the product was in during the month after that point.
- While a product's regular unit price is steady and its groups' means show no change, each regular price
  and each estimate reads exactly 100, whatever its sales, unconfirmed prices, gaps, switches and moves.
  The series has to begin with a regular price, and have no months that release 1 or 2 closed. It may
  not read 100 once a replacement's first regular price has the same cents as its price before (see Limits).
- An index is rounded to the nearest ten-thousandth.

### Proved of the indexes
These hold before the figures are rounded and written.
- If no group's mean has ever shown a change, each point of the overall regular index is exactly 100,
  whatever the baskets and their weights. So is the index with sales, in a month in which no group's mean
  with sales shows a change either.
- The same goes for the step that chains a group's means into its index, and its first point is always 100.
- The overall index has only closed months, and its first point has no estimated weight.
- The step that finds a month's basket gives the latest that has begun by then.
- The step that saves a basket accepts it exactly when its groups are known and its month is allowed, as
  above. It saves the weights that it's given, and leaves the other baskets alone.

### Only tested
- **Means and medians:** that a mean counts the right products, leaves out sales, unconfirmed prices and
  switches, and shows no change while regular prices are steady, whatever is moved. The same goes for a
  median, and for the mean with sales in a month with no sale.
- **Screening:** finding the earlier price, skipping unconfirmed ones, carrying medians across a gap,
  telling that a price is a first one, when a recheck is due, what it does to the count of absences, and
  which prices are `unconfirmed` besides the case above.
- **Moves:** which refusal comes first, and that the new group applies from the first month that isn't closed.
- **A series:** an estimate's `basis` and `estimated_from`, and writing an index's digits.
- **The indexes:** the figures for prices that do change, `products`, the later estimated weights and
  `year_change`. So are finding a group's first month, handing its index the right means, and that the
  overall index leaves no month out.
- **Upgrades:** that closing a round records where an earlier release's months end. These tests build their
  rows by hand, and don't run an earlier release.
- **People:** who may add an account, give it a role or disable it, and who may read what. An analyst who
  adds an account knows its first password. That the routes hide prices is tested by playing two scenes
  with different prices, and comparing every reply that another collector gets.
- **The server:** reading and writing JSON, that the other routes accept valid requests, races, crashes,
  and that the code's few explicit panics aren't reached, as for a stored id that has no row.

Some scripts run the built server. test/readme.py runs the example above, and test/model.py compares three
made-up years with a plain model. test/largest.py runs the largest shop and group and then moves all of it,
and slow/largest.sh does that with every price rechecked. test/largest_basket.py runs the largest basket,
and test/overall.py reads the overall index of 5,000 products over 24 months in under a second.
