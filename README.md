# Price Collectors' Rounds

An HTTP service for a consumer price index team. Each month, collectors claim a shop's list and report
what's on the shelf. The service sends surprising prices to a second collector, asks for a replacement
when a product has gone, and gives analysts a linked series for each product, an index for each group
and a weighted one overall.

## Running it

    stet build
    ADMIN_NAME=boss ADMIN_PASSWORD='a long password' tmp/main

It listens on `HOST` and `PORT` (127.0.0.1:8080), and keeps its data in the folder `DATA` (./data).
The two `ADMIN_` settings create the first account. In another shell, this follows a bag of coffee that
shrinks:

```sh
call() { curl -s "127.0.0.1:8080$2" -H "Authorization: Bearer $1" ${3:+--json "$3"}; echo; }
field() { sed "s/.*\"$1\":\"\([^\"]*\)\".*/\1/"; }
log_in() { curl -s 127.0.0.1:8080/login --json "$1" | field token; }

boss=$(log_in '{"name":"boss","password":"a long password"}')
call $boss /people '{"name":"ann","password":"another password","role":"collector"}'
ann=$(log_in '{"name":"ann","password":"another password"}')
shop=$(call $boss /shops '{"name":"Corner Shop","address":"1 High Street"}' | field id)
group=$(call $boss /groups '{"name":"Coffee","unit":"g"}' | field id)
beans=$(call $boss /products '{"shop":"'$shop'","group":"'$group'","description":"Beans"}' | field id)

round() {
  call $boss /rounds '{"month":"'$1'"}'
  call $ann /rounds/$1/lists/$shop/claim '{}'
  call $ann /rounds/$1/reports/$beans "$2"
  call $boss /rounds/$1/close '{}'
}
round 2026-01 '{"price_cents":799,"size":500}'
round 2026-02 '{"price_cents":799,"size":450}'
round 2026-03 '{"missing":true}'
call $boss /products/$beans/series  # 100.0000, 111.1111, and then 111.1111 as an estimate
call $boss /baskets '{"from":"2026-01","weights":{"'$group'":600}}'
call $boss /index                   # the same figures, since that's all there is in the basket
```

## How it works
- **Rounds** go month by month, one at a time. The first may be in any month that has begun.
- **A claim** on a list or a recheck lasts 48 hours, and claiming again renews it.
- **A report** is `{"price_cents": 799, "size": 500, "on_sale": true}` or `{"missing": true}`. The size
  is in the group's unit, and `on_sale` may be left out. A report is final: to put a slip right, ask
  for a recheck.
- **An outlier** is a change in unit price that differs from its group's median change by a factor of
  more than 1.25, or 2 where a sale beginning or ending explains it. Until the group has three changes,
  the median is taken to be no change. A change across a gap is compared with the medians of all the
  months that it covers, multiplied together. A change to over three times, or under a third, is always
  an outlier, whatever its group did, and across any gap.
- **Screening treats an earlier unconfirmed price as a gap.** A price is compared with its version's latest
  that wasn't unconfirmed, and is screened as a first price if there's none.
- **A first price** has no change to screen. A replacement's is always an outlier. A product's is one if
  its unit price is over three times, or under a third of, the median of all its group's unit prices
  that month, including its own. That takes three prices.
- **An outlier is rechecked,** by anyone but the first collector. Both reports are kept, and the second
  price counts.
- **A price is `unconfirmed`** if its recheck wasn't done or didn't find the product, or if it's still
  an outlier and the two collectors disagree on its cents, its size or whether it's on sale. Leaving out
  `on_sale` means that it isn't. A price is **regular** if it's neither unconfirmed nor on sale.
- **A group's mean** for a month is geometric. It uses each product that has a regular price then, and
  an earlier one of the same version. It counts the change in unit price since the latest of those,
  divided by the group's means for the months in between (see Moving a product). With no such product,
  it's no change.
- **Three absences in a row** put `needs_replacement` on the shop's list. The list's holder names a
  replacement, and the product's next report is about that.
- **A series** starts at 100 and follows the unit price through the closed months, including sale and
  unconfirmed prices. Each point has a `basis`. If that's `missing`, `not_collected` or `replacement`,
  the point is `estimated`. Only the index is ever estimated, and never a price.
- **An estimate** is the index at the series' latest regular price, or at its first point if it has
  none, times one group's mean for each month since. That's the group that the product was in during the
  month after that point. `estimated_from` counts the products in that group's mean for this month.
- **A replacement's first price** has the basis `replacement`, and so does its first regular price. But
  if that has the same cents as its previous price, it's an observed change, so a smaller package is
  still a rise.

### Moving a product
An analyst can move a product to another group with the same unit, any number of times, during a round
or between rounds. It keeps its id, shop, description, reports and absences, and baskets stay as they are.

- **In every month that isn't closed,** it's screened with its new group, and counts in that group's mean and
  index. Closed months read as they did.
- **Its estimates** follow the new group if it had a regular price, or its first point, in the latest closed
  month. Otherwise they stay with the group that they were following, until its next regular price.
- **Its next price** is compared with its earlier ones as usual. Months in between use the
  new group's medians and means if they're after that group's first point. The others use those of the
  group in which it had the earlier price.
- **A group that had no price before** can have a mean in its first month, and then starts a month earlier
  (see Indexes). So a change in the month of a split counts like any other.
- **The answer** is the first of these that applies: 404 for an unknown product, 400 `unknown_group`,
  409 `retired`, 200 if it's in that group already, 409 `different_unit`, 409 `already_reported` if it
  has a report in the open round, and 409 `too_many_products` if the group has 2,000. Otherwise it's
  moved, and the answer is 200 with the product.

### Indexes
An index is `{"points": […]}`, with a point for each closed month from its start. It counts sale prices,
and `?regular=true` gives the **regular index**, which doesn't.

- **A group's regular index** starts at 100 in the first month in which the group has a price, and is
  then multiplied by the group's mean for each month. If that first month's mean with sales has a product,
  which takes a move, both of its indexes start in the month before, and get two points at once.
- **With sales,** it's the regular index of the month before, times a mean that's worked out as the
  group's is, except that this month's price may be on sale. The earlier price still has to be regular.
- **A group's point** has `month`, `index`, `products` (how many are in the mean that it used) and
  `estimated`, which is true if there are none.
- **A basket** is `{"from": "2026-01", "weights": {"<group id>": 600}}`, with 1 to 1,000 groups and whole
  weights from 1 to 1,000,000. It applies until the next basket's month, and a new one with the same
  `from` replaces it. Once the overall index has a point, a `from` that isn't after the latest closed
  month gets a 409, `month_closed`.
- **The overall index** starts in the first closed month that a basket applies to, where its regular
  index is 100. That's the basket's **link month**, and a later basket's is the month before its `from`.
  Each group's index is divided by its regular index in the link month, and the weighted arithmetic mean
  of those is multiplied by the overall regular index then. Before its start, a group counts as 100.
- **An overall point** has `month`, `index`, `basket` (its `from`), `estimated_weight` and `estimated`,
  which is true if that's above 0. It's the weight of the groups that have no point that month, or one
  whose `products` is 0.
- **In both,** the first point is never estimated, and its `products` or `estimated_weight` is 0. A point
  with one twelve months before it has `year_change`, in percent. Figures are written to four places,
  and worked out from unrounded ones.

### Limits
- A slip in a first price stays in the series unless a recheck puts it right, and in the indexes too if it
  passed as regular. One that's within the factor of three, or in a group with under three prices, is
  rechecked only on request. So 4000 and then 400 reads 100, 10.
- An emptied group counts as no change, in a basket and in the estimates that follow it.
- After a month with no mean, a group is catching up: its next mean has the change for both months, since
  nobody knows in which of them an unseen price rose. A product that's moved or newly added to that group
  may have shown the change already. If it goes missing, its estimate counts the change again, and if it's
  priced, it holds the mean back. So both its series and the group's index can be off. Say that every price
  goes from 400 to 480 in February, when Tea's only product is missing, and that Chai is then moved to Tea.
  If Chai is missing in March, its series reads 100, 120, 144 (an estimate), 120. Tea's index ends at
  109.5445 either way, and not at 120.
- A change in regular price during a product's final sale, or during a replacement's opening sale, is
  only estimated.
- A replacement's first regular price is an observed change if it has the cents of the price before,
  even where that wasn't its first. So 300 on sale, then 600 whose recheck finds nothing, then 600 again,
  leaves its series at 200 for good.
- Only a replacement joins again at its first regular price. So an original that opens at half off reads
  200 from then on.
- One basket covers the past, and it's final. The first basket from a closed month gives the overall
  index its points at once, and then no closed month takes another, even to put a wrong weight right.

### Upgrading from any earlier release
Take a backup first, since no earlier release will start on data that this one has written.

Months that it closed read as before. A group with a price in one of them keeps its start, and no index
counts a mean from that group's first month. Their estimates follow whichever group the product was in each
month, and a disagreement about a sale leaves none of their prices unconfirmed.

- **A round that's open at the upgrade** closes by today's rules for a group's start and for estimates.
  A report that's already in keeps the earlier price, means and medians that it was compared with, and a
  recheck that's already done isn't held to agree on a sale. The factor of three applies to a group from
  its next report, or from when one of its rechecks is asked for, claimed, released or done.
- **A gap that's open at the upgrade** keeps the means that its estimate has counted so far. Later months
  follow the one group that today's rule gives. So a rise can still count twice in that gap, if the product
  was moved during it and a month was then closed before the upgrade.

### Upgrading from a release without indexes
Months that it closed have their points at once, and the first basket may cover them.

### Upgrading from the release that linked through sales
Months that it closed read exactly as before. In those, an estimate goes on from the month before, and
only a replacement's very first price is estimated. Later months go on from them, and use their saved
means as they are.

A round that's open at the upgrade is linked by the new rules. Each group keeps the outliers and the
mean that it had until its next report, or until one of its rechecks is asked for, claimed, released or
done. Both are then worked out by the new rules, except that a report from before the upgrade counts in
the mean only if its product had a regular price the month before.

The indexes use that release's saved means as they are too. Those took in sales, and left out a product
after a gap. So an index can be off 100 in and after its months, though no regular price has moved.

## Routes
Send the login's `token` as a bearer token. Roles are `collector` (0), `analyst` (1) and `admin` (2),
and each may do all that a lower one may. Lists take `limit` and `from`, and return `items` and `next`,
which is the next page's `from`. Errors look like `{"error": "not_claimed", "message": "…"}`. A report
or other write that may be retried can carry an `Idempotency-Key` header.

| Route | Who | What |
|-|-|-|
| `POST /login`, `GET /healthz` | anyone | Log in with `name` and `password`; check readiness |
| `POST /logout`, `POST /password` | collector | The latter takes `old_password` and `password` |
| `POST /people`, `GET /people` | analyst | `name`, `password`, and a `role` up to their own |
| `POST /people/:id/disable` | analyst | Shut out someone of a lower role |
| `POST /shops` | analyst | `name`, `address` |
| `POST /groups`, `GET /groups` | analyst | `name`, and a `unit` of `g`, `ml`, `m` or `piece` |
| `POST /products`, `GET /products` | analyst | `shop`, `group`, `description` |
| `POST /products/:id/retire` | analyst | Stop following it |
| `POST /products/:id/move` | analyst | File it under another `group` |
| `GET /products/:id/series` | analyst | Its linked series |
| `GET /products/:id/reports` | analyst | All that was reported, including this month |
| `GET /groups/:id/index`, `GET /index` | analyst | A group's index; the overall one. Both take `?regular=true` |
| `POST /baskets`, `GET /baskets` | analyst | `from`, `weights`; the baskets, latest month first |
| `GET /replacements` | analyst | The products that need one |
| `POST /rounds` | analyst | Open a `month`, such as `2026-01` |
| `POST /rounds/:month/close` | analyst | Close it for good. With reports or rechecks due, add `?force=true` |
| `GET /shops`, `GET /rounds` | collector | The shops; the rounds, latest first |
| `GET /rounds/:month/lists` | collector | Each shop's progress, and who has claimed it |
| `GET /rounds/:month/lists/:shop` | collector | The shop's products |
| `POST`, `DELETE /rounds/:month/lists/:shop/claim` | collector | Claim or release. An analyst can release anyone's |
| `POST /rounds/:month/reports/:product` | list's holder | A report |
| `POST /rounds/:month/replacements/:product` | list's holder | The replacement's `description` |
| `GET /rounds/:month/rechecks` | collector | The rechecks that are due |
| `POST /rounds/:month/rechecks/:product` | its reporter, analyst | Ask for a recheck |
| `POST`, `DELETE /rounds/:month/rechecks/:product/claim` | collector | Claim or release, as for a list |
| `POST /rounds/:month/rechecks/:product/report` | recheck's holder | The second report |

## What's proved, and what's tested
The proofs trust the libraries, such as the store's. They say nothing of a request that panics, which
gets a 500. In src/, no position in a list, conversion or value of a limited type can be out of range. But
the code has a few explicit panics, as for a stored id that has no row, and it's only tested that those
aren't reached.

Two gaps apply throughout:
- **Working out a group's means and medians is only tested.** The proofs take them as given. So it's
  only tested that a mean counts the right products, leaves out sales, unconfirmed prices and switches,
  and shows no change while regular prices are steady, whatever is moved.
- **The proofs are about accounts, and not people.** Who may add an account, give it a role or disable
  it is only tested. An analyst who adds an account knows its first password, and could recheck their own
  report from it.

**Proved of every route,** and also checked at each write:
- A saved report is never changed or removed.
- A report is saved under the name of whoever holds its list or recheck, and only an analyst can take
  away a claim that hasn't lapsed.
- A claim that's taken or renewed is in its maker's name, and is set to last 48 hours.
- No account claims or reports on the recheck of its own report.
- A month's reports are about the version of the product that was on the list when the first was made.
- A round opens only after the latest has closed. A closed round is never reopened, and its reports and
  its groups' means and medians never change.
- The first month that's linked through regular prices (see Upgrading) is recorded once, while it's open.
  So is the first that has today's rules for a group's start and for a moved product's estimates.
- A product keeps its shop and its earlier descriptions, and a group keeps its unit. A product is retired
  only once, and never from a month that's closed.
- A product keeps the group that it had in each closed month. It's moved only within its unit, and not
  once it's retired or has a report in the open round.
- A product's reports for a month are filed under one group for good, which is the one that it was in
  when the first was made.
- Only an analyst adds shops, groups and products, moves or retires products, and opens or closes rounds.
- Only an analyst changes a basket. Once one applies to a closed month, a basket can be added, changed
  or removed only if it begins after the latest closed month.
- A product is replaced only once its count of absences is at least three, by whoever holds its list in
  the open round.

**Proved of the two routes that take a report,** from the request as the library has read it:
- What's saved is the cents, size and sale that were sent, or the absence, under the month and product
  in the path.
- The step that saves it accepts every report that's due, from whoever holds the work.
- A first report adds one to the count of absences, or clears it if it has a price. What a recheck does
  to the count is only tested.
- A second report is saved so that, if it's an outlier, its price is confirmed exactly when both collectors
  gave the same cents, size and sale.

**Proved of the step that saves a move:**
- It's accepted exactly when "Moving a product" allows it. Which refusal comes first is only tested.
- The product is then in the group that was asked for, and nothing else changes but its record of earlier
  groups. That the new group applies from the first month that isn't closed is only tested.

That a move is never a price change is proved only of the step from one observed price to the next in
a series, below. Estimates and indexes rest on the groups' means, so for those it's only tested. So is
the rule that the overall index follows prices that all move alike, if no index has an estimate.

**Proved of a series,** for any stored rows, up to the point where it's written as JSON:
- It has a point for each round from the first price on, until one is open or the product is retired.
- A point has that month's reported cents, size and sale, which are the second collector's if they found
  a price, and the description that was looked for. If no price was reported, it has none.
- The index starts at 100. A later point is marked as an estimate in just three cases: it has no price,
  it has a replacement's first price, or it has a replacement's first regular price and the cents differ
  from its price before. Which `basis` an estimate is given, and its `estimated_from`, are only tested.
- Any other price moves the index by exactly the change in unit price since the last, across any gap. So
  a smaller package at the same price raises it, though a tiny rise may not show in four places.
- An estimate is exactly the index at the latest regular price, or else at the first point, times the
  stored mean for each month since, whatever a replacement costs. Those means are all of one group, which
  is the one that the product was in during the month after that point.
- Months that were closed by an earlier release follow its rules instead, as given under Upgrading. That
  closing a round records where those end is only tested.
- While a product's regular unit price is steady and its groups' means show no change, each regular price
  and each estimate reads exactly 100, whatever its sales, unconfirmed prices, gaps, switches and moves.
  The series has to begin with a regular price, and have no months that were linked through sales. It may
  not read 100 once a replacement's first regular price has the same cents as its price before (see Limits).
- An index is rounded to the nearest ten-thousandth. Writing its digits is only tested.

**Proved of the indexes,** before their figures are rounded and written:
- If no group's mean has ever shown a change, each point of the overall regular index is exactly 100,
  whatever the baskets and their weights. So is the index with sales, in a month in which no group's mean
  with sales shows a change either. That this is so of a month with no sale is only tested.
- The same goes for the step that chains a group's means into its index, and its first point is always
  100. Finding its first month and handing it the right means are only tested.
- The overall index has only closed months, and its first point has no estimated weight. That it leaves
  no month out is only tested.
- The step that finds a month's basket gives the latest that has begun by then.
- The step that saves a basket accepts it exactly when its groups are known and its month is allowed, as
  above. It saves the weights that it's given, and leaves the other baskets alone.

The figures for prices that do move are only tested, as are `products`, the other estimated weights and
`year_change`.

**That a published point never changes** is only tested, for a series and for an index. What's proved is
that closed months keep their reports, means and groups, and that their weights can't change once the
overall index has a point.

**Proved of what collectors are shown:** changing the prices and sizes in any month's reports makes no
difference to a shop's list, its summary, their refusals, or the details of a recheck. The proof is of
the functions that build those, and doesn't cover which rechecks are offered, or timing. The routes are
tested by playing two scenes with different prices, and comparing every reply that another collector
gets.

**Also proved:** a change is an outlier by just the factors above, given the group's median and the
product's earlier price. So a tenfold change in just its cents or its size is one, whatever the median.
A first price is an outlier by just its own rule, given its median. Finding the earlier price, skipping
unconfirmed ones, carrying medians across a gap and telling that a price is a first one are only tested.

**Only tested,** besides the above: reading and writing JSON, when a recheck is due, which other prices are
`unconfirmed` and so aren't regular, who may read what, that the other routes accept valid requests,
races and crashes. The tests of the upgrades build their rows by hand, and don't run an earlier release.
test/model.py compares three made-up years with a plain model. test/largest.py runs the largest shop and
group and then moves all of it, and slow/largest.sh does that with every price rechecked.
test/largest_basket.py runs the largest basket, and test/overall.py reads the overall index of 5,000
products over 24 months in under a second.
