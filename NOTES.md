# Notes

## Open questions about the spec
A series is linked when it's read, so a new way of linking would change closed months too, unless it
began from a given month. It's best to settle the first two before figures are published.

- **Should a sale at the time of a switch count for good?** A sale price moves the series, since it's
  what a shopper pays, and a replacement goes on from wherever the series stands. Say that every regular
  price is steady, and a sale is half off. The series ends at 50 if the original was last seen on sale,
  at 200 if the replacement is first seen on sale, and at 50 if the group's one other product is on sale
  in the month of the switch. The alternative is to link only prices that aren't on sale, which marks
  more months as estimates.
- **What does the series do in the month of a switch?** The replacement has no earlier price, so that
  month is estimated from the group like any gap. The series is flat then only if the group is. It goes
  on from the original's last price even if that was unconfirmed, so a tenfold slip that nobody
  rechecked leaves it at 1000 for good. The alternative is to go on from the last confirmed price.
- **How surprising is an outlier, and how many absences are "repeated"?** We chose a factor of 1.25
  from the group's median change, and three absences.
- **Should a report say which version it's about?** It's taken to be about the one on the list. If a
  list changes hands and back, a price that was noted for the original can be saved as the first of a
  replacement that the other collector named. The gap between the two then counts as a change a month
  later. The alternative is a new required field, and a refusal if it's out of date.
- **Who shuts out an admin?** Nobody can, since that takes a higher role. And disabling an analyst
  leaves the accounts that they added, whose first passwords they know. The alternatives are a higher
  role for the account in `ADMIN_NAME`, and making everyone change their first password.
- **Can a first round in the wrong year be undone?** No, and since no month can be skipped, each one up
  to the present then has to be opened and closed. The alternative is to let an analyst withdraw a round
  that has no reports.
- **May a collector see that a recheck is due?** They can, even of their own report, which tells them
  that the change was surprising. The alternative is to assign rechecks, and offer none.

## Rules that must always hold
1. A price that a collector reported is kept to the cent, and nothing changes or removes it.
2. An estimate is always marked as one, and never stands in for a price that was observed.
3. A smaller package at the same price is a price rise.
4. Switching to a replacement never moves the series by itself, whatever the replacement costs.
5. Nobody rechecks their own report.
6. Only the collector who holds a list or a recheck reports on it, and nobody can take it from them
   without an analyst until their claim lapses.
7. Once a month is closed, its figures never change.

## Other rules
- A price is 1 to 1,000,000,000 cents, so nothing is free. A size is 0.001 to 1,000,000, in at most
  three places. Names, addresses and descriptions take up to 200 bytes.
- A shop or a group has at most 2,000 products, not counting those that are retired.
- A month has begun once it has at UTC+14. No month can be skipped, but one can be closed by force with
  nothing collected.
- Collectors aren't shown earlier prices or sizes, on a list or on a recheck, though they can tell
  whether a recheck is due. Analysts are shown them, and may collect and recheck too.
- A group's median change uses only the products that were priced the month before too, and weren't
  unconfirmed then. It leaves out sales that began or ended, but not prices that are unconfirmed now. So
  after a month with nothing collected, changes are screened against no change.
- In a group's mean, a change counts for at most a factor of 10^18, which is as far apart as two unit
  prices can be. So do the means that it's divided by, taken together.
- If a group has two middle changes, a change has to be near both to escape a recheck. The same goes
  for a first price and two middle prices.
- A product that comes back after a gap is compared with its last price, and its index is worked out
  from that price. The estimates in between aren't revised. A month of the gap counts as no change in
  its screening if the group had fewer than three changes then, or it closed before medians were saved.
- A recheck is withdrawn if later reports show that the change or the first price was ordinary, unless
  someone has claimed it or asked for it. There's at most one for a product in a month.
- If the second collector doesn't find the product, the first price stands, and it isn't an absence. If
  they find one that was reported missing, that ends its run of absences.
- A gap that follows a product's own unconfirmed price is estimated from that price.
- A month in which nobody looked for a product neither counts as an absence nor ends a run of them.
- A request for a replacement ends if the product comes back. It doesn't hold up closing a round.
- A replacement that's named after the month's report is first priced in the next round. It stands even
  if a recheck then finds the original.
- A product that's added during a round is due in that round. One that has a report in the open round
  can't be retired until that closes. Its series ends with the last month that was closed by then.
- A product that's retired before the first round is in none, and its `retired_from` is the month in
  which that was done.
- Whoever adds a person chooses their first password. There's no reset, and disabling is final, so
  someone who forgets their password needs a new account.
- A disabled collector's claims stay until they lapse or an analyst releases them.
