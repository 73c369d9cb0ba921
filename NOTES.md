# Notes

## Rules that must always hold
1. A price that a collector reported is kept to the cent, and nothing changes or removes it.
2. An estimate is always marked as one, and never stands in for a price that was observed.
3. A smaller package at the same price is a price rise.
4. Switching to a replacement never moves the series by itself, whatever the replacement costs.
5. Nobody rechecks their own report.
6. Only the collector who holds a list or a recheck reports on it, and nobody can take it from them
   without an analyst until their claim lapses.
7. A closed month's figures never change, and nor does a point of a series or an index, even across an
   upgrade. Points are worked out as they're read, so a new way of doing that has to begin from a
   recorded month.
8. While no regular price moves, everything reads 100, whatever the weights, and whatever is added,
   moved, retired or replaced. For an index, that's in each month with no sale. For a series that begins
   with a regular price, it's at each regular price, and only the prices in its own groups need be steady.
   There are two exceptions: a series from a replacement's first regular price on, if that has the same
   cents as its price before, and whatever rests on the points or means that release 1 or 2 left.
9. A product never counts in two groups in the same month.
10. Moving a product to another group is never a price change by itself. For a group that's still
    catching up with a rise, see [Limits](README.md#limits) in README.md.
11. If all prices move alike and no index has an estimated point, the overall index moves just as they do,
    whatever is moved.

## Other rules
### Sizes
- A price is 1 to 1,000,000,000 cents, so nothing is free. A size is 0.001 to 1,000,000, in at most
  three places.
- A person's name takes up to 64 bytes. Other names, addresses and descriptions take up to 200 bytes.
- A shop or a group has at most 2,000 products, not counting those that are retired.

### People
- Whoever adds a person chooses their first password. There's no reset, and disabling is final, so
  someone who forgets their password needs a new account.
- Disabling someone leaves the accounts that they added, and their claims stay until they lapse or an
  analyst releases them.
- Collectors aren't shown earlier prices or sizes, on a list or on a recheck, though they can tell
  whether a recheck is due.

### Rounds and products
- A month has begun once it has at UTC+14. A round can be closed by force with nothing collected, but it
  can't be withdrawn, even a first one in the wrong year.
- A product that's added during a round is due in that round. One that has a report in the open round
  can't be retired until that closes. Its series ends with the last month that was closed by then.
- A product that's retired before the first round is in none, and its `retired_from` is the month in
  which that was done. One that's moved before it is in its new group for that round, whichever month
  it's for.
- A body that can't be read gets its 400 before any other refusal of a move.

### Screening and rechecks
- A group's median change uses only the products that were priced the month before too, and weren't
  unconfirmed then. It leaves out sales that began or ended, but not prices that are unconfirmed now. So
  after a month with nothing collected, changes are screened against no change.
- If a group has two middle changes, a change has to be near both to escape a recheck. The same goes
  for a first price and two middle prices.
- A month of a gap counts as no change in screening if the group had fewer than three changes then.
- A recheck is withdrawn if later reports show that the change or the first price was ordinary, unless
  someone has claimed it or asked for it. There's at most one for a product in a month.
- If the second collector doesn't find the product, the first price stands, and it isn't an absence. If
  they find one that was reported missing, that ends its run of absences.

### Replacements
- A month in which nobody looked for a product neither counts as an absence nor ends a run of them.
- A request for a replacement ends if the product comes back. It doesn't hold up closing a round.
- A report is about whichever version is on the list when it's sent. So a replacement that's named after
  the month's report is first priced in the next round. It stands even if a recheck then finds the original.
- If the original was never priced, its replacement's first price starts the series at 100, and isn't
  an estimate. In every other way it's a replacement's.

### Indexes and baskets
- In a group's mean, a change counts for at most a factor of 10^18, which is as far apart as two unit
  prices can be. So do the means that it's divided by, taken together.
- Any price starts a group's index, even one that's on sale or unconfirmed. It goes on after its last
  product is retired or moved, as an estimate.
- With sales, the overall index's first point isn't 100 if a product was on sale that month and had a
  regular price before.
- A basket may begin before the first round, or in a month that hasn't begun, and it can't be withdrawn.
  An unknown group is refused before a closed month is.
