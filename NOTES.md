# Notes

## Open questions about the spec
- **Should an estimate follow a group that's still catching up, just after a move?** Every price rises once,
  from 400 to 480, in February. Chai is seen at 480, but Tea's only product is missing. Chai is then moved to
  Tea, and is missing in March, when the tea is 480. Its estimate follows Tea, as the ticket says, so it's 144,
  and stays there if Chai is replaced. Without the move it's 120, so this strains rule 12. Following the group
  that had the product's last regular price would give 120, but a moved product would then never be estimated
  from its new group until it had a regular price there.

## Rules that must always hold
1. A price that a collector reported is kept to the cent, and nothing changes or removes it.
2. An estimate is always marked as one, and never stands in for a price that was observed.
3. A smaller package at the same price is a price rise.
4. Switching to a replacement never moves the series by itself, whatever the replacement costs.
5. Nobody rechecks their own report.
6. Only the collector who holds a list or a recheck reports on it, and nobody can take it from them
   without an analyst until their claim lapses.
7. Once a month is closed, its figures never change, even across an upgrade. A series is linked as it's
   read, so a new way of linking has to begin from a recorded month.
8. If a series begins with a regular price and the regular prices in its groups never move, each regular
   price in it reads 100. The exception is from a replacement's first regular price on, if that has the
   same cents as its price before. And what an earlier release published stands, as do its means.
9. While no regular price moves, a group's index and the overall one read 100 in each month with no
   sale, whatever the weights, and whatever is added, moved, retired or replaced. Means that were saved
   before regular prices were used are the one exception.
10. Once an index has a point, that point never changes. An index is also worked out as it's read, so a
    new way of doing that has to begin from a recorded month too.
11. A product never counts in two groups in the same month.
12. Moving a product to another group is never a price change by itself.
13. If all prices move alike and no index has an estimated point, the overall index moves just as they do,
    whatever is moved.

## Other rules
- A price is 1 to 1,000,000,000 cents, so nothing is free. A size is 0.001 to 1,000,000, in at most
  three places. Names, addresses and descriptions take up to 200 bytes.
- A shop or a group has at most 2,000 products, not counting those that are retired.
- A month has begun once it has at UTC+14. No month can be skipped, but one can be closed by force with
  nothing collected. A round can't be withdrawn, even a first one in the wrong year.
- Collectors aren't shown earlier prices or sizes, on a list or on a recheck, though they can tell
  whether a recheck is due. Analysts are shown them, and may collect and recheck too.
- A group's median change uses only the products that were priced the month before too, and weren't
  unconfirmed then. It leaves out sales that began or ended, but not prices that are unconfirmed now. So
  after a month with nothing collected, changes are screened against no change.
- In a group's mean, a change counts for at most a factor of 10^18, which is as far apart as two unit
  prices can be. So do the means that it's divided by, taken together.
- If a group has two middle changes, a change has to be near both to escape a recheck. The same goes
  for a first price and two middle prices.
- When a product comes back after a gap, its series goes on from its last price, and the estimates in
  between aren't revised. A month of the gap counts as no change in its screening if the group had fewer
  than three changes then, or it closed before medians were saved.
- A recheck is withdrawn if later reports show that the change or the first price was ordinary, unless
  someone has claimed it or asked for it. There's at most one for a product in a month.
- If the second collector doesn't find the product, the first price stands, and it isn't an absence. If
  they find one that was reported missing, that ends its run of absences.
- If the original was never priced, its replacement's first price starts the series at 100, and isn't
  an estimate. In every other way it's a replacement's.
- A month in which nobody looked for a product neither counts as an absence nor ends a run of them.
- A request for a replacement ends if the product comes back. It doesn't hold up closing a round.
- A replacement that's named after the month's report is first priced in the next round. It stands even
  if a recheck then finds the original.
- A report is about whichever version is on the list when it's sent.
- A product that's added during a round is due in that round. One that has a report in the open round
  can't be retired until that closes. Its series ends with the last month that was closed by then.
- A product that's retired before the first round is in none, and its `retired_from` is the month in
  which that was done.
- A move applies to every month that isn't closed, so one before the first round applies to that round,
  whichever month it's for. A body that can't be read gets its 400 before any other refusal of a move.
- Whoever adds a person chooses their first password. There's no reset, and disabling is final, so
  someone who forgets their password needs a new account.
- Nobody can disable an admin, and disabling an analyst leaves the accounts that they added.
- A disabled collector's claims stay until they lapse or an analyst releases them.
- Any price starts a group's index, even one that's on sale or unconfirmed. It goes on after its last
  product is retired or moved, as an estimate.
- With sales, the overall index's first point isn't 100 if a product was on sale that month and had a
  regular price before.
- A basket may begin before the first round, or in a month that hasn't begun. It can be replaced until
  it applies to a closed month, but can't be withdrawn. An unknown group is refused before a closed month is.
