# Notes

## Open questions about the spec
- **Should a sale price move the series?** It does here, since it's what a shopper pays. So if a
  product is last seen in a clearance sale, its estimates and its replacement go on from that low
  level. And if a replacement is first seen on sale, the end of that sale is a rise. Avoiding either
  would take the regular price, which the spec doesn't have collectors report.
- **What does the series do in the month of a switch?** The replacement has no earlier price, so that
  month is estimated from the group like any gap. The series is flat then only if the group is.
- **How surprising is an outlier, and how many absences are "repeated"?** We chose a factor of 1.25
  from the group's median change, and three absences.
- **Should a first price be rechecked?** It has no change to compare, so it's rechecked only on
  request. A slip in one shows up a month later, as a change that the second collector confirms.

## Rules that must always hold
1. A price that a collector reported is kept to the cent, and nothing changes or removes it.
2. An estimate is always marked as one, and never stands in for a price that was observed.
3. A smaller package at the same price is a price rise.
4. Switching to a replacement never moves the series by itself, whatever the replacement costs.
5. Nobody rechecks their own report.
6. Only the collector who holds a list or a recheck reports on it, and nobody can take it from them
   without an analyst until their claim lapses.
7. Once a month is closed, its figures never change.

## Other rules
- A price is 1 to 1,000,000,000 cents, so nothing is free. A size is 0.001 to 1,000,000, in at most
  three places. Names, addresses and descriptions take up to 200 bytes.
- A shop or a group has at most 2,000 products, not counting those that are retired.
- A month has begun once it has at UTC+14. No month can be skipped, but one can be closed by force with
  nothing collected.
- Collectors aren't shown earlier prices or sizes, on a list or on a recheck, though they can tell
  whether a recheck is due. Analysts are shown them, and may collect and recheck too.
- A group's median and mean use only the products that were priced the month before too, and weren't
  unconfirmed then. The median also leaves out sales that began or ended.
- If a group has two middle changes, a change has to be near both to escape a recheck.
- A product that comes back after a gap is compared with its last price, and its index is worked out
  from that price. The estimates in between aren't revised. A month of the gap counts as no change in
  its screening if the group had fewer than three changes then, or the month has no saved median.
- A recheck is withdrawn if later reports show that the change was ordinary, unless someone has claimed
  it or asked for it. There's at most one for a product in a month.
- If the second collector doesn't find the product, the first price stands, and it isn't an absence. If
  they find one that was reported missing, that ends its run of absences.
- A gap that follows a product's own unconfirmed price is estimated from that price.
- A month in which nobody looked for a product neither counts as an absence nor ends a run of them.
- A request for a replacement ends if the product comes back. It doesn't hold up closing a round.
- A replacement that's named after the month's report is first priced in the next round.
- A product that's added during a round is due in that round. One that has a report in the open round
  can't be retired until that closes. Its series ends with the last month that was closed by then.
- Whoever adds a person chooses their first password. There's no reset, and disabling is final, so
  someone who forgets their password needs a new account.
- A disabled collector's claims stay until they lapse or an analyst releases them.
