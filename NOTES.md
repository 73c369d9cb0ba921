# Notes

## Open questions about the spec
- **Should a sale price move the series?** It does here, since it's what a shopper pays. So if a
  product is last seen in a clearance sale, its estimates and its replacement go on from that low
  level. And if a replacement is first seen on sale, the end of that sale is a rise. Avoiding either
  would take the regular price, which the spec doesn't have collectors report.
- **What does the series do in the month of a switch?** The replacement has no earlier price, so that
  month is estimated from the group like any gap. The series is flat then only if the group is.
- **How surprising is an outlier, and how many absences are "repeated"?** We chose a factor of 1.25
  from the group's median change, and three absences.
- **Should a first price be rechecked?** It has no change to compare, so it's rechecked only on
  request. A slip in one shows up a month later, as a change that the second collector confirms.

## Rules that must always hold
1. A price that a collector reported is kept to the cent, and nothing changes or removes it.
2. An estimate is always marked as one, and never stands in for a price that was observed.
3. A smaller package at the same price is a price rise.
4. Switching to a replacement never moves the series by itself, whatever the replacement costs.
5. Nobody rechecks their own report.
6. Only the collector who holds a list or a recheck reports on it, and nobody can take it from them
   without an analyst until their claim lapses.
7. Once a month is closed, its figures never change.
