# Reviews

## 2027-01-07, of 6cf21ba: no bug found

### What was tried, on the built server
- 240 random markets of 16 months agreed with a model written for this review: the rechecks due after
  each report, every series, both kinds of index, and that no published point changed. They had tiny
  groups, prices on each threshold, moves, retirements, late replacements, empty months, baskets and kills.
- Upgrades in the middle of a round, from real builds of eddbe52 (linked through sales) and 737f4c4 (no
  moves), followed by moves. Published points stayed, and steady prices read 100.
- Strangers and collectors on analysts' routes, an analyst giving or disabling a higher role, odd numbers,
  months and text, pages of one item, and repeats with an `Idempotency-Key`, also across a restart.
- 300 moves, each racing two reports. A kill while busy lost no accepted report. A second server on the
  same data wouldn't start, and nor would one whose journal was cut in half or had a bit flipped.
- 20,000 products in 1,000 groups over 33 months: the overall index took 0.7 s, and a restart 3.5 s. In a
  group of 2,000 whose median kept flipping, the slowest report took 44 ms.
- Not tried: a claim lapsing after 48 hours, which only the project's own tests cover.

### For the owner to decide
Each of these follows the tickets' rules, so none counts as a bug, but each could hurt. The worst is first.
Months run from January, packages are 500 g, and an "e" marks an estimate.

1. **Splitting a group can take the overall index below 100 for good, though no price ever went below
   January's.** Coffee has three products at 400, Tea has none, and the basket is Coffee 600 and Tea 400.
   After January, two are moved to Tea, and the third stays at 400.
   - If both are 480 in February and 400 from March, the overall index is 100, 100e, 93.3333, 93.3333,
     with every price back where it began. The rise is dropped, and the fall is counted.
   - If one is 480 from February on, and the other is missing in February and then 400, it's 100, 100e,
     96.5148, 96.5148. No price ever fell. Without the move, Coffee reads 100, 109.5445, 106.2659.

   The ticket's case 4 asks that a new group's first month be left out, and NOTES.md says that its mean
   still counts across a gap. README.md's limits don't warn of either result. Should the overall index
   count that month?
2. **A slip in a first price stays in the published indexes, and not only in its series.** A group's two
   products are typed as 4000 and 400, so no recheck is due, and both are 400 after that. February's 400
   is rechecked and confirmed. The overall index is 100, 31.6228, 31.6228, with no mark. README.md gives
   this limit only for the series, which is 100, 10, 10. Should a first price with too few others be rechecked?
3. **A price that nobody confirmed becomes regular by being repeated.** One of four products at 400 is
   reported at 4000, and the recheck finds nothing. The same collector reports 4000 in March, and no
   recheck is due. The group's index is 100, 100, 177.8279, with no mark, and stays there if the product
   is then retired. Should a price be screened against the last regular one?
4. **A slip in a replacement's size moves its series for good.** After 400 and three absences, a
   replacement is typed as 600 for 50 g, and is unconfirmed: the round is closed by force, or the second
   collector disagrees. It's 600 for 500 g after that, and the series ends 100e, 10, 10. README.md's own
   example (300 on sale, 600 unconfirmed, 600) ends at 200, as it says. SPEC.md says that a switch never
   creates a price change. Should the exception for the same cents apply after an unconfirmed price?
5. **An emptied group holds the overall index back.** With the basket of item 1, Coffee's only product is
   moved to Tea, which has one of its own. Both then rise by 10%, and the overall index is 104e. It's marked,
   but the move gives no warning that a new basket is needed.
6. **An analyst can recheck their own report from a second account.** They get `own_report`, but can add
   a collector, log in with the password that they chose, and claim the recheck.

Also, NOTES.md allows names of 200 bytes, but a person's name of 65 letters gets `bad_name`.

## 2027-01-07, of 15c2292: one bug
The code is the same as above, so this review looked elsewhere. Months run from January, packages are
500 g, each recheck finds what the first collector did unless it says otherwise, and an "e" marks an estimate.

### Bug: moving a product during a gap can count one rise twice in its series, for good
Coffee has Chai and one other product, and Tea has one. No round is closed by force.

| Month | The coffee | The tea | Chai |
|-|-|-|-|
| January | 400 | 400 | 400 |
| February | 480 | missing | missing, and moved to Tea after the round closes |
| March, April | 480 | 480 | missing |
| May, June | 480 | 480 | a replacement at 480 |

- **The right answer:** Chai's series is 120 from March on. Every price rose once, by 20%, and both groups'
  indexes are 120 from March. With the same reports and no move, its series is 120 from March whichever group
  it's in. The ticket and rule 12 in NOTES.md say that a move is never a price change by itself.
- **What the program did:** 100, 120e, **144e, 144e, 144e, 144**. June's point is marked as observed.
- **A fall can be lost in the same way.** If every 480 from March on is 400 instead, the series is 100, 120e,
  120e, 120e, 120e, 120, with every price back where it began. With no move it's 100 from March, in either group.
- **Splitting a group does it too.** If the tea begins in Coffee and is moved with Chai to an empty Tea, Chai's
  series again ends at 144, against 120 with no move.

This is the case in NOTES.md's open question, and the program does what's said there and in README.md. It
counts as a bug because that choice was made to keep rule 12, and here it breaks it. The other choice has
the jump that NOTES.md describes, so try a cure on both.

### What else was tried, with nothing found
- In scenes that weren't committed: claims on a list and a recheck lapsing after 48 hours, across a power
  failure and with the clock then set back. Also a full disk, and the minutes around a month's start at UTC+14.
- Odd names and passwords, sessions after a new password or a disabling, and `ADMIN_NAME` set to a collector's
  name. The passwords and the token that were searched for weren't in the data or the log.
- Spellings of `force` and `regular`, repeated and misspelt fields, and 9,600 damaged or borrowed cursors.
- 24 random histories that began on the first release (aa337c6), and were upgraded in mid-round through
  some of eddbe52, 0b1952e and 737f4c4. No published point changed. Going back to each of those three, it
  either refused to start or gave the same series.
- 40 closes that raced reports and baskets, SIGTERM while busy, the data reached through a link, and its
  folder swapped while in use, which got 503s.
- First rounds in the years 0 to 1969, README.md's example, and 1,000 groups priced yearly for 50 years,
  whose overall index took 0.8 s.

### For the owner to decide
These follow the tickets' rules, so they don't count as bugs. The worst is first.

1. **Splitting a group can count a rise twice in the overall index too.** Coffee has three products at 400,
   and is the whole basket. In February two are 480 and the third is missing. That one and another are then
   moved to an empty Tea, with a basket of Coffee 600 and Tea 400 from March. It returns at 480 in April.
   No price rose by more than 20%, but the overall index is 100, 120, 120e, 124.5814, 124.5814. Should the
   old group's means bridge the months before a move?
2. **A recheck that leaves out `on_sale` makes a sale price regular.** One of four products at 400 is
   reported at 160 on sale, and the second collector sends 160 without the field, which is optional. It isn't
   marked unconfirmed. If the product then goes and is replaced, its series stays at 40 and the group's
   regular index at 79.5271. Should a disagreement about a sale leave a price unconfirmed?
3. **One collector's repeated slip can outvote the right price.** Of three products at 400, one collector
   types two as 4, in dollars. Only the correct 400 is rechecked, and the overall index is published as
   4.6416, with no mark. Should a median that far from no change be questioned?
4. **A slip in a first price can stay although it was rechecked.** Beside three others at 400, a product opens
   at 4000 and is 400 after that. If the recheck finds nothing, its series is 100, 10, 10. If the second
   collector slips too and types 40, it's 100, 1000. README.md gives this limit only for a skipped recheck
   or a small group.
5. **After a gap, an unchanged price can be an outlier in a flat group.** Four products swap between 400 and
   420 each month, two up and two down. A fifth is 400, is missing for four months, and is rechecked when it
   returns at 400. The low and the high medians are multiplied up separately, so the band between them closes.

Also, a damaged `from` silently gives the first page again. And a figure that's exactly halfway can round
two ways: a group's only product going from 640 to 641 reads 100.1562 in its series, and 100.1563 in the index.
