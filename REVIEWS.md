# Reviews

## 2027-01-07, of 6cf21ba: no bug found

### What was tried, on the built server
- 240 random markets of 16 months agreed with a model written for this review: the rechecks due after
  each report, every series, both kinds of index, and that no published point changed. They had tiny
  groups, prices on each threshold, moves, retirements, late replacements, empty months, baskets and kills.
- Upgrades in the middle of a round, from real builds of eddbe52 (linked through sales) and 737f4c4 (no
  moves), followed by moves. Published points stayed, and steady prices read 100.
- Strangers and collectors on analysts' routes, an analyst giving or disabling a higher role, odd numbers,
  months and text, pages of one item, and repeats with an `Idempotency-Key`, also across a restart.
- 300 moves, each racing two reports. A kill while busy lost no accepted report. A second server on the
  same data wouldn't start, and nor would one whose journal was cut in half or had a bit flipped.
- 20,000 products in 1,000 groups over 33 months: the overall index took 0.7 s, and a restart 3.5 s. In a
  group of 2,000 whose median kept flipping, the slowest report took 44 ms.
- Not tried: a claim lapsing after 48 hours, which only the project's own tests cover.

### For the owner to decide
Each of these follows the tickets' rules, so none counts as a bug, but each could hurt. The worst is first.
Months run from January, packages are 500 g, and an "e" marks an estimate.

1. **Splitting a group can take the overall index below 100 for good, though no price ever went below
   January's.** Coffee has three products at 400, Tea has none, and the basket is Coffee 600 and Tea 400.
   After January, two are moved to Tea, and the third stays at 400.
   - If both are 480 in February and 400 from March, the overall index is 100, 100e, 93.3333, 93.3333,
     with every price back where it began. The rise is dropped, and the fall is counted.
   - If one is 480 from February on, and the other is missing in February and then 400, it's 100, 100e,
     96.5148, 96.5148. No price ever fell. Without the move, Coffee reads 100, 109.5445, 106.2659.

   The ticket's case 4 asks that a new group's first month be left out, and NOTES.md says that its mean
   still counts across a gap. README.md's limits don't warn of either result. Should the overall index
   count that month?
2. **A slip in a first price stays in the published indexes, and not only in its series.** A group's two
   products are typed as 4000 and 400, so no recheck is due, and both are 400 after that. February's 400
   is rechecked and confirmed. The overall index is 100, 31.6228, 31.6228, with no mark. README.md gives
   this limit only for the series, which is 100, 10, 10. Should a first price with too few others be rechecked?
3. **A price that nobody confirmed becomes regular by being repeated.** One of four products at 400 is
   reported at 4000, and the recheck finds nothing. The same collector reports 4000 in March, and no
   recheck is due. The group's index is 100, 100, 177.8279, with no mark, and stays there if the product
   is then retired. Should a price be screened against the last regular one?
4. **A slip in a replacement's size moves its series for good.** After 400 and three absences, a
   replacement is typed as 600 for 50 g, and is unconfirmed: the round is closed by force, or the second
   collector disagrees. It's 600 for 500 g after that, and the series ends 100e, 10, 10. README.md's own
   example (300 on sale, 600 unconfirmed, 600) ends at 200, as it says. SPEC.md says that a switch never
   creates a price change. Should the exception for the same cents apply after an unconfirmed price?
5. **An emptied group holds the overall index back.** With the basket of item 1, Coffee's only product is
   moved to Tea, which has one of its own. Both then rise by 10%, and the overall index is 104e. It's marked,
   but the move gives no warning that a new basket is needed.
6. **An analyst can recheck their own report from a second account.** They get `own_report`, but can add
   a collector, log in with the password that they chose, and claim the recheck.

Also, NOTES.md allows names of 200 bytes, but a person's name of 65 letters gets `bad_name`.
