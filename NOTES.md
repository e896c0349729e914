# Notes
README.md explains the terms, and gives the main rules.

## Rules that must always hold
1. Every line of either estimate is in exactly one comparison group.
2. The scope, quantity and price differences add up to the gap between the estimates, to the cent.
3. A group is agreed only when both sides have offered the same amount for it as it now stands.
4. A supplement reopens the groups that it changes, and no others. A change in a measured quantity counts, whatever lump sums stand beside it.
5. A supplement never adds work that's already agreed a second time, even through a whole or a part, whenever that part was added.
6. A group is never invoiced for more than both sides have agreed, counting all of its earlier invoices that aren't void. So nothing invoiced for a part can be invoiced again for its whole, even in a race.
7. No invoice or void raises a claim's total past what its groups support, even when it races a supplement.
8. A claim's invoiced total is always the sum of its invoices that aren't void, so gathering and splitting never change it.
9. An invoice is voided at most once, even in a race, and a void takes money only from the groups that its items count in.
10. No estimate or supplement lowers a claim's total excess.
11. Only a claim's contractor, its adjuster and supervisors see it, and each side speaks only for itself.

## Other rules
### Areas and tasks
- The built-in bundles' percentages are placeholders. They move money between scope, quantity and price, and never change a gap.
- There are no taxes, overhead and profit, depreciation or deductibles. A supervisor can add a task for a charge that should be compared.
- A line covers several slopes or rooms only by being on a whole. The same task in any other area is taken to be other work, even if the areas overlap.
- An empty `covers` is refused, and a null one is taken as none, as a null `part_of` is. A new claim's `areas` refuse even a null `part_of`. A claim shows a whole's parts in the order that they were sent, no `covers` for another area, and no `part_of`.

### Figures and explanations
- A line's amount is rounded up from half a cent. A bundle's spare cents go to the parts that lost the most in rounding, or to the earlier of two that lost the same.
- A task's difference in price is worked out to a millionth of a dollar, and then rounded to the cent, away from zero at half a cent.
- A task's `contractor_quantity` and `insurer_quantity` are those of the measured lines, and are left out for a side that has none.
- Where both sides have measured lines, an explanation has one sentence for their unit prices and another for their lump sums, even if the two cancel out.
- An explanation gives a unit price to four places. If its figures don't account for which side is higher, it says that fractions of a cent do.
- An explanation names parts by their codes, in its last sentences, with one for each side.

### Groups and agreements
- A side's first estimate changes groups as a supplement does. Until it comes, all of the other side's work is a difference in scope.
- A new ref, description or unit alone doesn't change a group. Nor does a new price that comes to the same cents, though that can move a cent between quantity and price, or a lump sum of $0 for a task that the side already lists.
- A group whose lines are all withdrawn stays, and is open until it's agreed, as at zero, unless gathering or a split replaces it.
- Gathering makes no group for a part that had none, and doesn't change one that's already replaced.
- A replaced group keeps its `last_agreed`, and counts toward the claim's 5,000 groups. When it gets lines again it's in `changed_groups`, but not in `reopened_groups`.
- An offer needn't lie between the two estimates, and no report flags an agreement that's above both. Matching estimates still need both offers.
- A whole's agreement covers its tasks even in a part that has no lines. If a part is agreed by itself after a split, that takes the whole's place in that part alone.

### Invoices and reports
- An invoice is only refused as `claim_overbilled` if there's no other reason to refuse it, and its number stays free.
- Agreed work that isn't invoiced yet can make up for another group's excess. It's then a later invoice that's refused. The report of overbilling still has that excess.
- A void's amounts that count in one group are added up before they're checked. Its reason is kept as it's sent, even if it's only spaces.
- The report of open differences has the newest first among equal gaps.
- The report of uninvoiced work leaves out credits that are due, and reopened groups, even if a line of one cent reopened them. Such a group is then only an open difference, ranked by its gap.

### People
- A claim can't be handed to another adjuster or contractor. A supervisor can only replace an account's token.
- A supervisor can't act for a side with their own token. But they hand out every token, so they have to be trusted.
- People learn only this much of other claims. An adjuster who opens a claim is told if its number is taken, and ids count up across all claims, so their gaps show how many claims, groups, submissions and invoices there are.
- Claim numbers, invoice numbers and refs are compared exactly, with their case and any spaces. So `HU-1` and `hu-1` are different claims, and one loss can be opened twice.
- A side has no quota of its own. One can use all 500 of a claim's areas, so that the other can't add a room. Nothing limits claims or invoices, and a side's 500 supplements can store about 2 GB of lines.
