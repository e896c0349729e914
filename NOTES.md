# Notes

## Rules that must always hold
1. Every line of either estimate is in exactly one comparison group.
2. The scope, quantity and price differences add up to the gap between the estimates, to the cent.
3. A group is agreed only when both sides have offered the same amount for it as it now stands.
4. A supplement reopens the groups that it changes, and no others.
5. A supplement never adds work that's already agreed a second time, even through a whole or a part, whenever that part was added.
6. A group is never invoiced for more than both sides have agreed, counting all of its earlier invoices that aren't void.
7. Only a claim's contractor, its adjuster and supervisors see it, and each side speaks only for itself.
8. No invoice or void raises a claim's total past what its groups support, even when it races a supplement.
9. A supplement that changes a measured quantity reopens its group, whatever lump sums stand beside it.
10. Gathering and splitting never change a claim's invoiced total, and nothing invoiced for a part can be invoiced again for its whole, even in a race.
11. A claim's invoiced total is always the sum of its invoices that aren't void.
12. An invoice is voided at most once, even in a race.
13. No estimate or supplement lowers a claim's total excess.
14. A void takes money only from the group that its items count in.

## Other rules
- The catalog gives each part of a bundle a percentage of its price, and every part covers the bundle's whole measurement. The built-in percentages are placeholders. They move money between scope, quantity and price, and never change a gap.
- A line covers several slopes or rooms only by being on a whole. The same task in any other area is taken to be other work, even if the areas overlap.
- An empty `covers` is refused, and a null one is taken as none, as a null `part_of` is. A new claim's `areas` refuse even a null `part_of`. A claim shows a whole's parts in the order that they were sent, no `covers` for another area, and no `part_of`.
- Gathering makes no group for a part that had none, and doesn't change one that's already replaced. After a split, a part's group stays replaced until it has a line.
- Only the submission that removes a whole's last line can split its work. So work that stayed gathered then is still gathered after a credit or a void brings it back to zero. A side can split it by listing a line on the whole and withdrawing that.
- A gathered group goes by its totals, so moving a quantity between its parts, or between them and the whole, isn't a change.
- A replaced group keeps its `last_agreed`, and counts toward the claim's 5,000 groups. When it gets lines again it's in `changed_groups`, but not in `reopened_groups`.
- An explanation names parts by their codes, in its last sentences, with one for each side.
- A line's amount is rounded to the nearest cent, and up from half a cent. A bundle's spare cents go to the parts that lost the most in rounding, or to the earlier of two that lost the same.
- A difference in measurement is valued at the price of the side that measured more, so the difference in price applies only to the quantity that both sides list.
- A task's difference in price is worked out to a millionth of a dollar, and then rounded to the cent, away from zero at half a cent.
- If the quantities are equal, any cent that comes from rounding counts as price.
- A task's `contractor_quantity` and `insurer_quantity` are those of the measured lines, and are left out for a side that has none.
- Where both sides have measured lines, an explanation has one sentence for their unit prices and another for their lump sums, even if the two cancel out.
- An explanation gives a unit price to four places. If its figures don't account for which side is higher, it says that fractions of a cent do.
- A day is 24 hours, as for drying equipment.
- A side may have several lines for one task in an area, until that task is agreed there. After that it can't gain one, unless it had none, even while the group is reopened or replaced. A line on a whole counts as one in each part.
- A repeat is found only by counting lines. So a side may double an agreed line's quantity, or swap a small line for a copy of a large one, which reopens the group. And if a group is agreed before a side has listed one of its tasks, that side can't list it as two lines, even in its first estimate.
- Agreeing on a group covers every task that either side lists in it. For a whole's group that's in each part, even one with no lines, and in place of any earlier agreement there. If a part is agreed by itself after a split, that takes the whole's place in that part alone.
- A group changes when a side's measured quantity, its measured amount or the total of its lump sums for a basic task does, or a side gains or loses one, even if it's free. A new ref, description or unit alone isn't a change, and nor is a new price that comes to the same cents, though that can move a cent between quantity and price. Nor is a lump sum of $0 for a task that the side already lists.
- A change also clears the offers on a group that wasn't agreed yet.
- A side's first estimate changes groups as a supplement does. Until it comes, all of the other side's work is a difference in scope.
- An offer needn't lie between the two estimates, and no report flags an agreement that's above both. Matching estimates still need both offers.
- An agreement can't be withdrawn, except by a supplement that changes its group.
- An agreement doesn't stand while its group is reopened. What was invoiced stays invoiced unless it's voided, and nothing more can be until both sides agree again. If they then agree on less than was invoiced, a credit is due.
- A group whose lines are all withdrawn stays, and is open until it's agreed, as at zero, unless gathering or a split replaces it.
- An invoice can't be changed or deleted, but the contractor can void all of it, once and for good. Its number stays taken. A credit is only taken when one is due.
- Voiding a credit raises what's invoiced, so it's only taken where a new invoice for that much would be: the group is agreed, has that balance, and the claim supports it. A reopened group's last agreement doesn't count. That goes for an invoice that credits moved work and bills its new area too.
- An invoice that has been partly credited isn't voided if that would leave a group invoiced for less than nothing. Its credit usually can't be voided first either, so both stay until the sides agree on more. One request can't void the two together.
- A void's reason is kept as it's sent, even if it's only spaces.
- A void takes each amount from the group that it now counts in, which is the whole's if it has moved there. Amounts that count in one group are added up before they're checked.
- What moved to a whole stays there after a split, where credits have cancelled it. So neither that invoice nor those credits can be voided while the work is split, even if the part has been invoiced again.
- An invoice is only refused as `claim_overbilled` if there's no other reason to refuse it, and its number stays free.
- The limit is on the claim's total, so agreed work that isn't invoiced yet can make up for another group's excess. It's then a later invoice that's refused.
- Gathering adds up the excesses that the parts had before that submission. One part's balance doesn't make up for another's excess, and the whole's is greater if the contractor asks for less than that leaves.
- Supplements and offers are never refused because of an excess, so they can leave a claim invoiced for more than its groups support.
- A task can't be changed or deleted, and nor can an area.
- The report of open differences has every group that's open or reopened, newest first among equal gaps. The report of uninvoiced work leaves out reopened groups, even if a line of one cent reopened them, and credits that are due. The report of overbilling goes by each group's own excess, even if the claim's other groups make up for it.
- There are no taxes, overhead and profit, depreciation or deductibles. A supervisor can add a task for a charge that should be compared.
- A claim can't be handed to another adjuster or contractor. A supervisor can only replace an account's token.
- A supervisor can't act for a side with their own token. But they hand out every token, so they have to be trusted.
- People learn only this much of other claims. An adjuster who opens a claim is told if its number is taken, and ids count up across all claims, so their gaps show how many claims, groups, submissions and invoices there are.
- Claim numbers, invoice numbers and refs are compared exactly. So `HU-1` and `hu-1` are different claims, and one loss can be opened twice.
- A side has no quota of its own. One can use all 500 of a claim's areas, so that the other can't add a room. Nothing limits claims or invoices, and a side's 500 supplements can store about 2 GB of lines.
