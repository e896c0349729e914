# Notes

## Open questions
SPEC.md is a brief, so each of these was decided here. The owner may want another answer.

1. **How is a one-line roof compared with separate tasks?** The catalog gives each part of such a bundle a percentage of its price, and every part covers the bundle's whole measurement. The built-in percentages are placeholders, which an estimator should look at. They move money between scope, quantity and price, and never change a gap.
2. **Can one line cover several slopes or rooms?** No, since a line belongs to exactly one group. If a contractor won't price by slope, both sides have to use one area for the whole roof. The service can't tell that two areas overlap.
3. **At whose price is a difference in measurement valued?** At that of the side that measured more. The difference in price then applies only to the quantity that both sides list.
4. **Does an agreement stand while its group is reopened?** No. What was invoiced stays invoiced, and nothing more can be until both sides agree again. If they then agree on less than was invoiced, a credit is due.
5. **Are there taxes, overhead and profit, depreciation or deductibles?** No. A supervisor can add a task for a charge that should be compared.
6. **Can a claim be handed to another adjuster or contractor?** Not yet.

## Rules that must always hold
1. Every line of either estimate is in exactly one comparison group.
2. The scope, quantity and price differences add up to the gap between the estimates, to the cent.
3. A group is agreed only when both sides have offered the same amount for it as it now stands.
4. A supplement reopens the groups that it changes, and no others.
5. A supplement never adds work that's already agreed a second time.
6. Nobody is invoiced for more than was agreed, or twice for the same work.
7. Only a claim's contractor, its adjuster and supervisors see it, and each side speaks only for itself.
