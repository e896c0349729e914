# Reviews

## 2027-01-09, at 35af8ac
**No bug found.** I read the code, and ran two copies of the built server on one database.

### What I tried
- 500 random claims of 120 steps each, with supplements, agreements, invoices, credits, gathering, splitting and about 11,500 voids, against a model of my own that follows each item from group to group. Every claim's total and every group's `invoiced` matched. The only differences were in which voids were taken, or their codes, as in item 3 below.
- Voids by strangers and under another claim, reused keys, odd reasons, ids, amounts and refs, paging, and an old token on the other copy.
- Twelve callers at once on three claims, and reading a group while it was being revised. No invoice was voided twice, no reply was torn, and none was a 500.
- Killing a copy during a large void, and retrying on the other. It was voided once.
- Invoices of 3,980 items, and voids of 1,996 items that had moved to a whole, at up to the largest agreed amounts. Each took under 3 s. After 8,000 invoices on one group, a void took under 0.1 s.

I didn't try upgrading a database from an earlier build.

### For the owner to decide
NOTES.md or README.md names each of these, so none counts as a bug. I saw each happen, and each could hurt a user. The worst is first.

1. **A contractor can bill moved work twice, with nothing more from the adjuster.** North is agreed and invoiced at $6,000. Both sides move the line to south and agree on $6,000, and an invoice for that is refused as `claim_overbilled`. The contractor lists the line on north again, invoices south, and withdraws the line. Now $12,000 is invoiced on a $6,000 estimate. The report of overbilling does show it.
2. **A credit can leave a mistaken invoice impossible to void** (the two open questions). I-1 is $5,800, the sides agree again on $5,500, and the contractor credits $300. Voiding I-1 gets `already_credited`, and voiding the credit gets `beyond_balance`. Once the group is reopened, the credit gets `not_agreed`, even with offers of $7,000 and $6,500, though the ticket says that groups needn't still be agreed. An invoice that credits moved work and bills its new area, as README.md suggests, gets `beyond_balance` too, so a typing mistake in it can't be voided.
3. **After a split, voiding an old invoice can take the money from a new one.** North has I-1 and I-2, of $3,000 each, and a credit of $3,000. The work is gathered, the roof is agreed at $0 and credited $3,000, and the work is split. North is agreed at $6,000, and I-3 bills all of that. Voiding I-1 gets `group_replaced`, but voiding I-2 is taken, because it and the first credit cancel out. North then shows $3,000 invoiced and $3,000 to bill. Voiding I-3, which was never credited, gets `already_credited`. The claim's total is still the sum of its invoices.
4. **One line of $0 on a whole undoes its parts' agreements, and withdrawing it doesn't always separate them again.** North is agreed, with $100 invoiced. The adjuster swaps its line for one of $0 on the roof, and then swaps back. North stays `replaced` and the roof's group is open, even after the $100 is voided.
5. **A slope that one side leaves out counts as quantity, once the work is gathered.** The contractor lists $3,600 of shingles on each of two slopes, and the insurer on one. The totals have $3,600 of quantity and no scope. Only the task's explanation names the slope.
6. **A side's first estimate can be refused as a repeat.** The sides agree on the adjuster's shingles before the contractor has an estimate. One with 8 sq at $300 and 4 sq at $350 on that slope then gets `repeats_agreed_work`. Yet a side that has one line may double its quantity, which only reopens the group.
7. **Numbers that look the same are different.** `I-1`, `i-1` and `I-1 ` with a space are all taken as invoices of one claim, and a claim can be opened twice with its number in another case.
8. **One side can use all 500 areas.** The other's new attic then gets `too_many_areas`, and no area can be deleted.
