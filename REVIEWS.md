# Reviews

## 2027-01-09, at 35af8ac
**No bug found.** I read the code, and ran two copies of the built server on one database.

### What I tried
- 500 random claims of 120 steps each, with supplements, agreements, invoices, credits, gathering, splitting and about 11,500 voids, against a model of my own that follows each item from group to group. Every claim's total and every group's `invoiced` matched. The only differences were in which voids were taken, or their codes, as in item 3 below.
- Voids by strangers and under another claim, reused keys, odd reasons, ids, amounts and refs, paging, and an old token on the other copy.
- Twelve callers at once on three claims, and reading a group while it was being revised. No invoice was voided twice, no reply was torn, and none was a 500.
- Killing a copy during a large void, and retrying on the other. It was voided once.
- Invoices of 3,980 items, and voids of 1,996 items that had moved to a whole, at up to the largest agreed amounts. Each took under 3 s. After 8,000 invoices on one group, a void took under 0.1 s.

I didn't try upgrading a database from an earlier build.

### For the owner to decide
NOTES.md or README.md names each of these, so none counts as a bug. I saw each happen, and each could hurt a user. The worst is first.

1. **A contractor can bill moved work twice, with nothing more from the adjuster.** North is agreed and invoiced at $6,000. Both sides move the line to south and agree on $6,000, and an invoice for that is refused as `claim_overbilled`. The contractor lists the line on north again, invoices south, and withdraws the line. Now $12,000 is invoiced on a $6,000 estimate. The report of overbilling does show it.
2. **A credit can leave a mistaken invoice impossible to void** (the two open questions). I-1 is $5,800, the sides agree again on $5,500, and the contractor credits $300. Voiding I-1 gets `already_credited`, and voiding the credit gets `beyond_balance`. Once the group is reopened, the credit gets `not_agreed`, even with offers of $7,000 and $6,500, though the ticket says that groups needn't still be agreed. An invoice that credits moved work and bills its new area, as README.md suggests, gets `beyond_balance` too, so a typing mistake in it can't be voided.
3. **After a split, voiding an old invoice can take the money from a new one.** North has I-1 and I-2, of $3,000 each, and a credit of $3,000. The work is gathered, the roof is agreed at $0 and credited $3,000, and the work is split. North is agreed at $6,000, and I-3 bills all of that. Voiding I-1 gets `group_replaced`, but voiding I-2 is taken, because it and the first credit cancel out. North then shows $3,000 invoiced and $3,000 to bill. Voiding I-3, which was never credited, gets `already_credited`. The claim's total is still the sum of its invoices.
4. **One line of $0 on a whole undoes its parts' agreements, and withdrawing it doesn't always separate them again.** North is agreed, with $100 invoiced. The adjuster swaps its line for one of $0 on the roof, and then swaps back. North stays `replaced` and the roof's group is open, even after the $100 is voided.
5. **A slope that one side leaves out counts as quantity, once the work is gathered.** The contractor lists $3,600 of shingles on each of two slopes, and the insurer on one. The totals have $3,600 of quantity and no scope. Only the task's explanation names the slope.
6. **A side's first estimate can be refused as a repeat.** The sides agree on the adjuster's shingles before the contractor has an estimate. One with 8 sq at $300 and 4 sq at $350 on that slope then gets `repeats_agreed_work`. Yet a side that has one line may double its quantity, which only reopens the group.
7. **Numbers that look the same are different.** `I-1`, `i-1` and `I-1 ` with a space are all taken as invoices of one claim, and a claim can be opened twice with its number in another case.
8. **One side can use all 500 areas.** The other's new attic then gets `too_many_areas`, and no area can be deleted.

## 2027-01-09, at 18194ca
**No bug found.** I read the code, and tried the built server where the review above didn't.

### What I tried
- Upgrading from five earlier builds, back to the first, with the old copy still serving. Stored claims read as before, apart from the new split of a lump sum that README.md describes. Old idempotency keys got their first replies, and an old invoice could be gathered and voided.
- Killing the server 40 times as it started on the first build's database, and then starting two copies at once. Nothing was lost.
- Upgrading 16,400 claims with 1.6 million lines, which took 15 s. Paging through their 787,201 open differences gave no group twice. On that database, the slowest write to a claim of 3,984 groups took about 3 s, and work on another claim took under 0.6 s meanwhile.
- 1,000 random claims, with about 52,000 submissions and two wholes that are added partway, against a model of my own in exact fractions. Every refusal as a repeat, each group's scope, quantity, price, version and status, the changed and reopened groups, and each submission's history matched.
- Cutting database connections about 1,000 times during supplements, offers, invoices and voids, and retrying with the same key on either of two copies. Each was recorded once.
- Refs that look like SQL or array syntax, odd numbers and fields, malformed bundles, another list's cursor, and another claim's group and submission ids.

### For the owner to decide
These follow from rules or gaps that NOTES.md or README.md gives, so none counts as a bug. I saw each happen. They're in addition to the eight above, and the worst is first.

1. **A contractor can make a credit that's due disappear, with a line of $0.** North is agreed and invoiced at $6,000. The adjuster revises its line, and they agree on $3,000, while the contractor's estimate still asks $6,000. `credit_due` is 3,000.00, and the report of overbilling has that excess. The contractor then adds `tear-off` on north as a lump sum of $0, which reopens the group. `credit_due` is now 0.00 and that report has nothing for the claim, though $6,000 is still invoiced. The group shows only as an open difference.
2. **A slope that's added late can never join its roof.** The roof covers north and south, and the contractor lists 30 sq on it at $300. The adjuster adds east, and lists 10 sq at $300 on each of the three slopes. The estimates match, but the claim shows $3,000 of quantity and -$3,000 of scope. A new whole for all three gets 400, and an area can't be changed. Once the roof is agreed and invoiced at $9,000, the contractor's further 10 sq on east is taken, and isn't a repeat.
3. **One cent takes agreed work off the supervisor's report.** North is agreed at $6,000, with nothing invoiced. The adjuster adds `tear-off` there as a lump sum of $0.01. The $6,000 leaves the report of uninvoiced work, and none of it can be invoiced. The report of open differences ranks the group by its gap of one cent.
4. **An agreement far above both estimates isn't flagged.** Both sides estimate $6,000 and offer $60,000. An invoice for $60,000 is taken, and the report of overbilling has nothing.
5. **An agreed group of 40,000 basic tasks can block a supplement.** With 2,000 lines of 100-part bundles on each side, a supplement of one line got 500, for needing over 2 s of CPU time. With 10,000 tasks it took 0.8 s. A real catalog is unlikely to come near that.
