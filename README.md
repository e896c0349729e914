# Two Storm Repair Estimates

After a storm, a contractor and an insurer's adjuster each estimate the same repair, in different lines and units. This HTTP service lines the two estimates up and explains why they differ. The two sides then agree on the work piece by piece, and the contractor invoices what's agreed. A supervisor sees the largest open differences, agreed work that isn't invoiced yet, and work that's overbilled.

Each repair is a *claim*. Each of its two *sides* sends one *estimate*, which is a list of priced *lines*, and can change it later by sending *supplements*. The service puts both sides' lines into *groups*, one for each kind of work in each room or roof slope. A group's *gap* is the difference between the two sides' amounts. It's separated into *scope*, which only one side lists, *quantity*, which they measure differently, and *price*.

## Running it
`stet build` writes the program to tmp/main. It needs Postgres 14 or later, and makes its own tables. Several copies can share a database.

    export ADMIN_TOKEN=$(openssl rand -hex 16)   # the first supervisor's token
    DATABASE_URL=postgres://user:password@localhost/estimates tmp/main

It listens on 127.0.0.1:8080, unless HOST or PORT is set. If the database is already in use, read [Upgrading](#upgrading) first.

## An example
Run this in bash, from the project's folder, with DATABASE_URL unset. It starts the server on an empty development database, takes one claim from its estimates to an invoice, and stops the server.

```sh
stet build
export ADMIN_TOKEN=$(openssl rand -hex 16)
DATA=$(mktemp -d) kit/bin/with-database tmp/main > server.log 2>&1 &
curl -s --retry 30 --retry-delay 1 --retry-connrefused "127.0.0.1:${PORT:-8080}/healthz"; echo

call() { curl -s "127.0.0.1:${PORT:-8080}$2" -H "Authorization: Bearer $1" ${3:+--json "$3"}; echo; }

# The supervisor adds the two sides, and the adjuster opens a claim.
call $ADMIN_TOKEN /accounts '{"name": "Cal", "role": "contractor"}'
call $ADMIN_TOKEN /accounts '{"name": "Ann", "role": "adjuster"}'
CAL=$(call $ADMIN_TOKEN /accounts/2/token '{}' | cut -d'"' -f4)
ANN=$(call $ADMIN_TOKEN /accounts/3/token '{}' | cut -d'"' -f4)
call $ANN /claims '{"number": "HU-1", "address": "12 Gulf Road", "contractor_id": 2,
  "areas": [{"code": "north", "name": "North slope"}]}'

# The contractor prices the roof as one line, and the adjuster as two.
call $CAL /claims/1/estimate '{"lines": [
  {"ref": "1", "area": "north", "task": "roof-replacement", "quantity": 12, "unit": "sq", "unit_price": 500}]}'
call $ANN /claims/1/estimate '{"lines": [
  {"ref": "1", "area": "north", "task": "tear-off", "quantity": 1100, "unit": "sf", "unit_price": 0.90},
  {"ref": "2", "area": "north", "task": "shingles", "quantity": 11, "unit": "sq", "unit_price": 320}]}'

# The gap of 1,490 is 600 of scope, 450 of quantity and 440 of price.
call $ANN /claims/1/groups/1

# They agree, and the contractor invoices part of it.
call $CAL /claims/1/groups/1/offers '{"version": 2, "amount": 5500}'
call $ANN /claims/1/groups/1/offers '{"version": 2, "amount": 5500}'
call $CAL /claims/1/invoices '{"number": "I-1", "items": [{"group_id": 1, "amount": 3000}]}'

# Rotten decking turns up. It gets its own group, and the roofing stays agreed.
call $CAL /claims/1/supplements '{"number": 1, "lines": [
  {"ref": "2", "area": "north", "task": "decking", "quantity": 64, "unit": "sf", "unit_price": 3}]}'

# This is refused, since the agreed roof already has its shingles.
call $CAL /claims/1/supplements '{"number": 2, "lines": [
  {"ref": "3", "area": "north", "task": "shingles", "quantity": 12, "unit": "sq", "unit_price": 350}]}'

call $ADMIN_TOKEN /reports/open-differences
call $ADMIN_TOKEN /reports/uninvoiced
kill $!
```

## More terms
- An *area* is one of a claim's rooms or roof slopes. A *whole* is an area that covers others, as a roof does its slopes, and those are its *parts*.
- A *task* is an entry in the catalog. It's *basic*, such as `tear-off`, or a *bundle*, such as `roof-replacement`, whose price is divided among basic tasks by percentages. Every task has a kind of *work*, such as `roofing`.
- A *submission* is an estimate or a supplement.
- An *offer* is the amount that one side proposes for all of a group. It's for one *version* of the group, and each change to the group begins a new version.
- A group is `open` until both sides offer the same amount, which makes it `agreed`. It's `reopened` if it changes after that. A part's group is `replaced` when it gives way to its whole's, and a whole's when it gives way to its parts'.
- An invoice has an *item* for each group that it bills, and a negative item is a *credit*. An agreed group's *balance* is what's agreed less what's invoiced. To *void* an invoice is to cancel all of it.
- A group *supports* the amount that may stay invoiced for it, and its *excess* is what's invoiced beyond that. [What may be invoiced](#what-may-be-invoiced) says how they're worked out.

## Routes
Send a token as `Authorization: Bearer …`. A claim is seen by its two sides and by supervisors.

| Route | Who | Body, or what it shows |
|-|-|-|
| `POST /accounts` | supervisor | `name`, and a `role` of `contractor`, `adjuster` or `supervisor` |
| `POST /accounts/:id/token` | supervisor | A new token, which ends the account's last one. It's refused for account 1, whose token is ADMIN_TOKEN: change that, and restart every copy |
| `GET /tasks` | any account | The catalog, which starts with some common tasks |
| `POST /tasks` | supervisor | `code`, `name`, `work`, `dimension`, and for a bundle `parts`, each with a `task` and a `percent` |
| `POST /claims` | adjuster | `number`, `address`, `contractor_id`, `areas` |
| `GET /claims`, `GET /claims/:id` | who sees it | The claims, or one with its areas |
| `POST /claims/:id/areas` | either side | `code`, `name`, and for a whole `covers`, or for a new part `part_of`. A new claim's `areas` have the same fields, apart from `part_of` |
| `POST /claims/:id/estimate` | either side, once | `lines`, each with `ref`, `area`, `task`, `quantity`, `unit`, `unit_price` and an optional `description` |
| `POST /claims/:id/supplements` | either side | Its next `number`, `lines`, and refs to `withdraw`. A line replaces the side's line with the same `ref`, and lines that aren't named stay |
| `GET /claims/:id/submissions`, `…/:id` | who sees it | The gap after each estimate and supplement, or the lines that one changed |
| `GET /claims/:id/comparison` | who sees it | The totals, and each group's differences and standing |
| `GET /claims/:id/groups/:id` | who sees it | Both sides' lines, and each task's difference in words |
| `POST /claims/:id/groups/:id/offers` | either side | The group's current `version`, and an `amount` for all of it. Two equal offers make an agreement, which replaces any earlier one |
| `GET /claims/:id/groups/:id/agreements` | who sees it | What was agreed at each version |
| `POST /claims/:id/invoices` | contractor | `number`, and `items`, each with a `group_id` and an `amount`, which is negative for a credit |
| `POST /claims/:id/invoices/:id/void` | contractor | A `reason` of 1 to 500 characters. The reply is the invoice with its items |
| `GET /claims/:id/invoices`, `…/:id` | who sees it | The invoices, or one with its items |
| `GET /reports/open-differences` | supervisor | Groups that are open or reopened, largest gap first |
| `GET /reports/uninvoiced` | supervisor | Agreed groups, largest balance first |
| `GET /reports/overbilled` | supervisor | Groups that have an excess, largest first, and newest first among equals |
| `GET /healthz` | anyone | Whether the server is ready |

A list that has a `next` goes on at `?after=` that value. A write may have an `Idempotency-Key` header, so that a retry gets the first reply. A refusal has an `error`, and often a `code` or the `field` at fault. Text with a NUL character gets 400 and its `field`.

A claim may have 500 areas and 5,000 groups. Each side may have 2,000 lines and 500 supplements. A line may have a quantity of up to 1,000,000, with two decimal places, and an amount of up to $100,000,000. An estimate or a supplement may be 8 MB of JSON.

The explanations for a whole with 499 parts can make a reply of over 100 MB. Nothing limits the catalog, but a group that covers more than 4,000 basic tasks isn't tested. With 40,000 in one agreed group, a supplement can run out of CPU time and get 500.

The sections below give the main rules, and NOTES.md has the rest.

## How estimates are compared
Each line names one of the claim's areas and a task. A group has all the lines for one kind of work in one area, or in a whole and its parts, and is compared one basic task at a time:

- **Scope** is the amount of a task that only one side lists.
- **Price** is the difference in unit prices, on the quantity that both sides list.
- **Quantity** is the rest: the extra measurement, at the price of the side that lists it.

Where both sides have measured lines for a task, those are compared by themselves, and the difference between the sides' lump sums is added to price. A bundle's lump sum counts in its parts. Where a side has only lump sums for the task, it's all price.

Amounts are in dollars, and a difference is positive if the contractor is higher. The units are `sf`, `sy` and `sq` for area, `lf` for length, `cf` and `cy` for volume, `ea` for a count, `hr` and `day` for time, and `ls` for a lump sum.

## Supplements and agreements
A group changes when a side gains or loses a basic task in it, or when a side's measured quantity, measured amount or total of lump sums for one changes. Being replaced is a change too, and so is coming back. The group then gets a new version and loses its offers. That's the only way to end an agreement. What was invoiced stays invoiced, and nothing more can be until the sides agree again.

A side may have several lines for one task in an area, until that task is agreed there. After that it can't gain one, unless it had none, even while the group is reopened or replaced. Such a line is a *repeat*, and is refused (409 `repeats_agreed_work`). To ask for more of that work, the side revises its line.

There's a limit to this: **a repeat is found only by counting lines.** So a side may double an agreed line's quantity, or swap a small line for a copy of a large one, which reopens the group. And if a group is agreed before a side has listed one of its tasks, that side can list it as one line but not as two, even in its first estimate.

## Wholes and their parts
An area with `covers`, such as `{"code": "roof", "name": "Roof", "covers": ["north", "south"]}`, is a whole, and the two or more areas that it lists are its parts. A part can't be a whole, or belong to two. Adding a whole changes no group.

An area that's added later can name one of the claim's wholes as its `part_of`, as in `{"code": "east", "name": "East slope", "part_of": "roof"}`. It comes last in that whole's `covers`, and counts as if it had always been a part, for repeats too. Adding it changes no group. It's refused with 400 if `part_of` isn't a whole of the claim, or the area also has `covers`. **An area that already exists can't join an existing whole,** so give `part_of` when you add it.

- **Gathering.** When either side lists a kind of work on a whole, all its lines, on the whole and on the parts, are in the whole's group, which goes by its totals. Each line keeps its own area. The parts' groups for that work become `replaced`, and what's invoiced for them moves for good to the whole's group. Past invoices and agreements read as before.
- **Splitting.** A submission that removes the last line for that work from the whole sends each line to its own area's group, and the whole's group becomes `replaced`. But if that group's `invoiced` is above zero, the work stays gathered. A later credit or void doesn't split it, though a side can then do so by listing a line on the whole and withdrawing it.
- **A replaced group** gets a new version and loses its offers. It stays in the comparison with no lines and nothing invoiced, is in no report, and isn't among the `open_groups`. An offer or an invoice item for it is refused (409 `group_replaced`). When it next gets lines it keeps its id, and is `reopened` if it was ever agreed, or else `open`.
- **Repeats** are counted area by area, with a line on a whole as one line in each part. An agreement on a whole's group covers its tasks in each part, in place of any earlier one there. So a side may swap its slopes for the whole roof, or the other way round, but can't add one on top of the other once that work is agreed.

Gathering has two limits:

- **Even a line of $0 on a whole ends its parts' agreements for that work.** If any of it is invoiced, withdrawing that line doesn't separate them again.
- If both sides list a task, but only one lists it for some part, **that money counts as quantity or price, and not as scope.** The task's explanation names each such part, as in "Parts: only the contractor lists it for south." A line on the whole is for every part.

## What may be invoiced
A group can be invoiced while it's agreed, up to its agreed amount. If the sides agree on less than is already invoiced, a credit is due, and that's the only time that one is taken. The claim as a whole has a limit too, which counts what was invoiced for work that has since been moved or withdrawn.

An agreed group supports its agreed amount. Any other group supports what's invoiced for it less its excess, which no submission lowers, even one that only corrects a slip:

- After a submission, its excess is the greater of what it was before, and what's invoiced beyond what the contractor's estimate now asks for the group.
- Gathering hands the whole's group its parts' excesses, added up. One part's balance doesn't make up for another's excess.
- A void lowers its excess by what it takes from the group, down to zero.

An invoice whose total is above zero is refused (409 `claim_overbilled`) if the claim's invoices, less credits, would then come to more than all its groups support. An excess never gets a submission or an offer refused. To clear one, the contractor voids an invoice, or the sides agree on that group. If they agree on less than is invoiced, the contractor credits the rest, which can be on the same invoice as the new work.

These rules have two limits:

- **A contractor who never stops listing one slope while another is agreed may invoice both,** since it may be doing both. If the work had only moved, no excess shows until it withdraws the first line, or the sides agree on less there.
- A claim's `credit_due` counts only agreed groups. So reopening a group, even by a line of $0, takes its credit out of that figure, though it stays in the report of overbilling.

## Voiding an invoice
The contractor can void any of the claim's invoices, once and for good. None of its amounts counts any longer, so that work can be invoiced again, and no group's lines, version, offers or status change. The invoice keeps its place, number, total and items, and also shows `voided_at` and `void_reason`. No other invoice can have its number.

When a part's work is gathered, the service records the id of the claim's newest invoice as that part's `moved_through`. The part's items on that invoice and earlier ones count in the whole's group for good, even amounts that cancel out, and a void takes them from there.

A void is refused with 409, and changes nothing, in these cases:

| Code | Why |
|-|-|
| `already_void` | The invoice is void |
| `already_credited` | A group would be left invoiced for less than nothing, because of credits |
| `not_agreed`, `beyond_balance` | It takes back a credit, and the group isn't agreed, or would be invoiced for more than is agreed |
| `claim_overbilled` | The invoice's total is below zero, and without it the claim's invoices would come to more than its groups support |
| `group_replaced` | An amount counts in a replaced group, as when it was credited on a whole whose work was then split |

So **a credit can leave a mistaken invoice impossible to void:**

- A partly credited invoice and its credit usually both stay until the sides agree on more, and one request can't void the two together. The same goes for an invoice that credits moved work and bills its new area.
- If an invoice moved to a whole and was credited there, neither it nor that credit can be voided while the work is split, even if the part has been invoiced again.

## Upgrading
The server upgrades its database as it starts, and an earlier version that lacks any of its migrations won't start on it afterward. Stop any such version before you start this one. It would go on serving by its own rules, and fail with 500 where the database now refuses them.

Three things apply to claims that an earlier version stored:

- Each group starts with the excess that it had.
- A group that has a lump sum beside measured lines may count as price what's now quantity. It keeps those figures, in its claim's totals and in the report of open differences too, until the claim's next submission, which corrects them without reopening it. Its `tasks` show the new figures at once, and past submissions keep the totals that they had.
- There's a limit for **work that was gathered and split before parts had a `moved_through`,** if the part had lines again before the upgrade. If that part's last amounts before it was gathered cancel each other out, they count as its own, so voiding one changes what's invoiced for the part. That ends if the work is gathered again.

## What's proved, and what's only tested
`stet prove` runs the proofs, and `stet test --scripts` runs the tests.

### Proved
The proofs are about the functions that decide these things, for every call that returns. They stop at the database and at HTTP. So they don't show that a route loads the right rows for those functions, passes them the caller's side, saves their answers or sends them.

Lines:
- Each unit has its usual size, such as 27 cubic feet to a cubic yard and 24 hours to a day, and fits only its own dimension. A lump sum fits any.
- A line's amount is its quantity times its price, to the nearest cent.
- Each part of a bundle gets the line's whole measurement, and its percentage of the amount to within a cent. The parts add up to the line. Which parts get the spare cents is only tested.

Groups:
- Each line is in just one group: the one for its area and work, or its whole's if that work is gathered. A group's figures come from its own lines alone.
- Scope, quantity and price add up to the gap, to the cent, for each task and group. Over all the groups, they add up to the difference between the two sides' lines.
- A task that only one side lists is all scope, and nothing else is.
- A task that both sides list is all price if their measured quantities are equal, or if a side has only lump sums.
- If they measure different quantities, price is the difference in their average unit prices on the smaller quantity, plus the difference in their lump sums. That's right to within half a cent and a millionth of a dollar, and exact if the unit prices are equal.

Supplements:
- A supplement keeps the other side's lines and those that it doesn't name, and doesn't keep a line beside its replacement. A group that it neither adds to nor takes from keeps the same lines, unless its work is gathered or split.
- A group changes exactly when it's replaced or comes back, when a side gains or loses a basic task in it, or when a side's measured quantity, measured amount or total of lump sums for a task changes. These are totals over the group, so moving a quantity between the parts of a gathered whole isn't a change.
- A group that changes loses its offers and gets a new version. So no agreement outlasts a change in a task's total measured quantity, whatever lump sums stand beside it. Every other group keeps its version, offers and status.
- The groups that are reported as reopened are exactly those that were agreed and have changed.
- Each group gets the figures of the lines that it now has. A group is added only for a line that has none.
- A submission is refused as a repeat exactly when it would leave a side with two or more lines for an agreed task in an area, and with more than it had. A line on a whole counts in each part, so a side can't add one on top of its agreed line on a part, or the other way round. Only lines are counted, so a larger quantity, or the same work in an unrelated area, isn't a repeat. Recording that a whole's agreement takes the place of its parts' earlier ones is only tested.

Wholes:
- Work is gathered once its whole has a line for it. It stays gathered until a submission removes the whole's last such line while nothing is invoiced for the whole's group, and that splits it.
- A part's group is replaced while its work is gathered, and after that until it has a line. A whole's group is replaced while its work is split. No other group is replaced.
- A replaced group has no lines, and refuses every offer and invoice item as `group_replaced`.
- Gathering moves all that's invoiced for a part to its whole's group. The whole and its parts have as much between them as before, and so does the claim.

Excesses:
- No submission lowers a claim's total excess. That relies on nothing moving to or from an agreed group, which is checked on every call.
- A submission leaves each group that isn't agreed with the excess that it had, or with what's invoiced beyond the contractor's estimate if that's more. Gathering hands what the parts had to their whole's group, added up.
- An offer changes no excess unless it makes an agreement. A void lowers the excess of a group that isn't agreed by just what it takes from that group, down to zero.
- The report of overbilling works out each excess again in SQL, which is only tested.

Agreements and invoices:
- A group that isn't replaced is agreed exactly when both sides' offers are equal.
- An offer is refused only if it's for another version, is for a replaced group, or differs from the agreed amount. Those are always refused, and no offer changes the other side's.
- An agreement covers the tasks that either side lists in the group, and no others.
- A group takes an amount from an invoice exactly when it's agreed, isn't replaced, and the amount moves its balance toward zero, and not past it. So it never takes one that raises its total past the agreement, though a later agreement can be for less than is already invoiced. That each item of an invoice goes to the group that it names, and is put to this rule, is only tested, and checked by the database.
- An invoice that's taken changes its claim's total by just the sum of its items, and never raises it past what the groups support. Only one that would is refused as overbilled, and the refusal says by how much. A later supplement or agreement can still leave the total above what's supported.

Voids:
- Gathering sets a part's `moved_through` to the claim's newest invoice, and no other submission changes it. A void takes the part's items up to that invoice from the whole's group, and any other item from its own group. That invoices' ids go up in the order that they're taken is only tested.
- A void that's taken removes just the sum of its items from the claim's total, and from each group's just the items that count there. No group's figures, version, offers or status change.
- A void never takes a group's total below zero, or changes a replaced group's. It only raises a group's total, by taking back a credit, if the group is agreed and the total stays within the agreement. It never raises the claim's total past what the groups then support.
- A void is refused only if it would break one of those rules, or the invoice is already void. Refusing a second void is only tested, and checked by the database.

### Checked by the database on every write
`Rule`, at the top of src/database.stet, names each of these rules.

- Each line has its one group, and a group's figures add up and match its lines' totals. A replaced group has no lines, figures, offers or invoiced amount.
- A part has one whole, and isn't a whole itself.
- Only a new version reopens a group, and a new version has no offers.
- An invoice's total matches its items. A group's invoiced amount matches its items that aren't void and what was moved to or from it, and no invoice or void raises it unless the group is agreed, or past the agreement.
- An invoice has at most one void.
- A part has moved exactly its items up to its `moved_through` that aren't void, and its own whole's group has what it moved. `moved_through` only changes as a group is replaced or comes back, when it isn't agreed. So only a void of a moved item changes what has moved to or from an agreed group.
- No invoice raises its claim's total past what the groups support.
- A new version doesn't lower a group's excess, unless the group is replaced.
- No invoice, void, agreement, area, part or task is changed or deleted, and no group is deleted.
- Account 1 has no token besides ADMIN_TOKEN.

### Only tested
- **The routes.** src/main.tests runs generated estimates, supplements, offers, invoices, voids and crashes on the server and on a plain model. It compares the refusals, each group's lines, figures and standing, `changed_groups`, `reopened_groups`, a claim's `progress` and the three reports, and checks that the invoices that aren't void add up to the claim's total, and that no submission lowers its reported excess. The model has cents, one bundle, lump sums, areas, volumes and times, a side with no estimate yet, and a whole roof whose work is gathered and split, and which a slope may join late.
- **Who may see and do what.** src/access.tests tries each route as another claim's people. src/privacy.tests checks that what they're sent doesn't depend on a claim, apart from its number being taken and the counting of ids. It doesn't compare timing. src/accounts.tests checks that only an account's newest token signs in.
- **Races and retries.** src/races.tests races a supplement against an invoice, an agreement and the other side's supplement, in about ten orders each. It races an invoice against a supplement or an invoice for another group of its claim. It races an invoice against a gathering and a split, a whole's line against a part's agreement, two wholes for one part, and two new parts for one whole. It races a void against another, a gathering and an invoice. It also races each write that can only be made once with itself. Other tests race offers and invoices, and retry an invoice or a void after a crash or a lost reply.
- **The database's own rules.** src/database.tests sends writes that break them, including a move between each pair of five groups, with a void and without. It also checks that `Rule` lists just the rules that are in force.
- **Upgrades.** src/upgrades.tests starts the server on stored rows, and checks what the migrations make of them, including each part's `moved_through`.
- **The explanations.** src/explanation.tests checks their words, and the parts that they name, against generated lines.
- **The rest.** Examples test the catalog, the history and the checks on what's sent, including `covers`, `part_of` and a NUL in each text. test/largest.py runs the largest claims through two copies of the built server, with a catalog of 4,000 basic tasks and 4,000 bundles. test/largest_wholes.py does the same for a whole with 499 parts.
