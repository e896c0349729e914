# Two Storm Repair Estimates

An HTTP service that aligns a contractor's repair estimate with the insurer's. It groups both sides' lines by room or roof slope and kind of work, and separates each gap into scope, quantity and price. The sides agree group by group, through any supplements. A supervisor sees the largest open differences, and agreed work that isn't invoiced yet. NOTES.md has the rules, and the questions that SPEC.md leaves open.

## Running it
`stet build` writes the program to tmp/main. It needs Postgres 14 or later, and makes its own tables. Several copies can share a database.

    export ADMIN_TOKEN=$(openssl rand -hex 16)   # the first supervisor's token
    DATABASE_URL=postgres://user:password@localhost/estimates tmp/main

It listens on 127.0.0.1:8080, unless HOST or PORT is set. To try it on a development database, run `kit/bin/with-database tmp/main` instead.

## An example
This starts from an empty database, in a shell that has ADMIN_TOKEN.

```sh
call() { curl -s "127.0.0.1:${PORT:-8080}$2" -H "Authorization: Bearer $1" ${3:+--json "$3"}; echo; }

call $ADMIN_TOKEN /accounts '{"name": "Cal", "role": "contractor"}'
call $ADMIN_TOKEN /accounts '{"name": "Ann", "role": "adjuster"}'
CAL=$(call $ADMIN_TOKEN /accounts/2/token '{}' | cut -d'"' -f4)
ANN=$(call $ADMIN_TOKEN /accounts/3/token '{}' | cut -d'"' -f4)
call $ANN /claims '{"number": "HU-1", "address": "12 Gulf Road", "contractor_id": 2,
  "areas": [{"code": "north", "name": "North slope"}]}'

# The contractor prices the roof as one line, and the adjuster as two.
call $CAL /claims/1/estimate '{"lines": [
  {"ref": "1", "area": "north", "task": "roof-replacement", "quantity": 12, "unit": "sq", "unit_price": 500}]}'
call $ANN /claims/1/estimate '{"lines": [
  {"ref": "1", "area": "north", "task": "tear-off", "quantity": 1100, "unit": "sf", "unit_price": 0.90},
  {"ref": "2", "area": "north", "task": "shingles", "quantity": 11, "unit": "sq", "unit_price": 320}]}'

# The gap of 1,490 is 600 of scope, 450 of quantity and 440 of price.
call $ANN /claims/1/groups/1

# They agree, and the contractor invoices part of it.
call $CAL /claims/1/groups/1/offers '{"version": 2, "amount": 5500}'
call $ANN /claims/1/groups/1/offers '{"version": 2, "amount": 5500}'
call $CAL /claims/1/invoices '{"number": "I-1", "items": [{"group_id": 1, "amount": 3000}]}'

# Rotten decking turns up. It gets its own group, and the roofing stays agreed.
call $CAL /claims/1/supplements '{"number": 1, "lines": [
  {"ref": "2", "area": "north", "task": "decking", "quantity": 64, "unit": "sf", "unit_price": 3}]}'

# This is refused, since the agreed roof already has its shingles.
call $CAL /claims/1/supplements '{"number": 2, "lines": [
  {"ref": "3", "area": "north", "task": "shingles", "quantity": 12, "unit": "sq", "unit_price": 350}]}'

call $ADMIN_TOKEN /reports/open-differences
call $ADMIN_TOKEN /reports/uninvoiced
```

## How estimates are compared
Each line names one of the claim's *areas* and a *task* from the catalog. A task is basic, such as `tear-off`, or a bundle, such as `roof-replacement`, whose price is divided among basic tasks by percentages. Every task has a kind of *work*, such as `roofing`. A *group* is all the lines for one kind of work in one area, and is compared one basic task at a time:

- **Scope** is the amount of a task that only one side lists.
- **Price** is the difference in unit prices, on the quantity that both sides list.
- **Quantity** is the rest: the extra measurement, at the price of the side that lists it.

Amounts are in dollars, and a difference is positive if the contractor is higher. The units are `sf`, `sy` and `sq` for area, `lf` for length, `cf` and `cy` for volume, `ea` for a count, `hr` and `day` for time, and `ls` for a lump sum.

## Routes
Send a token as `Authorization: Bearer …`. A claim is seen by its two sides and by supervisors.

| Route | Who | Body, or what it shows |
|-|-|-|
| `POST /accounts` | supervisor | `name`, and a `role` of `contractor`, `adjuster` or `supervisor` |
| `POST /accounts/:id/token` | supervisor | A new token, which ends the account's last one |
| `GET /tasks` | any account | The catalog, which starts with some common tasks |
| `POST /tasks` | supervisor | `code`, `name`, `work`, `dimension`, and for a bundle `parts`, each with a `task` and a `percent` |
| `POST /claims` | adjuster | `number`, `address`, `contractor_id`, `areas` |
| `GET /claims`, `GET /claims/:id` | who sees it | The claims, or one with its areas |
| `POST /claims/:id/areas` | either side | `code`, `name` |
| `POST /claims/:id/estimate` | either side, once | `lines`, each with `ref`, `area`, `task`, `quantity`, `unit`, `unit_price` and an optional `description` |
| `POST /claims/:id/supplements` | either side | Its next `number`, `lines`, and refs to `withdraw`. A line replaces the side's line with the same `ref`, and lines that aren't named stay |
| `GET /claims/:id/submissions`, `…/:id` | who sees it | The gap after each estimate and supplement, or the lines that one changed |
| `GET /claims/:id/comparison` | who sees it | The totals, and each group's differences and standing |
| `GET /claims/:id/groups/:id` | who sees it | Both sides' lines, and each task's difference in words |
| `POST /claims/:id/groups/:id/offers` | either side | The group's current `version`, and an `amount` for all of it. Two equal offers make an agreement, which replaces any earlier one |
| `GET /claims/:id/groups/:id/agreements` | who sees it | What was agreed at each version |
| `POST /claims/:id/invoices` | contractor | `number`, and `items`, each with a `group_id` and an `amount`, which is negative for a credit |
| `GET /claims/:id/invoices`, `…/:id` | who sees it | The invoices, or one with its items |
| `GET /reports/open-differences` | supervisor | Groups that aren't agreed, largest gap first |
| `GET /reports/uninvoiced` | supervisor | Agreed groups, largest balance first |
| `GET /healthz` | anyone | Whether the server is ready |

A list that has a `next` goes on at `?after=` that value. A write may have an `Idempotency-Key` header, so that a retry gets the first reply. A refusal has an `error`, and often a `code` or the `field` at fault.

A claim may have 500 areas and 5,000 groups. Each side may have 2,000 lines and 500 supplements. A line may have a quantity of up to 1,000,000, with two decimal places, and an amount of up to $100,000,000.

## What's proved, and what's only tested
The proofs are about the functions that decide these things, for every call that returns.

- Grouping puts each line in the group for its area and work, and in no other.
- Scope, quantity and price add up to the gap, to the cent, for each task and group. Over all the groups, they add up to the difference between the two sides' lines.
- A task that only one side lists is all scope. Equal quantities give no difference in quantity. Different quantities at equal unit prices give no difference in price.
- A group is agreed exactly when both sides' offers are equal. An offer for another version is refused, and no offer changes the other side's or undoes an agreement.
- A supplement keeps the other side's lines and those that it doesn't name, and doesn't keep a line beside its replacement.
- A group whose lines stay the same keeps its agreement. One where either side's total changes loses both offers.
- A change to a group is refused if a side would end up with more lines for an agreed task than it had, and more than one.
- An invoice never takes a group's total past what both sides have offered.

On every write, the database checks that each line has its one group, that a group's figures add up and match its lines' totals, that only a new version reopens a group, and that what's invoiced matches the invoices and doesn't rise past the agreement.

The rest is only tested. That includes converting units, a bundle's shares, the exact split between quantity and price, reopening a group whose totals stay the same, the explanations and the reports. It also includes the routes: that they load the right rows for those functions and save the answers, who may see and do what, and what happens in a race, a crash or a retry. src/main.tests compares the server with a plain model, and test/largest.py runs the largest claims through two copies of it.
