#!/usr/bin/env python3
"""Runs the largest claims that the limits allow through two copies of the built server."""
from concurrent.futures import ThreadPoolExecutor

from harness import (ADMIN, AREAS, GROUPS, LINES, Claim, basic, bundle, call, check_totals, fill_catalog,
                     line, ok, refusal, report, run, worth)


def one_huge_group(name, task_of):
    """Every line is in one group, and no route is too costly for it. `task_of` takes a line's position."""
    claim = Claim(name)
    ours = [line(i, 0, task_of(i), 1_000_000, "sq", 100) for i in range(LINES)]
    theirs = [line(i, 0, task_of(LINES + i), "0.01", "sf", 100_000_000) for i in range(LINES)]
    [group] = claim.estimate(ours, theirs)
    assert len(ok(claim.adjuster, f"{claim.path}/groups/{group['id']}")["lines"]) == 2 * LINES
    claim.agree(group, worth(ours))

    # Each copy of the server is asked to invoice all of it, four times at once.
    def invoice(i):
        body = {"number": str(i), "items": [{"group_id": group["id"], "amount": worth(ours)}]}
        return call(claim.contractor, f"{claim.path}/invoices", body, copy=i % 2)[0]

    with ThreadPoolExecutor(8) as pool:
        assert sorted(pool.map(invoice, range(8))) == [201] + [409] * 7

    supplements = f"{claim.path}/supplements"
    assert ok(claim.contractor, supplements, {"number": 1, "lines": ours})["changed_groups"] == []
    ours = [line(i, 0, task_of(i), "999999.99", "sy", "99.99") for i in range(LINES)]
    revised = ok(claim.contractor, supplements, {"number": 2, "lines": ours})
    assert revised["reopened_groups"] == [group["id"]]
    check_totals(revised["totals"], ours, theirs)
    extra = [line(LINES, 1, "paint", 1, "sf", 1)]
    assert refusal(claim.contractor, supplements, {"number": 3, "lines": extra}) == "too_many_lines"
    last = ok(ADMIN, f"{claim.path}/submissions")["items"][-1]
    assert len(ok(ADMIN, f"{claim.path}/submissions/{last['id']}")["removed"]) == LINES


def supplement_beside_a_huge_agreement():
    """An agreed group of twenty large bundles doesn't keep a room from being painted."""
    claim = Claim("twenty bundles")
    lines = [line(i, 0, bundle(i % 20), 1, "sq", 1) for i in range(LINES - 1)]
    [group] = claim.estimate(lines, lines)
    claim.agree(group, 5)
    paint = {"number": 1, "lines": [line(LINES, 1, "paint", 1, "sf", 1)]}
    assert ok(claim.contractor, f"{claim.path}/supplements", paint)["reopened_groups"] == []


def lump_sums_beside_every_task():
    """Each of the catalog's tasks differs in its measurement, its unit price and its lump sums."""
    def lines(quantity, price):
        return [line(i, 0, bundle(i // 2), quantity, ["sq", "ls"][i % 2], price) for i in range(LINES)]

    claim = Claim("lump sums")
    [group] = claim.estimate(lines(2, 400), lines(1, 300))
    assert (group["comparison"]["quantity"], group["comparison"]["price"]) == (400 * LINES // 2, 600 * LINES // 2)
    tasks = ok(claim.adjuster, f"{claim.path}/groups/{group['id']}")["tasks"]
    assert [len(task["explanation"]) for task in tasks] == [3] * 2 * LINES


def many_groups():
    """Every line has a group of its own, and a supplement moves enough to reach the limit."""
    def lines(tasks):
        return [line(i, i % AREAS, tasks[i // AREAS], f"{i}.33", "ls", "17.77") for i in range(LINES)]

    claim = Claim("many groups")
    assert refusal(claim.adjuster, f"{claim.path}/areas", {"code": "x", "name": "x"}) == "too_many_areas"
    theirs = lines(["carpet", "window", "debris", "insulation"])
    claim.estimate(lines(["shingles", "decking", "paint", "ridge-cap"]), theirs)
    supplements = f"{claim.path}/supplements"
    ours = lines(["dehumidifier", "drywall-replacement", "carpet", "window"])
    check_totals(ok(claim.contractor, supplements, {"number": 1, "lines": ours})["totals"], ours, theirs)
    ok(ADMIN, "/tasks", {"code": "siding", "name": "Siding", "work": "siding", "dimension": "area"})
    extra = [line(0, 0, "siding", 1, "sf", 1)]
    assert refusal(claim.contractor, supplements, {"number": 2, "lines": extra}) == "too_many_groups"

    groups = ok(claim.adjuster, f"{claim.path}/comparison")["groups"]
    assert len(groups) == GROUPS
    assert len(ok(ADMIN, "/reports/open-differences")["items"]) == 100
    with ThreadPoolExecutor(4) as pool:
        list(pool.map(lambda group: claim.agree(group, 10), groups))
    assert len(ok(ADMIN, "/reports/uninvoiced")["items"]) == 100
    items = [{"group_id": group["id"], "amount": 10} for group in groups]
    invoice = ok(claim.contractor, f"{claim.path}/invoices", {"number": "all", "items": items})
    assert invoice["total"] == 10 * GROUPS
    assert ok(ADMIN, f"{claim.path}/comparison")["progress"]["uninvoiced"] == 0

    # The contractor withdraws every line but one, which is agreed again for more.
    rest = {"number": 2, "lines": [{**ours[0], "quantity": 2}], "withdraw": [each["ref"] for each in ours[1:]]}
    ok(claim.contractor, supplements, rest)
    [kept] = [group for group in ok(ADMIN, f"{claim.path}/comparison")["groups"] if group["comparison"]["contractor"]]
    claim.agree(kept, 20)
    more = {"number": "more", "items": [{"group_id": kept["id"], "amount": 10}]}
    assert refusal(claim.contractor, f"{claim.path}/invoices", more) == "claim_overbilled"
    assert [row["excess"] for row in report("overbilled")] == [10] * (LINES - 1)

    # Listing those lines again clears nothing.
    ok(claim.contractor, supplements, {"number": 3, "lines": ours[1:]})
    assert [row["excess"] for row in report("overbilled")] == [10] * (LINES - 1)

    # The invoice for every group is voided, and a retry at the other copy gets the same reply.
    void = f"{claim.path}/invoices/{invoice['id']}/void"
    first, again = [call(claim.contractor, void, {"reason": "🌀" * 500}, copy, key="void") for copy in (0, 1)]
    assert first == again and first[0] == 200 and len(first[1]["items"]) == GROUPS
    assert ok(ADMIN, f"{claim.path}/comparison")["progress"]["invoiced"] == 0 and report("overbilled") == []


def many_claims_at_once():
    """After a storm, many claims are worked on together, and none is turned away for another."""
    def work(number):
        claim = Claim(f"storm {number}")
        ours = [line(i, i % 10, "roof-replacement", 10, "sq", 500) for i in range(10)]
        theirs = [line(i, i % 10, "shingles", 900, "sf", "3.25") for i in range(10)]
        for group in claim.estimate(ours, theirs):
            claim.agree(group, 4000)
        for supplement in range(1, 6):
            ours[supplement]["quantity"] += 1
            body = {"number": supplement, "lines": ours}
            assert len(ok(claim.contractor, f"{claim.path}/supplements", body)["reopened_groups"]) == 1

    with ThreadPoolExecutor(12) as pool:
        list(pool.map(work, range(36)))


run(
    many_claims_at_once,
    many_groups,
    fill_catalog,
    lambda: one_huge_group("one bundle", lambda i: bundle(0)),
    lambda: one_huge_group("a bundle for each line", bundle),
    lambda: one_huge_group("a basic task for each line", basic),
    supplement_beside_a_huge_agreement,
    lump_sums_beside_every_task,
)
