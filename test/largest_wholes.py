#!/usr/bin/env python3
"""Runs the largest wholes that the limits allow through the built server."""
from concurrent.futures import ThreadPoolExecutor

from harness import ADMIN, AREAS, LINES, Claim, bundle, check_totals, fill_catalog, line, ok, refusal, run


def one_huge_whole():
    """Both sides list every basic task, and for each of them the insurer leaves out all parts but one."""
    claim = Claim("huge whole", has_whole=True)
    ours = [line(i, 0, bundle(i), 2, "sq", 400) for i in range(LINES)]
    theirs = [line(i, 1 + i % 40, bundle(i), 1, "sq", 300) for i in range(LINES)]
    [group] = claim.estimate(ours, theirs)
    tasks = ok(claim.adjuster, f"{claim.path}/groups/{group['id']}")["tasks"]
    assert [task["explanation"][-1].count(",") + 1 for task in tasks] == [AREAS - 2] * 2 * LINES
    claim.agree(group, 5)

    supplements = f"{claim.path}/supplements"
    assert ok(claim.contractor, supplements, {"number": 1, "lines": ours})["changed_groups"] == []
    again = [line(1, AREAS - 1, bundle(0), 2, "sq", 400)]
    assert refusal(claim.contractor, supplements, {"number": 2, "lines": again}) == "repeats_agreed_work"


def many_groups_gathered():
    """Nearly every line has a part's group of its own. Eight lines on the whole gather them all."""
    def lines(tasks):
        return [line(i, 1 + i // 4, tasks[i % 4], 10, "ls", 1) for i in range(LINES - 8)]

    claim = Claim("many parts", has_whole=True)
    tasks = ["shingles", "decking", "paint", "ridge-cap", "carpet", "window", "debris", "insulation"]
    groups = claim.estimate(lines(tasks[:4]), lines(tasks[4:]))
    billed = [group for group in groups if group["work"] == "flooring"]
    with ThreadPoolExecutor(4) as pool:
        list(pool.map(lambda group: claim.agree(group, 10), billed))
    items = [{"group_id": group["id"], "amount": 10} for group in billed]
    invoice = ok(claim.contractor, f"{claim.path}/invoices", {"number": "all", "items": items})

    supplements = f"{claim.path}/supplements"
    whole = [line(LINES + i, 0, task, 1, "ls", 1) for i, task in enumerate(tasks)]
    gathering = ok(claim.contractor, supplements, {"number": 1, "lines": whole})
    assert (len(gathering["changed_groups"]), len(gathering["reopened_groups"])) == (len(groups) + 8, len(billed))
    shown = ok(ADMIN, f"{claim.path}/comparison")
    assert (shown["progress"]["open_groups"], shown["progress"]["invoiced"]) == (8, 10 * len(billed))
    [floors] = [group for group in shown["groups"] if group["standing"]["invoiced"]]
    claim.agree(floors, 10 * len(billed))

    # Only the work that was invoiced stays gathered.
    split = ok(claim.contractor, supplements, {"number": 2, "withdraw": [each["ref"] for each in whole]})
    check_totals(split["totals"], lines(tasks[:4]), lines(tasks[4:]))
    progress = ok(ADMIN, f"{claim.path}/comparison")["progress"]
    assert (progress["open_groups"], progress["invoiced"]) == (len(groups) - len(billed) + 1, 10 * len(billed))

    # Every item of the invoice has moved to the whole.
    ok(claim.contractor, f"{claim.path}/invoices/{invoice['id']}/void", {"reason": "A mistake"})
    assert ok(ADMIN, f"{claim.path}/comparison")["progress"]["invoiced"] == 0


run(many_groups_gathered, fill_catalog, one_huge_whole)
