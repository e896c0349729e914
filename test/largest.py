#!/usr/bin/env python3
"""Runs the largest claims that the limits allow through two copies of the built server."""
import json
import os
import subprocess
import time
import urllib.error
import urllib.request
from concurrent.futures import ThreadPoolExecutor
from decimal import ROUND_HALF_UP, Decimal

ADMIN = "an admin token for this script"
PORTS = [int(os.environ["PORT"]), int(os.environ["PORT"]) + 1]
LINES, AREAS, GROUPS = 2000, 500, 5000


def call(token, path, body=None, copy=0):
    """Sends a GET, or a POST if there's a body. Returns the status and the reply's JSON."""
    # A Decimal goes as a float, which prints the same, since none here has over 15 digits.
    data = None if body is None else json.dumps(body, default=float, ensure_ascii=False).encode()
    headers = {"Authorization": f"Bearer {token}", "Content-Type": "application/json"}
    request = urllib.request.Request(f"http://127.0.0.1:{PORTS[copy]}{path}", data, headers)
    started = time.monotonic()
    try:
        reply = urllib.request.urlopen(request, timeout=60)
    except urllib.error.HTTPError as refusal:
        reply = refusal
    with reply:
        text = reply.read()
    if (took := time.monotonic() - started) > 0.1:
        print(f"{took:.2f} s: {path}")
    return reply.status, json.loads(text, parse_float=Decimal) if text.startswith(b"{") else None


def ok(token, path, body=None):
    status, reply = call(token, path, body)
    assert status in (200, 201), (path, status, reply)
    return reply


def refusal(token, path, body):
    status, reply = call(token, path, body)
    return reply.get("code", status)


def report(name):
    rows, after = [], ""
    while after is not None:
        page = ok(ADMIN, f"/reports/{name}?after={after}")
        rows, after = rows + page["items"], page.get("next")
    return rows


def person(role):
    account = ok(ADMIN, "/accounts", {"name": role, "role": role})["id"]
    return account, ok(ADMIN, f"/accounts/{account}/token", {})["token"]


def line(ref, area, task, quantity, unit, price):
    return {"ref": str(ref).rjust(60, "r"), "area": f"a{area}", "task": task, "unit": unit,
            "quantity": Decimal(quantity), "unit_price": Decimal(price), "description": "🌀" * 500}


def worth(lines):
    cent = Decimal("0.01")
    return sum((each["quantity"] * each["unit_price"]).quantize(cent, ROUND_HALF_UP) for each in lines)


def check_totals(totals, ours, theirs):
    assert (totals["contractor"], totals["insurer"]) == (worth(ours), worth(theirs)), totals
    assert totals["scope"] + totals["quantity"] + totals["price"] == worth(ours) - worth(theirs)


class Claim:
    def __init__(self, number):
        contractor_id, self.contractor = person("contractor")
        _, self.adjuster = person("adjuster")
        areas = [{"code": f"a{i}", "name": "🌀" * 200} for i in range(AREAS)]
        body = {"number": number, "address": "1 Gulf Road", "contractor_id": contractor_id, "areas": areas}
        self.path = f"/claims/{ok(self.adjuster, '/claims', body)['id']}"

    def estimate(self, ours, theirs):
        ok(self.contractor, f"{self.path}/estimate", {"lines": ours})
        check_totals(ok(self.adjuster, f"{self.path}/estimate", {"lines": theirs})["totals"], ours, theirs)
        return ok(ADMIN, f"{self.path}/comparison")["groups"]

    def agree(self, group, amount):
        offer = {"version": group["standing"]["version"], "amount": amount}
        for side in (self.contractor, self.adjuster):
            standing = ok(side, f"{self.path}/groups/{group['id']}/offers", offer)
        assert standing["status"] == "agreed"


def basic(number):
    return str(number).rjust(60, "t")


def bundle(number):
    return str(number).rjust(60, "b")


def fill_catalog():
    """Adds a basic task and a bundle for every line of a claim, each as large as it can be."""
    def add(code, **more):
        ok(ADMIN, "/tasks", {"code": code, "name": "🌀" * 200, "work": "w" * 60, "dimension": "area", **more})

    def parts(i):
        return [{"task": basic((100 * i + at) % (2 * LINES)), "percent": 1} for at in range(100)]

    with ThreadPoolExecutor(8) as pool:
        list(pool.map(lambda i: add(basic(i)), range(2 * LINES)))
        list(pool.map(lambda i: add(bundle(i), parts=parts(i)), range(2 * LINES)))


def one_huge_group(name, task_of):
    """Every line is in one group, and no route is too costly for it. `task_of` takes a line's position."""
    claim = Claim(name)
    ours = [line(i, 0, task_of(i), 1_000_000, "sq", 100) for i in range(LINES)]
    theirs = [line(i, 0, task_of(LINES + i), "0.01", "sf", 100_000_000) for i in range(LINES)]
    [group] = claim.estimate(ours, theirs)
    assert len(ok(claim.adjuster, f"{claim.path}/groups/{group['id']}")["lines"]) == 2 * LINES
    claim.agree(group, worth(ours))

    # Each copy of the server is asked to invoice all of it, four times at once.
    def invoice(i):
        body = {"number": str(i), "items": [{"group_id": group["id"], "amount": worth(ours)}]}
        return call(claim.contractor, f"{claim.path}/invoices", body, copy=i % 2)[0]

    with ThreadPoolExecutor(8) as pool:
        assert sorted(pool.map(invoice, range(8))) == [201] + [409] * 7

    supplements = f"{claim.path}/supplements"
    assert ok(claim.contractor, supplements, {"number": 1, "lines": ours})["changed_groups"] == []
    ours = [line(i, 0, task_of(i), "999999.99", "sy", "99.99") for i in range(LINES)]
    revised = ok(claim.contractor, supplements, {"number": 2, "lines": ours})
    assert revised["reopened_groups"] == [group["id"]]
    check_totals(revised["totals"], ours, theirs)
    extra = [line(LINES, 1, "paint", 1, "sf", 1)]
    assert refusal(claim.contractor, supplements, {"number": 3, "lines": extra}) == "too_many_lines"
    last = ok(ADMIN, f"{claim.path}/submissions")["items"][-1]
    assert len(ok(ADMIN, f"{claim.path}/submissions/{last['id']}")["removed"]) == LINES


def supplement_beside_a_huge_agreement():
    """An agreed group of twenty large bundles doesn't keep a room from being painted."""
    claim = Claim("twenty bundles")
    lines = [line(i, 0, bundle(i % 20), 1, "sq", 1) for i in range(LINES - 1)]
    [group] = claim.estimate(lines, lines)
    claim.agree(group, 5)
    paint = {"number": 1, "lines": [line(LINES, 1, "paint", 1, "sf", 1)]}
    assert ok(claim.contractor, f"{claim.path}/supplements", paint)["reopened_groups"] == []


def lump_sums_beside_every_task():
    """Each of the catalog's tasks differs in its measurement, its unit price and its lump sums."""
    def lines(quantity, price):
        return [line(i, 0, bundle(i // 2), quantity, ["sq", "ls"][i % 2], price) for i in range(LINES)]

    claim = Claim("lump sums")
    [group] = claim.estimate(lines(2, 400), lines(1, 300))
    assert (group["comparison"]["quantity"], group["comparison"]["price"]) == (400 * LINES // 2, 600 * LINES // 2)
    tasks = ok(claim.adjuster, f"{claim.path}/groups/{group['id']}")["tasks"]
    assert [len(task["explanation"]) for task in tasks] == [3] * 2 * LINES


def many_groups():
    """Every line has a group of its own, and a supplement moves enough to reach the limit."""
    def lines(tasks):
        return [line(i, i % AREAS, tasks[i // AREAS], f"{i}.33", "ls", "17.77") for i in range(LINES)]

    claim = Claim("many groups")
    assert refusal(claim.adjuster, f"{claim.path}/areas", {"code": "x", "name": "x"}) == "too_many_areas"
    theirs = lines(["carpet", "window", "debris", "insulation"])
    claim.estimate(lines(["shingles", "decking", "paint", "ridge-cap"]), theirs)
    supplements = f"{claim.path}/supplements"
    ours = lines(["dehumidifier", "drywall-replacement", "carpet", "window"])
    check_totals(ok(claim.contractor, supplements, {"number": 1, "lines": ours})["totals"], ours, theirs)
    ok(ADMIN, "/tasks", {"code": "siding", "name": "Siding", "work": "siding", "dimension": "area"})
    extra = [line(0, 0, "siding", 1, "sf", 1)]
    assert refusal(claim.contractor, supplements, {"number": 2, "lines": extra}) == "too_many_groups"

    groups = ok(claim.adjuster, f"{claim.path}/comparison")["groups"]
    assert len(groups) == GROUPS
    assert len(ok(ADMIN, "/reports/open-differences")["items"]) == 100
    with ThreadPoolExecutor(4) as pool:
        list(pool.map(lambda group: claim.agree(group, 10), groups))
    assert len(ok(ADMIN, "/reports/uninvoiced")["items"]) == 100
    items = [{"group_id": group["id"], "amount": 10} for group in groups]
    assert ok(claim.contractor, f"{claim.path}/invoices", {"number": "all", "items": items})["total"] == 10 * GROUPS
    assert ok(ADMIN, f"{claim.path}/comparison")["progress"]["uninvoiced"] == 0

    # The contractor withdraws every line but one, which is agreed again for more.
    rest = {"number": 2, "lines": [{**ours[0], "quantity": 2}], "withdraw": [each["ref"] for each in ours[1:]]}
    ok(claim.contractor, supplements, rest)
    [kept] = [group for group in ok(ADMIN, f"{claim.path}/comparison")["groups"] if group["comparison"]["contractor"]]
    claim.agree(kept, 20)
    more = {"number": "more", "items": [{"group_id": kept["id"], "amount": 10}]}
    assert refusal(claim.contractor, f"{claim.path}/invoices", more) == "claim_overbilled"
    assert [row["excess"] for row in report("overbilled")] == [10] * (LINES - 1)


def many_claims_at_once():
    """After a storm, many claims are worked on together, and none is turned away for another."""
    def work(number):
        claim = Claim(f"storm {number}")
        ours = [line(i, i % 10, "roof-replacement", 10, "sq", 500) for i in range(10)]
        theirs = [line(i, i % 10, "shingles", 900, "sf", "3.25") for i in range(10)]
        for group in claim.estimate(ours, theirs):
            claim.agree(group, 4000)
        for supplement in range(1, 6):
            ours[supplement]["quantity"] += 1
            body = {"number": supplement, "lines": ours}
            assert len(ok(claim.contractor, f"{claim.path}/supplements", body)["reopened_groups"]) == 1

    with ThreadPoolExecutor(12) as pool:
        list(pool.map(work, range(36)))


def wait_until_up(copy):
    for _ in range(600):
        try:
            if call(ADMIN, "/healthz", copy=copy)[0] == 200:
                return
        except OSError:
            pass
        time.sleep(0.1)
    raise TimeoutError("the server didn't start")


with open("server.log", "w") as log:
    servers = [
        subprocess.Popen([os.environ["PROGRAM"]], stdout=log, stderr=log,
                         env={**os.environ, "PORT": str(port), "ADMIN_TOKEN": ADMIN})
        for port in PORTS
    ]
try:
    for index in range(len(PORTS)):
        wait_until_up(index)
    many_claims_at_once()
    many_groups()
    fill_catalog()
    one_huge_group("one bundle", lambda i: bundle(0))
    one_huge_group("a bundle for each line", bundle)
    one_huge_group("a basic task for each line", basic)
    supplement_beside_a_huge_agreement()
    lump_sums_beside_every_task()
except BaseException:
    with open("server.log") as log:
        print("".join([entry for entry in log if "audit" not in entry][-20:]))
    raise
finally:
    for server in servers:
        server.terminate()
    for server in servers:
        server.wait()
