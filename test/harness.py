"""What the scripts beside this share: a client, a large catalog, and two copies of the built server."""
import json
import os
import subprocess
import time
import urllib.error
import urllib.request
from concurrent.futures import ThreadPoolExecutor
from decimal import ROUND_HALF_UP, Decimal

ADMIN = "an admin token for this script"
PORTS = [int(os.environ["PORT"]), int(os.environ["PORT"]) + 1]
LINES, AREAS, GROUPS = 2000, 500, 5000


def call(token, path, body=None, copy=0, key=None):
    """Sends a GET, or a POST if there's a body. Returns the status and the reply's JSON."""
    # A Decimal goes as a float, which prints the same, since none here has over 15 digits.
    data = None if body is None else json.dumps(body, default=float, ensure_ascii=False).encode()
    headers = {"Authorization": f"Bearer {token}", "Content-Type": "application/json"}
    if key:
        headers["Idempotency-Key"] = key
    request = urllib.request.Request(f"http://127.0.0.1:{PORTS[copy]}{path}", data, headers)
    started = time.monotonic()
    try:
        reply = urllib.request.urlopen(request, timeout=60)
    except urllib.error.HTTPError as refusal:
        reply = refusal
    with reply:
        text = reply.read()
    if (took := time.monotonic() - started) > 0.1:
        print(f"{took:.2f} s: {path}")
    return reply.status, json.loads(text, parse_float=Decimal) if text.startswith(b"{") else None


def ok(token, path, body=None):
    status, reply = call(token, path, body)
    assert status in (200, 201), (path, status, reply)
    return reply


def refusal(token, path, body):
    status, reply = call(token, path, body)
    return reply.get("code", status)


def report(name):
    rows, after = [], ""
    while after is not None:
        page = ok(ADMIN, f"/reports/{name}?after={after}")
        rows, after = rows + page["items"], page.get("next")
    return rows


def person(role):
    account = ok(ADMIN, "/accounts", {"name": role, "role": role})["id"]
    return account, ok(ADMIN, f"/accounts/{account}/token", {})["token"]


def area_code(number):
    return str(number).rjust(60, "a")


def line(ref, area, task, quantity, unit, price):
    return {"ref": str(ref).rjust(60, "r"), "area": area_code(area), "task": task, "unit": unit,
            "quantity": Decimal(quantity), "unit_price": Decimal(price), "description": "🌀" * 500}


def worth(lines):
    cent = Decimal("0.01")
    return sum((each["quantity"] * each["unit_price"]).quantize(cent, ROUND_HALF_UP) for each in lines)


def check_totals(totals, ours, theirs):
    assert (totals["contractor"], totals["insurer"]) == (worth(ours), worth(theirs)), totals
    assert totals["scope"] + totals["quantity"] + totals["price"] == worth(ours) - worth(theirs)


class Claim:
    def __init__(self, number, has_whole=False):
        """Its whole, if it has one, is area 0, and covers all the others. The last joins it late."""
        contractor_id, self.contractor = person("contractor")
        _, self.adjuster = person("adjuster")
        areas = [{"code": area_code(i), "name": "🌀" * 200} for i in range(AREAS)]
        if has_whole:
            late = {**areas.pop(), "part_of": areas[0]["code"]}
            areas[0]["covers"] = [area["code"] for area in areas[1:]]
        body = {"number": number, "address": "1 Gulf Road", "contractor_id": contractor_id, "areas": areas}
        self.path = f"/claims/{ok(self.adjuster, '/claims', body)['id']}"
        if has_whole:
            ok(self.adjuster, f"{self.path}/areas", late)

    def estimate(self, ours, theirs):
        ok(self.contractor, f"{self.path}/estimate", {"lines": ours})
        check_totals(ok(self.adjuster, f"{self.path}/estimate", {"lines": theirs})["totals"], ours, theirs)
        return ok(ADMIN, f"{self.path}/comparison")["groups"]

    def agree(self, group, amount):
        offer = {"version": group["standing"]["version"], "amount": amount}
        for side in (self.contractor, self.adjuster):
            standing = ok(side, f"{self.path}/groups/{group['id']}/offers", offer)
        assert standing["status"] == "agreed"


def basic(number):
    return str(number).rjust(60, "t")


def bundle(number):
    return str(number).rjust(60, "b")


def fill_catalog():
    """Adds a basic task and a bundle for every line of a claim, each as large as it can be."""
    def add(code, **more):
        ok(ADMIN, "/tasks", {"code": code, "name": "🌀" * 200, "work": "w" * 60, "dimension": "area", **more})

    def parts(i):
        return [{"task": basic((100 * i + at) % (2 * LINES)), "percent": 1} for at in range(100)]

    with ThreadPoolExecutor(8) as pool:
        list(pool.map(lambda i: add(basic(i)), range(2 * LINES)))
        list(pool.map(lambda i: add(bundle(i), parts=parts(i)), range(2 * LINES)))


def wait_until_up(copy):
    for _ in range(600):
        try:
            if call(ADMIN, "/healthz", copy=copy)[0] == 200:
                return
        except OSError:
            pass
        time.sleep(0.1)
    raise TimeoutError("the server didn't start")


def run(*checks):
    with open("server.log", "w") as log:
        servers = [
            subprocess.Popen([os.environ["PROGRAM"]], stdout=log, stderr=log,
                             env={**os.environ, "PORT": str(port), "ADMIN_TOKEN": ADMIN})
            for port in PORTS
        ]
    try:
        for index in range(len(PORTS)):
            wait_until_up(index)
        for check in checks:
            check()
    except BaseException:
        with open("server.log") as log:
            print("".join([entry for entry in log if "audit" not in entry][-20:]))
        raise
    finally:
        for server in servers:
            server.terminate()
        for server in servers:
            server.wait()
