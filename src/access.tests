import keys
import server/access_test { Customer }
import server/request_search
import server/scenarios
import server/test_db
import ./jobs { estimated_job }
import ./scene { with_server }

with scenarios, keys.Keys, KeyChecks = scene.server_keys()

const overlay: Str = """
  \{"code": "overlay", "name": "Overlay", "work": "roofing", "dimension": "area",
   "parts": [\{"task": "shingles", "percent": 90}, \{"task": "underlayment", "percent": 10}]}
  """

fn set_up_claim(name: Str) -> Customer {
  job = estimated_job(name, ["north", "south", "kitchen", "roof north south", "porch", "shed"])
  _ = job.add_area("yard porch shed")
  _ = job.add_part(:insurer, "east")
  job.agree("north", 5500)
  _ = job.offer(:contractor, "south", 2400)
  _ = job.contractor.post(
    "{job.path}/areas",
    json.object().put("code", "attic").put("name", "{name} attic").finish(),
  )
  _ = job.supplement(:contractor, 1, ["C4 attic insulation 100 sf 2"], withdraw: ["C3"])
  invoice = job.invoice("{name}-1", [("north", 100)]).int_at("id")
  _ = job.adjuster.get("{job.path}/invoices/{invoice}")
  _ = job.void(invoice, "{name} sent it by mistake")
  submission = job.adjuster.get("{job.path}/submissions").int_at("items.0.id")
  _ = job.adjuster.get("{job.path}/submissions/{submission}")
  _ = job.adjuster.get("{job.group_path("north")}/agreements")
  _ = scene.supervisor().post("/tasks", overlay.replace("overlay", "{name}-overlay"))
  for dimension in ["length", "volume", "count", "time"] {
    named =
      json.object().put("code", "{name}-{dimension}").put("name", "Other").put("work", "other")
    _ = scene.supervisor().post("/tasks", named.put("dimension", dimension).finish())
  }

  Customer {
    people: [job.adjuster, job.contractor],
    staff: [scene.supervisor()],
    staff_only: ["/accounts/*", "/reports/*", "POST /tasks"],
    never_changes: [
      ([job.contractor], "select * from line where side = 'insurer'"),
      ([job.adjuster], "select * from line where side = 'contractor'"),
      ([job.adjuster], "select * from invoice_item"),
      ([job.adjuster], "select * from invoice_void"),
    ],
  }
}

// This finds each route by itself, including any that's added later.
test "each route keeps one claim's people from another's" {
  set_time_limit(10m)
  access_test.run(
    with_server,
    set_up_claim,
    [
      :shared("GET /tasks"),
      :shared_input("POST /claims", "contractor_id"),  // An adjuster may name any contractor.
    ],
    read_rows: test_db.rows,
  )
}

test "no generated request breaks a rule of the database, or gets a 500" (
  seed: request_search.Seed,
) {
  set_time_limit(10m)
  request_search.run(with_server, seed, set_up_claim)
}
