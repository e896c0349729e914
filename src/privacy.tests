// Nothing that's sent to an outsider, even a refusal, depends on someone else's claim.
import keys
import server/scenarios { Reply }
import server/two_worlds
import ./money { Usd }
import ./scene { Job, add_person, claim_body, offer_body, open_job, with_server }

with scenarios, keys.Keys, KeyChecks = scene.server_keys()

// Estimates one group, agrees on it and invoices it.
fn Job.settle(self, group_id: Int, line: Str, amount: Usd, invoice: Str) -> Reply {
  expect @estimate(:contractor, [line]).status() == 201
  for client in [@contractor, @adjuster] {
    expect client.post("{@path}/groups/{group_id}/offers", offer_body(1, amount)).status() == 200
  }

  reply = @invoice_by_id(invoice, [(group_id, amount.div(2, :floor))])
  expect reply.status() == 201
  reply
}

// The outsiders have a claim of their own, so that each route has something to work on.
fn other_job() -> Job {
  other = open_job("bay")
  _ = other.settle(1, "1 north shingles 1 sq 100", 100, "B-1")
  other
}

test "outsiders can't tell that a claim exists" {
  set_time_limit(10m)
  two_worlds.run(
    with_server,
    worlds => {
      other = other_job()
      (ann, cal) = (add_person("ann", :adjuster), add_person("cal", :contractor))
      _ = worlds.secretly(
        owner: cal.client,
        outsiders: [other.contractor, other.adjuster],
        () => ann.client.post("/claims", claim_body("gulf", cal.id)),
      )
      worlds.also_get(["/claims?limit=1"])
    },
    except: ["POST /claims"],  // It tells an adjuster that a number is taken, and the next id.
  )
}

// Ids count up across all claims, so both worlds take the same number of them.
test "outsiders can't tell what a claim's lines, agreements or invoices say" {
  set_time_limit(10m)
  two_worlds.run(with_server, worlds => {
    (other, job) = (other_job(), open_job("gulf"))
    _ = worlds.secretly_either(
      owner: job.adjuster,
      outsiders: [other.contractor, other.adjuster],
      () => job.settle(2, "1 north shingles 8 sq 300", 2400, "B-1"),
      () => job.settle(2, "2 kitchen paint 400 sf 2", 700, "G-1"),
    )
  })
}
