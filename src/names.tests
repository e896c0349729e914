import keys
import server/scenarios { Reply }
import ./scene { Job, claim_body, supervisor, with_server }

with scenarios, keys.Keys, KeyChecks = scene.server_keys()

fn expect_bad_field(reply: Reply, field: Str) {
  expect reply.status() == 400 and reply.text_at("field") == field
}

// All that the writes in these tests could change.
fn Job.shown(self) -> List<Text> {
  paths: List<Text> = ["/tasks", "/claims", @path, "{@path}/comparison", "{@path}/invoices"]
  paths.map(path => supervisor().get(path).body)
}

test "text with a NUL is refused, and the reply says where it is" {
  with_server(() => {
    job = scene.shingled_slope()
    before = job.shown()
    expect_bad_field(job.supplement(:contractor, 1, ["S\0 south shingles 1 sq 1"]), "lines[0].ref")
    lines = """
      \{"number":1,"lines":[
        \{"ref":"1","area":"south","task":"shingles","quantity":1,"unit":"sq","unit_price":1},
        \{"ref":"2","area":"south","task":"paint","quantity":1,"unit":"sf","unit_price":1,"description":"a\\u0000"}]}
      """
    expect_bad_field(job.contractor.post("{job.path}/supplements", lines), "lines[1].description")
    expect_bad_field(job.invoice("I\0", [("north", 1)]), "number")
    expect_bad_field(
      job.adjuster.post("/claims", claim_body("HU\0", 2, []).replace(`12 HU\u0000`, "12")),
      "number",
    )
    expect_bad_field(
      job.adjuster.post("/claims", claim_body("HU", 2).replace("Street", `\u0000`)),
      "address",
    )
    expect_bad_field(supervisor().post("/accounts", `{"name":"\u0000","role":"adjuster"}`), "name")
    task = `{"code":"gutter","name":"a\u0000","work":"gutters","dimension":"length"}`
    expect_bad_field(supervisor().post("/tasks", task), "name")
    expect_bad_field(job.adjuster.post("{job.path}/areas", `{"code":"a","name":"\u0000a"}`), "name")
    expect job.shown() == before and scene.add_person("sue", :supervisor).id == 4
  })
}
