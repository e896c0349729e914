import keys
import server/scenarios { TestClient }
import ./jobs { agreed_on, roofed_areas }
import ./scene { Job, claim_body, expect_bad_field, supervisor, with_server }

with scenarios, keys.Keys, KeyChecks = scene.server_keys()

// All that the writes in these tests could change.
fn Job.shown(self) -> List<Text> {
  paths: List<Text> = ["/tasks", "/claims", @path, "{@path}/comparison", "{@path}/invoices"]
  paths.map(path => supervisor().get(path).body)
}

test "text with a NUL is refused, and the reply says where it is" {
  with_server(() => {
    job = agreed_on(:shingles_6000, roofed_areas)
    before = job.shown()
    expect_bad_field(job.supplement(:contractor, 1, ["S\0 south shingles 1 sq 1"]), "lines[0].ref")
    lines: [Str] = ["1 south shingles 1 sq 1", "2 south paint 1 sf 1 a\0"]
    expect_bad_field(job.supplement(:contractor, 1, lines), "lines[1].description")
    expect_bad_field(job.invoice("I\0", [("north", 1)]), "number")
    expect_bad_field(
      job.adjuster.post("/claims", claim_body("HU\0", 2, []).replace(`12 HU\u0000`, "12")),
      "number",
    )
    expect_bad_field(
      job.adjuster.post("/claims", claim_body("HU", 2).replace("Street", `\u0000`)),
      "address",
    )
    expect_bad_field(supervisor().post("/accounts", `{"name":"\u0000","role":"adjuster"}`), "name")
    task = `{"code":"gutter","name":"a\u0000","work":"gutters","dimension":"length"}`
    expect_bad_field(supervisor().post("/tasks", task), "name")
    expect_bad_field(job.adjuster.post("{job.path}/areas", `{"code":"a","name":"\u0000a"}`), "name")
    expect job.shown() == before and scene.add_person("sue", :supervisor).id == 4
  })
}

// A request that would be taken, with every text that its route can have.
data Write { client: TestClient, path: Text, body: Str }

// The job's north slope is group 1, and is agreed. Each write needs those before it.
fn Job.writes(self) -> List<Write> {
  [
    Write { client: supervisor(), path: "/accounts", body: `{"name":"Sue","role":"supervisor"}` },
    Write {
      client: supervisor(),
      path: "/tasks",
      body: `{"code":"a","name":"A","work":"roofing","dimension":"area","parts":[{"task":"shingles","percent":100}]}`,
    },
    Write {
      client: @adjuster,
      path: "/claims",
      body: `{"number":"2","address":"A","contractor_id":2,"areas":[{"code":"a","name":"A"},{"code":"b","name":"B"},{"code":"c","name":"C","covers":["a","b"]}]}`,
    },
    Write { client: @adjuster, path: "{@path}/areas", body: `{"code":"a","name":"A"}` },
    Write { client: @adjuster, path: "{@path}/areas", body: `{"code":"b","name":"B"}` },
    Write {
      client: @adjuster,
      path: "{@path}/areas",
      body: `{"code":"c","name":"C","covers":["a","b"]}`,
    },
    Write {
      client: @adjuster,
      path: "{@path}/areas",
      body: `{"code":"d","name":"D","part_of":"c"}`,
    },
    Write {
      client: @contractor,
      path: "{@path}/invoices",
      body: `{"number":"I-1","items":[{"group_id":1,"amount":1}]}`,
    },
    Write { client: @contractor, path: "{@path}/invoices/1/void", body: `{"reason":"A mistake"}` },
    Write {
      client: @adjuster,
      path: "{@path}/estimate",
      body: `{"lines":[{"ref":"1","area":"a","task":"paint","quantity":1,"unit":"sf","unit_price":1,"description":"A"}]}`,
    },
    Write {
      client: @adjuster,
      path: "{@path}/supplements",
      body: `{"number":1,"withdraw":["1"],"lines":[{"ref":"2","area":"a","task":"paint","quantity":1,"unit":"sf","unit_price":1,"description":"A"}]}`,
    },
  ]
}

// Returns the body once for each of its texts, with `extra` at the start or the end of that one.
fn spoiled(body: Str, extra: Str, is_at_start: Bool) -> List<Text> {
  pieces = body.split('"').map(piece => Text(piece))
  var bodies = List<Text>()
  for at in 1..pieces.size by 2 {
    if pieces[at + 1].starts_with(":") { continue }  // That's a field's name.
    var changed = copy pieces
    changed[at] = if is_at_start { extra + pieces[at] } else { pieces[at] + extra }
    bodies.push(changed.join("\""))
  }

  bodies
}

test "a NUL in any text of any write gets the same field as text that's too long" {
  is_at_start = each(true, false)
  with_server(() => {
    job = scene.open_job()
    _ = job.estimate(:contractor, ["N north shingles 12 sq 500"])
    job.agree("north", 6000)
    for write in job.writes() {
      too_long = spoiled(write.body, "x".repeat(501), is_at_start)
      for at, body in spoiled(write.body, `\u0000`, is_at_start) {
        field = write.client.post(write.path, too_long[at]).text_at("field")
        expect_bad_field(write.client.post(write.path, body), field)
      }

      expect write.client.post(write.path, write.body).status() is 200 | 201
    }
  })
}
