import keys
import server/scenarios
import ./jobs { billed_for }
import ./scene { add_person, claim_body, expect_bad_field, open_job, supervisor, with_server }

with scenarios, keys.Keys, KeyChecks = scene.server_keys()

test "either side adds an area, once" {
  with_server(() => {
    job = open_job()
    attic = `{"code":"attic","name":"Attic"}`
    expect supervisor().post("{job.path}/areas", attic).status() == 403
    expect job.contractor.post("{job.path}/areas", attic).status() == 201
    expect job.adjuster.post("{job.path}/areas", attic).text_at("code") == "area_exists"
    expect job.adjuster.post("{job.path}/areas", `{"code":"Attic","name":"Attic"}`).status() == 400
    expect job.adjuster.get(job.path).int_at("areas.size") == 4
  })
}

const roofed: [Str] = ["roof south north", "north", "south", "porch", "shed"]

const bad_wholes: [Str] = [
  "yard porch",
  "yard porch porch",
  "yard porch barn",
  "yard porch yard",
  "yard porch roof",
  "yard porch north",
]

test "a whole that's added covers two or more areas, which are neither wholes nor parts" {
  with_server(() => {
    job = open_job(areas: roofed)
    before = job.adjuster.get(job.path).body
    empty = job.adjuster.post("{job.path}/areas", `{"code":"yard","name":"Yard","covers":[]}`)
    for refusal in bad_wholes.map(words => job.add_area(words)) + [empty] {
      expect_bad_field(refusal, "covers")
    }

    expect job.adjuster.get(job.path).body == before
    expect job.add_area("yard porch shed").status() == 201
    shown = job.adjuster.get(job.path)
    expect shown.json_at("areas.0") == `{"code":"north","name":"The north of gulf"}`
    expect shown.json_at("areas.2.covers") == `["south","north"]`
    expect shown.json_at("areas.5.covers") == `["porch","shed"]`
  })
}

test "a new claim's wholes are held to the same rule, wherever they are in its list" {
  with_server(() => {
    (ann, cal) = (add_person("ann", :adjuster), add_person("cal", :contractor))
    for words in bad_wholes {
      refusal = ann.client.post("/claims", claim_body("HU-1", cal.id, roofed + [words]))
      expect_bad_field(refusal, "areas[5].covers")
    }

    nested = claim_body("HU-1", cal.id, ["yard porch roof"] + roofed)
    expect ann.client.post("/claims", nested).text_at("field") == "areas[0].covers"
    expect ann.client.get("/claims").int_at("items.size") == 0
  })
}

test "adding a whole changes no group" {
  with_server(() => {
    job = billed_for(:shingles_3000)
    before = job.comparison().body
    expect job.add_area("roof north south").status() == 201
    expect job.comparison().body == before
  })
}

test "a new area can be a part of one of the claim's wholes, unless it's a whole itself" {
  with_server(() => {
    (job, other) = (open_job(areas: roofed), open_job("bay", ["a", "b", "yard a b"]))
    (areas, before) = ("{job.path}/areas", job.adjuster.get(job.path).body)
    not_wholes: [Str] = ["north", "porch", "nowhere", "barn", "yard", "Roof", ""]
    both = [`["porch","shed"]`, "[]"].map(
      covers => "\{\"code\":\"barn\",\"name\":\"Barn\",\"part_of\":\"roof\",\"covers\":{covers}}"
    )
    refusals = not_wholes.map(whole => job.add_part(:insurer, "barn", whole))
      + both.map(body => job.adjuster.post(areas, body))
    for refusal in refusals { expect_bad_field(refusal, "part_of") }

    expect job.add_part(:insurer, "porch").text_at("code") == "area_exists"
    expect job.adjuster.get(job.path).body == before
    expect other.add_part(:insurer, "barn", "yard").status() == 201

    for body in [
      `{"code":"east","name":"East","part_of":"roof","covers":null}`,
      `{"code":"barn","name":"Barn","part_of":null}`,
      `{"code":"yard","name":"Yard","part_of":null,"covers":["barn","shed"]}`,
    ] {
      expect job.adjuster.post(areas, body).status() == 201
    }

    shown = job.adjuster.get(job.path)
    expect shown.json_at("areas.1") == `{"code":"east","name":"East"}`
    expect shown.json_at("areas.4.covers") == `["south","north","east"]`
    expect job.add_area("back east porch").text_at("field") == "covers"
  })
}

test "a new claim's areas can't have part_of" {
  with_server(() => {
    (ann, cal) = (add_person("ann", :adjuster), add_person("cal", :contractor))
    body = claim_body("HU-1", cal.id, roofed).replace(`"shed",`, `"shed","part_of":"roof",`)
    refusal = ann.client.post("/claims", body)
    expect_bad_field(refusal, "areas[4].part_of")
  })
}
