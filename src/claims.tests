import keys
import server/scenarios
import ./scene { add_person, claim_body, open_job, supervisor, with_server }

with scenarios, keys.Keys, KeyChecks = scene.server_keys()

test "an adjuster opens a claim once, with a contractor as its other side" {
  with_server(() => {
    (ann, cal) = (add_person("ann", :adjuster), add_person("cal", :contractor))
    body = claim_body("HU-1", cal.id)
    expect cal.client.post("/claims", body).status() == 403
    expect supervisor().post("/claims", body).status() == 403
    for id in [ann.id, 1, 99] {
      expect ann.client.post("/claims", claim_body("HU-1", id)).text_at("field") == "contractor_id"
    }

    expect ann.client.post("/claims", body.replace(`"south"`, `"north"`)).text_at("field")
      == "areas"
    expect ann.client.post("/claims", body).status() == 201
    expect ann.client.post("/claims", body).text_at("code") == "claim_exists"
  })
}

test "only its two sides and supervisors see a claim" {
  with_server(() => {
    (job, other) = (open_job("gulf"), open_job("bay"))
    for client in [job.contractor, job.adjuster, supervisor()] {
      expect client.get(job.path).text_at("number") == "gulf"
    }

    for client in [other.contractor, other.adjuster] {
      expect client.get(job.path).status() == 404
      expect client.get("/claims").int_at("items.size") == 1
    }

    expect supervisor().get("/claims").int_at("items.size") == 2
  })
}

test "working with someone on one claim doesn't open their other claims" {
  with_server(() => {
    (ann, abe) = (add_person("ann", :adjuster), add_person("abe", :adjuster))
    (cal, cy) = (add_person("cal", :contractor), add_person("cy", :contractor))
    path = "/claims/{ann.client.post("/claims", claim_body("HU-1", cal.id)).int_at("id")}"
    expect ann.client.post("/claims", claim_body("HU-2", cy.id)).status() == 201
    expect abe.client.post("/claims", claim_body("HU-3", cal.id)).status() == 201
    for client in [cy.client, abe.client] {
      expect client.get(path).status() == 404
      expect client.post("{path}/estimate", `{"lines":[]}`).status() == 404
      expect client.get("/claims").int_at("items.size") == 1
    }

    for client in [ann.client, cal.client] {
      expect client.get("/claims").int_at("items.size") == 2
    }
  })
}
