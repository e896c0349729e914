import keys
import tasks
import server/scenarios
import ./jobs { estimated_job }
import ./scene { offer_body, open_job, supervisor, with_server }

with scenarios, keys.Keys, KeyChecks = scene.server_keys()

test "a group is agreed when both sides offer the same amount, and not before" {
  with_server(() => {
    job = estimated_job()
    expect job.offer(:contractor, "north", 5800).text_at("status") == "open"
    expect job.offer(:contractor, "north", 5800).text_at("status") == "open"
    expect job.offer(:insurer, "north", 5500).text_at("status") == "open"
    expect job.offer(:contractor, "north", 5500.01).text_at("status") == "open"
    expect job.offer(:contractor, "north", 5500).json_at("agreed") == "5500.00"
    expect job.status("north") == "agreed" and job.status("south") == "open"
  })
}

test "neither side backs out of an agreement, and saying it again changes nothing" {
  with_server(() => {
    job = estimated_job()
    job.agree("north", 5500)
    expect job.offer(:insurer, "north", 5000).text_at("code") == "already_agreed"
    expect job.offer(:insurer, "north", 5500).text_at("status") == "agreed"
    history = job.contractor.get("{job.group_path("north")}/agreements")
    expect history.int_at("items.size") == 1 and history.json_at("items.0.amount") == "5500.00"
  })
}

test "a supervisor makes no offer, and none is negative" {
  with_server(() => {
    job = estimated_job()
    expect supervisor().post("{job.group_path("north")}/offers", offer_body(2, 1)).status() == 403
    expect job.offer(:insurer, "north", -1).status() == 400
  })
}

test "an offer lapses when the other side's estimate changes the group" {
  with_server(() => {
    job = open_job()
    _ = job.estimate(:contractor, ["1 north shingles 10 sq 300"])
    _ = job.offer(:contractor, "north", 3000)
    _ = job.estimate(:insurer, ["1 north shingles 12 sq 300"])
    stale = job.adjuster.post("{job.group_path("north")}/offers", offer_body(1, 3000))
    expect stale.text_at("code") == "stale_version"
    expect job.offer(:insurer, "north", 3000).text_at("status") == "open"
  })
}

test "matching offers that are made at the same time agree once" {
  with_server(() => {
    job = estimated_job()
    (north, clients) = (job.group_path("north"), [job.contractor, job.adjuster])
    statuses =
      tasks.map_index(4, i => clients[i % 2].post("{north}/offers", offer_body(2, 5500)).status())
    expect statuses.all(status => status == 200) and job.status("north") == "agreed"
    expect job.adjuster.get("{north}/agreements").int_at("items.size") == 1
  })
}
