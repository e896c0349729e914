import keys
import tasks
import server/scenarios { Reply, anonymous }
import ./scene { add_person, expect_bad_field, supervisor, with_server }

with scenarios, keys.Keys, KeyChecks = scene.server_keys()

fn add_bundle(parts: [(Str, Int)]) -> Reply {
  listed = parts.map(((task, percent)) => "\{\"task\":\"{task}\",\"percent\":{percent}}")
  start = `{"code":"overlay","name":"Overlay","work":"roofing","dimension":"area","parts":[`
  supervisor().post("/tasks", start + listed.join(",") + "]}")
}

test "the built-in bundles meet the rules for new ones" {
  with_server(() => {
    listed = json.decode<List<Task>>(supervisor().get("/tasks").json_at("items"))
    expect listed.count(each => not each.is_basic()) == 2
    for bundle in listed {
      for part in bundle.parts {
        expect listed.any(other => other.code == part.task and bundle.can_include(other))
      }
    }
  })
}

test "a supervisor adds a task once, and anyone who's signed in sees it" {
  with_server(() => {
    ann = add_person("ann", :adjuster).client
    body = `{"code":"gutter","name":"Replace gutter","work":"gutters","dimension":"length"}`
    expect ann.post("/tasks", body).status() == 403
    expect supervisor().post("/tasks", body).status() == 201
    expect supervisor().post("/tasks", body).text_at("code") == "task_exists"
    expect ann.get("/tasks").contains("Replace gutter")
    expect anonymous().get("/tasks").status() == 401
  })
}

test "a bundle is made of basic tasks of its own work, whose shares add up" {
  with_server(() => {
    _ = supervisor()
      .post("/tasks", `{"code":"jack","name":"Jack","work":"roofing","dimension":"count"}`)
    expect add_bundle([("shingles", 90), ("underlayment", 9)]).status() == 400
    expect add_bundle([]).status() == 400
    for other in ["shingles", "decking", "jack", "roof-replacement", "overlay", "unknown"] {
      refusal = add_bundle([("shingles", 90), (other, 10)])
      expect_bad_field(refusal, "parts[1].task")
    }

    expect add_bundle([("shingles", 90), ("underlayment", 10)]).status() == 201
  })
}

test "a task that's added twice at once is refused as one that exists" {
  with_server(() => {
    body = `{"code":"gutter","name":"Replace gutter","work":"gutters","dimension":"length"}`
    replies = simulate(only: [], () => tasks.map_index(2, _ => supervisor().post("/tasks", body)))
    expect replies.count(reply => reply.status() == 201) == 1
    expect replies.count(reply => reply.contains("task_exists")) == 1
  })
}
