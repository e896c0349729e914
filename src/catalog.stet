// The catalog of tasks. Supervisors add to it, and a task never changes once it's there, since
// that would regroup estimates and alter agreements behind both sides' backs.
import error
import json { Json }
import sql { Row }
import server/db { Page, Tx }
import server/http { Created, SignedIn, Staff }
import server/owned
import server/verbs { Verbs }
import ./access
import ./names { Code, Name }
import ./refusals { bad_field }
import ./task { Dimension, Part, Parts, Task }

pub fn add_routes(edit router: http.Router<Text>) {
  router.read("GET /tasks", list_tasks)
  router.change("POST /tasks", add_task)
}

data TaskRow is Row {
  code: Code,
  name: Name,
  work: Code,
  dimension: Dimension,
  parts: json.AsText<Parts>,
}

fn TaskRow.task(self) -> Task {
  Task { code: @code, name: @name, work: @work, dimension: @dimension, parts: @parts.value }
}

// Returns the tasks that have these codes, and leaves out any that the catalog lacks.
pub fn find(edit tx: Tx, codes: [Text]) -> Map<Text, Frozen<Task>> {
  rows = tx.all<TaskRow>("select * from {access.tasks()} where code = any({codes})")
  Map.of(rows, row => (row.code, Frozen.of(row.task())))
}

fn list_tasks(_: SignedIn<Text>, paging: owned.Wanted<500>) -> Page<Task> {
  page = db.page<TaskRow>(access.tasks(), "work, code", paging.page())
  Page { items: page.items.map(row => row.task()), next: page.next }
}

data NewTask is Json {
  code: Code,
  name: Name,
  work: Code,
  dimension: Dimension,
  parts: Parts? = none,  // Only a bundle has these.
}

fn add_task(supervisor: Staff<Text>, edit tx: Tx, new: NewTask) -> http.Response {
  // allow(slow-guard): it adds up at most 100 numbers.
  parts: Parts = new.parts else [Part { task: new.code, percent: 100 }]
  row = TaskRow {
    code: new.code,
    name: new.name,
    work: new.work,
    dimension: new.dimension,
    parts: json.AsText(parts),
  }

  if new.parts is not none { check_parts(edit tx, row.task()) }
  if tx.insert_all(access.editable_tasks(supervisor), [row], on_conflict: "do nothing") == 0 {
    fail error.conflict("the catalog already has that task", code: "task_exists")
  }

  http.empty(201)
}

fn check_parts(edit tx: Tx, bundle: Task) {
  var unused = find(edit tx, bundle.parts.map(part => part.task))
  for at, part in bundle.parts {
    if unused.swap_remove(part.task) is some(found) and bundle.can_include(found) { continue }
    fail bad_field(
      "parts[{at}].task",
      "must be a basic task of the same work and dimension, listed once",
    )
  }
}
