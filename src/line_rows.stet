// Lines as callers send them, and as they're stored.
import json { Json }
import sql { Row }
import server/db { Tx }
import ./access { Viewer, Writer }
import ./areas
import ./catalog
import ./groups { GroupRow }
import ./line { Line, LineQuantity }
import ./money { LineAmount, Usd }
import ./names { Code, Description, Ref }
import ./refusals { bad_field }
import ./side { Side }
import ./task { Task }
import ./units { Unit }

pub data SentLine is Json, Row {
  ref: Ref,
  area: Code,
  task: Code,
  quantity: LineQuantity,
  unit: Unit,
  unit_price: LineAmount,
  description: Description = "",
}

// Checks each line against the catalog and the claim's areas.
pub fn read_sent(edit tx: Tx, writer: Writer, sent: [SentLine]) -> List<Line> {
  area_codes = areas.load_codes(edit tx, writer.viewer)
  tasks = catalog.find(edit tx, sent.map(given => given.task))
  var lines = List<Line>(), refs = Set<Text>()
  for at, given in sent {
    if refs.has(given.ref) { fail bad_field("lines[{at}].ref", "is listed twice") }
    refs.add(given.ref)
    if not area_codes.has(given.area) {
      fail bad_field("lines[{at}].area", "isn't an area of the claim")
    }

    task = tasks.get(given.task) else fail bad_field("lines[{at}].task", "isn't in the catalog")
    if not given.unit.can_measure(task.dimension) {
      fail bad_field("lines[{at}].unit", "must be a unit of {task.dimension}, or ls")
    }

    if not line.is_within_limit(given.quantity, given.unit_price) {
      fail bad_field("lines[{at}].unit_price", "makes the line more than {money.max_line_amount}")
    }

    lines.push(given.line(writer.side, task))
  }

  lines
}

fn SentLine.line(self, side: Side, task: Frozen<Task>) -> Line {
  Line {
    side,
    ref: @ref,
    area: @area,
    task,
    quantity: @quantity,
    unit: @unit,
    unit_price: @unit_price,
    description: @description,
  }
}

pub fn SentLine.of(known: Line) -> SentLine {
  SentLine {
    ref: known.ref,
    area: known.area,
    task: known.task.code,
    quantity: known.quantity,
    unit: known.unit,
    unit_price: known.unit_price,
    description: known.description,
  }
}

data LineRow is Row {
  claim_id: Int,
  side: Side,
  sent: SentLine,
  work: Text,
  amount: Usd,
  added_in: Int,  // The number of the submission that had it.
}

// Returns the lines that both estimates have now.
pub fn load(edit tx: Tx, viewer: Viewer) -> List<Line> { load_rows(edit tx, viewer.lines()) }

// A whole's group has the lines of its `parts` too, and a replaced group has none.
pub fn load_group(edit tx: Tx, viewer: Viewer, group: GroupRow, parts: [Text]) -> List<Line> {
  if group.standing.is_replaced { return [] }
  lines = viewer.lines().where("work = {group.work}")

  // Postgres may read all of the claim's lines to match a list, so other groups don't send one.
  if parts.is_empty() {
    return load_rows(edit tx, lines.where("area = {group.area}"))
  }

  load_rows(edit tx, lines.where("(area = {group.area} or area = any({parts}))"))
}

fn load_rows(edit tx: Tx, wanted: sql.Rows<access.Lines>) -> List<Line> {
  rows = tx.all<LineRow>("select * from {wanted} where removed_in is null order by side, id")
  tasks = catalog.find(edit tx, rows.map(row => row.sent.task))
  rows.map(row => {
    row.sent.line(row.side, tasks.get(row.sent.task) else panic("a foreign key keeps its task"))
  })
}

// Stores the difference between a side's lines before a submission and after it. A line that's
// revised or withdrawn is kept as history.
pub fn save(edit tx: Tx, writer: Writer, submission: Int, before: [Line], after: [Line]) {
  removed = missing_from(after, before).map(each => Text(each.ref))
  tx.execute("""
    update {writer.lines()} set removed_in = {submission}
    where removed_in is null and ref = any({removed})
    """)
  add(edit tx, writer, missing_from(before, after), submission)
}

fn missing_from(others: [Line], lines: [Line]) -> List<Line> {
  present = Set.of(others.map(each => SentLine.of(each)))
  lines.filter(each => not present.has(SentLine.of(each)))
}

fn add(edit tx: Tx, writer: Writer, lines: [Line], submission: Int) {
  rows = lines.map(added => LineRow {
    claim_id: writer.viewer.claim_id,
    side: added.side,
    sent: SentLine.of(added),
    work: added.task.work,
    amount: added.amount(),
    added_in: submission,
  })

  _ = tx.insert_all(writer.lines(), rows)
}
