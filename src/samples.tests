// Tasks and lines for the tests that need no server.
import ./line { Line, LineQuantity }
import ./money { LineAmount }
import ./names { Code }
import ./side { Side }
import ./task { Part, Task }
import ./units { Unit }

pub type Sample = roof | tear_off | underlayment | shingles | decking

fn basic(code: Code, work: Code) -> Task {
  Task { code, name: "A task", work, dimension: :area, parts: [Part { task: code, percent: 100 }] }
}

pub fn Sample.task(self) -> Task {
  match self {
    :tear_off => basic("tear-off", "roofing")
    :underlayment => basic("underlayment", "roofing")
    :shingles => basic("shingles", "roofing")
    :decking => basic("decking", "decking")
    :roof => Task {
      ..basic("roof-replacement", "roofing"),
      parts: [
        Part { task: "tear-off", percent: 20 },
        Part { task: "underlayment", percent: 10 },
        Part { task: "shingles", percent: 70 },
      ],
    }
  }
}

pub fn priced(
  side: Side,
  sample: Sample,
  quantity: LineQuantity,
  unit: Unit,
  unit_price: LineAmount,
  area: Code = "north",
) -> Line {
  task = Frozen.of(sample.task())
  Line { side, ref: "{area} {sample}", area, task, quantity, unit, unit_price }
}
