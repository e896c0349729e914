// A line of an estimate, and how it divides among the basic tasks that it prices.
import ./money { LineAmount, Usd, max_line_amount }
import ./names { Code, Description, Ref }
import ./side { Side }
import ./task { Task }
import ./units { Measured, Quantity, Unit }

pub type LineQuantity = Quantity where 0 < it <= 1_000_000

// An amount before it's rounded to the cent. Quantities have two places and so do a bundle's
// shares, which makes this exact.
pub type Exact = Decimal(6)

pub data Line {
  side: Side,
  ref: Ref,  // The side's own name for the line, by which a supplement revises it.
  area: Code,
  task: Frozen<Task>,  // Lines share it, since a bundle is far larger than the rest of a line.
  quantity: LineQuantity,
  unit: Unit,
  unit_price: LineAmount,
  description: Description = "",
} where is_within_limit(quantity, unit_price)

pub fn is_within_limit(quantity: LineQuantity, unit_price: LineAmount) -> Bool {
  quantity.units * unit_price.units <= max_line_amount.units * 100
}

// The quantity times the price, to the nearest cent, and up from half a cent.
pub fn Line.amount(self) -> LineAmount {
  claim -50 < result.units * 100 - @quantity.units * @unit_price.units <= 50

  Usd.units((@quantity.units * @unit_price.units + 50) / 100)
}

// Whether this is one of the side's lines, and prices the basic task, alone or in a bundle.
pub fn Line.lists(self, side: Side, task: Str) -> Bool {
  @side == side and @task.parts.any(part => part.task == task)
}

// What one line says about one basic task.
pub data Share {
  side: Side,
  task: Code,
  quantity: Measured?,  // In the base unit. A lump sum has none.
  exact: Exact,
  amount: Usd,
}

pub fn Line.shares(self) -> List<Share> {
  // Dividing a bundle neither loses a cent nor makes one.
  claim result.sum(share => share.amount.units) == @amount().units
  claim every share in result { share.side == @side }

  // Each part has the line's whole measurement, and its percentage of the amount, within a cent.
  claim result.size == @task.parts.size
  claim every at, part in @task.parts {
    result[at].task == part.task
      and result[at].quantity?.units
        == if @unit is :ls { none } else { some(@quantity.units * @unit.size) }
      and result[at].exact.units == @quantity.units * @unit_price.units * part.percent
      and -100 < result[at].amount.units * 100 - @amount().units * part.percent < 100
  }

  amounts = Usd(@amount()).split_by_weights(@task.parts.map(part => Int(part.percent)))
    else panic("a task's percentages add up to 100")

  List.filled_by(amounts.size, at => Share {
    side: @side,
    task: @task.parts[at].task,
    quantity: if @unit is :ls { none } else { some(Quantity(@quantity) * Int(@unit.size)) },
    exact: Exact.units(@quantity.units * @unit_price.units * @task.parts[at].percent),
    amount: amounts[at],
  })
}
