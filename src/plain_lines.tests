// A plain model of lines and how they compare, written from NOTES.md and README.md. It calls none
// of the program's code, and has its own copy of the units and of some of the catalog.
import json { Json }

pub type Dollars = Decimal(2)
pub type Who = contractor | insurer
pub type Few = Int where 1 <= it <= 3
pub type Slope = north | south
pub type Area = north | roof | south  // The roof is a whole, which covers both slopes.

// The second of its units is the base unit, and `percents` is each basic task's share of its price.
pub table Priced | code: Str          | work: Str | units: Str      | percents: [Int; 5] {
  roof           | "roof-replacement" | "roofing" | "sq sf sy ls"   | [20, 10, 70, 0, 0]
  removal        | "tear-off"         | "roofing" | "sq sf sy ls"   | [100, 0, 0, 0, 0]
  covering       | "shingles"         | "roofing" | "sq sf sy ls"   | [0, 0, 100, 0, 0]
  hauling        | "debris"           | "cleanup" | "cy cf cy ls"   | [0, 0, 0, 100, 0]
  drying         | "dehumidifier"     | "drying"  | "day hr day ls" | [0, 0, 0, 0, 100]
}

pub const basic_tasks: [Str] = ["tear-off", "underlayment", "shingles", "debris", "dehumidifier"]

table size_of(unit: Str) -> Int {
  "sq"  => 100
  "sy"  => 9
  "cy"  => 27
  "day" => 24
  else  => 1
}

pub data Item {
  who: Who,
  ref: Text,
  area: Area,
  task: Priced,
  hundredths: Int,
  unit: Text,
  cents_each: Int,
}

type Choice = Int where 0 <= it <= 7
type UnitChoice = Int where 0 <= it <= 3

// What's generated for a line. There are few values, so that they often meet, and most leave a
// fraction of a cent.
pub data Draft { slope: Slope, task: Priced, quantity: Choice, unit: UnitChoice, price: Choice }

pub fn Draft.item(self, who: Who, ref: Str) -> Item {
  Item {
    who,
    ref,
    area: if @slope is :north { :north } else { :south },
    task: @task,
    hundredths: [100, 200, 25, 1233, 900, 10_000, 1, 2700][@quantity],
    unit: @task.units.words().list()[@unit],
    cents_each: [20_000, 30_199, 28_745, 302, 40_001, 5, 0, 200][@price],
  }
}

// The same line in the base unit, at the nearest price. That may or may not come to the same cents.
pub fn Item.restated(self) -> Item {
  if @unit == "ls" {
    return Item { ..self, hundredths: 100, cents_each: @cents() }
  }

  size = size_of(@unit)
  Item {
    ..self,
    hundredths: @hundredths * size,
    unit: @task.units.words().list()[1],
    cents_each: (2 * @cents_each + size) / (2 * size),
  }
}

pub fn Item.cents(self) -> Int {
  exact = @hundredths * @cents_each
  exact / 100 + if exact % 100 >= 50 { 1 } else { 0 }
}

// Each part's share is rounded down, and spare cents go one by one to whichever lost the most.
fn Item.shares(self) -> List<Int> {
  var shares = @task.percents.map(percent => @cents() * percent / 100)
  while shares.sum() < @cents() {
    lost = [0, 1, 2, 3, 4].map(task => @cents() * @task.percents[task] - shares[task] * 100)
    shares[lost.find(lost.max() else 0) else panic("the largest is among them")] += 1
  }

  shares
}

// What one side asks for one basic task. The hundredths, cents and millionths are of its measured
// lines, and `lump_cents` is of the others.
pub data Asked { lines: Int, hundredths: Int, cents: Int, millionths: Int, lump_cents: Int }

pub fn asked(items: [Item], who: Who, task: Int) -> Asked {
  own = items.filter(item => item.who == who and item.task.percents[task] > 0)
  measured = own.filter(item => item.unit != "ls")
  Asked {
    lines: own.size,
    hundredths: measured.sum(item => item.hundredths * size_of(item.unit)),
    cents: measured.sum(item => item.shares()[task]),
    millionths: measured.sum(item => item.hundredths * item.cents_each * item.task.percents[task]),
    lump_cents: own.filter(item => item.unit == "ls").sum(item => item.shares()[task]),
  }
}

// Whether what a side asks for some basic task differs, between two lists of a group's lines.
pub fn is_change(before: [Item], after: [Item]) -> Bool {
  for who in Who.all {
    for task in 0..basic_tasks.size {
      (was, now) = (asked(before, who, task), asked(after, who, task))
      if (was.lines == 0) != (now.lines == 0) or was.lump_cents != now.lump_cents { return true }
      if was.hundredths != now.hundredths or was.cents != now.cents { return true }
    }
  }

  false
}

pub data Figures is Json {
  contractor: Dollars = 0,
  insurer: Dollars = 0,
  gap: Dollars = 0,
  scope: Dollars = 0,
  quantity: Dollars = 0,
  price: Dollars = 0,
}

// Compares the lines of a group.
pub fn figures(items: [Item]) -> Figures { total([copy items]) }

// Compares each group's lines, and adds up the results.
pub fn total(groups: [List<Item>]) -> Figures {
  var sum = Figures {}
  for item in groups.flat_map(items => items) {
    match item.who {
      :contractor => sum.contractor += Dollars.units(item.cents())
      :insurer => sum.insurer += Dollars.units(item.cents())
    }
  }

  sum.gap = sum.contractor - sum.insurer
  for here in groups {
    for task in 0..basic_tasks.size {
      (ours, theirs) = (asked(here, :contractor, task), asked(here, :insurer, task))
      measured = Dollars.units(ours.cents - theirs.cents)
      lump_sums = Dollars.units(ours.lump_cents - theirs.lump_cents)
      (a, b) = (ours.hundredths, theirs.hundredths)
      if ours.lines == 0 or theirs.lines == 0 {
        sum.scope += measured + lump_sums
      } else if a > 0 and b > 0 and a != b {
        millionths = ours.millionths * min(a, b) / a - theirs.millionths * min(a, b) / b
        price = Dollars.units(millionths.sign() * ((millionths.abs() + 5000) / 10_000))
        sum.price += price + lump_sums
        sum.quantity += measured - price
      } else {
        sum.price += measured + lump_sums
      }
    }
  }

  sum
}
