import json
import ./plain_lines { Draft, Figures, Item, Priced, Who, basic_tasks, figures }
import ./samples { priced }
import ./task { Task }
import ./units { Quantity, Unit }

fn parts(lines: [Line]) -> Text {
  compared = compare_group(lines)
  "{compared.gap} = {compared.scope} + {compared.quantity} + {compared.price}"
}

test "lines are grouped by area and kind of work" {
  groups = group(
    [
      priced(:contractor, :roof, 12, :sq, 500),
      priced(:contractor, :roof, 8, :sq, 500, "south"),
      priced(:contractor, :decking, 64, :sf, 3),
      priced(:insurer, :tear_off, 1100, :sf, 0.9),
    ],
    Layout {},
  )

  expect groups.map((key, found) => "{key.area} {key.work} {found.lines.size}")
    == ["north roofing 2", "south roofing 1", "north decking 1"]
}

test "a roof in one line matches the same roof in three lines and three units" {
  expect parts([
    priced(:contractor, :roof, 9, :sq, 500),
    priced(:insurer, :tear_off, 900, :sf, 1),
    priced(:insurer, :underlayment, 100, :sy, 4.5),
    priced(:insurer, :shingles, 9, :sq, 350),
  ]) == "0.00 = 0.00 + 0.00 + 0.00"
}

// The underlayment is 10% of 6,000. The extra square is 100 to tear off and 350 to shingle, and the
// other eleven cost 10 and 30 more.
test "one group can differ in all three ways" {
  expect parts([
    priced(:contractor, :roof, 12, :sq, 500),
    priced(:insurer, :tear_off, 1100, :sf, 0.9),
    priced(:insurer, :shingles, 11, :sq, 320),
  ]) == "1490.00 = 600.00 + 450.00 + 440.00"
}

test "a side's lines for one task are added together" {
  (first, theirs) =
    (priced(:contractor, :shingles, 4, :sq, 300), priced(:insurer, :shingles, 9, :sq, 300))
  expect parts([first, priced(:contractor, :shingles, 600, :sf, 3), theirs])
    == "300.00 = 0.00 + 300.00 + 0.00"
  expect parts([first, priced(:contractor, :shingles, 1, :ls, 1800), theirs])
    == "300.00 = 0.00 + -1500.00 + 1800.00"
}

expect parts([]) == "0.00 = 0.00 + 0.00 + 0.00"

// The program's line for one of the model's. Grouping doesn't look at a task's dimension.
fn line_of(item: Item) -> Line {
  listed = [0, 1, 2, 3, 4].filter(at => item.task.percents[at] > 0)
  Line {
    side: if item.who is :contractor { :contractor } else { :insurer },
    ref: item.ref,
    area: item.area.name,
    task: Frozen.of(Task {
      code: item.task.code,
      name: "A task",
      work: item.task.work,
      dimension: :area,
      parts: listed.map(at => task.Part { task: basic_tasks[at], percent: item.task.percents[at] }),
    }),
    quantity: Quantity.units(item.hundredths),
    unit: Unit.from_name(item.unit) else panic("the model has no other units"),
    unit_price: Usd.units(item.cents_each),
  }
}

fn lines_of(items: [Item]) -> List<Line> { items.map(item => line_of(item)) }

fn items_of(drafts: [(Who, Draft)]) -> List<Item> {
  drafts.map(((who, draft)) => draft.item(who, "1"))
}

test "each group's figures are the plain model's" (drafts: List<(Who, Draft)>) {
  items = items_of(drafts)
  groups = group(lines_of(items), Layout {})
  expect groups.values().sum(found => found.lines.size) == items.size
  for key, found in groups {
    own = items.filter(item => item.area.name == key.area and item.task.work == key.work)
    expect json.encode(found.comparison) == json.encode(figures(own))
  }
}

test "a group changes when the plain model's does" (
  kept: List<(Who, Draft)>,
  who: Who,
  draft: Draft,
  other: Draft,
) {
  item = draft.item(who, "1")
  before = items_of(kept) + [item]
  replacements: List<List<Item>> = [
    [item.restated()],
    [Item { ..item, cents_each: item.cents_each + 1 }],
    [Item { ..item, hundredths: item.hundredths + 1 }],
    [Item { ..item, hundredths: item.hundredths * 2, cents_each: item.cents_each / 2 }],
    [Item { ..item, who: Who.all[1 - Int(who)] }],
    [other.item(who, "2")],
    [item, item],
    [],
  ]

  for replacement in replacements {
    after = replacement + items_of(kept).reversed()
    expect list_the_same(lines_of(before), lines_of(after))
      == not plain_lines.is_change(before, after)
  }
}

// Generated lines seldom meet on one task, so these are all for the north slope's roofing.
fn roofing(who: Who, draft: Draft, is_lump_sum: Bool) -> Item {
  task: Priced = if draft.task.work == "roofing" { draft.task } else { :covering }
  unit = if is_lump_sum { 3 } else { draft.unit % 3 }
  Draft { ..draft, slope: :north, task, unit }.item(who, "1")
}

test "lump sums hide neither a difference in quantity nor a change in a measurement" (
  ours: Draft,
  theirs: Draft,
  lumps: List<(Who, Draft)>,
) {
  (first, second) = (roofing(:contractor, ours, false), roofing(:insurer, theirs, false))
  beside = lumps.map(((who, draft)) => roofing(who, draft, true))
  items = beside + [first, second]
  compared = compare_group(lines_of(items))
  expect compared.quantity == compare_group(lines_of([first, second])).quantity
  expect json.encode(compared) == json.encode(figures(items))

  remeasured = Item { ..first, hundredths: first.hundredths * 2, cents_each: first.cents_each / 2 }
  expect not list_the_same(lines_of(items), lines_of(beside + [remeasured, second]))
}
