// Puts both sides' lines into comparison groups, and compares a group task by task.
import ./asked
import ./comparison { Comparison, Tally }
import ./layout { GroupKey, Layout }
import ./line { Line, Share }
import ./money { Usd }
import ./side { Side }
import ./units { Measured }

// What each side lists for one basic task.
pub data Listing { contractor: Tally? = none, insurer: Tally? = none }

pub fn Listing.compare(self) -> Comparison { comparison.compare(@contractor, @insurer) }

fn with_share(tally: Tally?, share: Share) -> Tally {
  claim result.amount == (tally?.amount else 0) + share.amount

  var sum = tally else Tally { quantity: none, exact: 0, amount: 0 }
  sum.amount += share.amount
  if share.quantity is some(more) {
    sum.quantity = if sum.quantity is some(earlier) { earlier + more } else { more }
    sum.exact += share.exact
  } else {
    sum.lump_sums += share.amount
  }

  sum
}

spec fn cents_listed(listings: Map<Text, Listing>, side: Side) -> Int {
  match side {
    :contractor => listings.values().sum(listing => (listing.contractor?.amount else 0).units)
    :insurer => listings.values().sum(listing => (listing.insurer?.amount else 0).units)
  }
}

spec fn cents_for(line: Line, side: Side) -> Int {
  if line.side == side { line.amount().units } else { 0 }
}

// The total of one side's estimate, straight from its lines.
pub spec fn cents_estimated(lines: [Line], side: Side) -> Int {
  lines.sum(line => cents_for(line, side))
}

spec fn tally_in(listings: Map<Text, Listing>, side: Side, task: Str) -> Tally? {
  listing = try listings.get(task)
  match side {
    :contractor => listing.contractor
    :insurer => listing.insurer
  }
}

// Whether `after` is a side's tally for a task once the shares are added to `before`.
spec fn adds(before: Tally?, after: Tally?, shares: [Share], side: Side, task: Str) -> Bool {
  (after is not none)
      == (before is not none or shares.any(share => asked.is_for(share, side, task)))
    and (after?.quantity?.units else 0)
      == (before?.quantity?.units else 0) + asked.quantity_in(shares, side, task)
    and (after?.lump_sums.units else 0)
      == (before?.lump_sums.units else 0) + asked.lump_sums_in(shares, side, task)
    and (after?.amount.units else 0)
      == (before?.amount.units else 0) + asked.amount_in(shares, side, task)
    and (after?.exact.units else 0)
      == (before?.exact.units else 0) + asked.exact_in(shares, side, task)
}

// Whether this is all that the side's lines list for the task, and nothing else.
spec fn tallies(tally: Tally?, lines: [Line], side: Side, task: Str) -> Bool {
  (tally is not none) == asked.is_listed(lines, side, task)
    and (tally?.quantity?.units else 0) == asked.quantity(lines, side, task)
    and (tally?.lump_sums.units else 0) == asked.lump_sums(lines, side, task)
    and (tally?.amount.units else 0) == asked.amount(lines, side, task)
    and (tally?.exact.units else 0) == asked.exact(lines, side, task)
}

spec fn has_no_blank(listings: Map<Text, Listing>) -> Bool {
  every _, listing in listings {
    listing.contractor is not none or listing.insurer is not none
  }
}

fn add_line(edit listings: Map<Text, Listing>, line: Line) {
  claim every side: Side {
    every task: Text {
      adds(
        tally_in(old listings, side, task),
        tally_in(listings, side, task),
        line.shares(),
        side,
        task,
      )
    }
  }

  claim if has_no_blank(old listings) { has_no_blank(listings) }
  claim every side: Side {
    cents_listed(listings, side) == cents_listed(old listings, side) + cents_for(line, side)
  }

  shares = line.shares()
  for at, share in shares {
    invariant every side: Side {
      every task: Text {
        adds(
          tally_in(old listings, side, task),
          tally_in(listings, side, task),
          shares[..at],
          side,
          task,
        )
      }
    }

    invariant if has_no_blank(old listings) { has_no_blank(listings) }
    invariant every side: Side {
      cents_listed(listings, side)
        == cents_listed(old listings, side)
          + if line.side == side { shares[..at].sum(done => done.amount.units) } else { 0 }
    }

    edit listing = listings.get_or_insert(share.task, Listing {})
    match share.side {
      :contractor => listing.contractor = with_share(listing.contractor, share)
      :insurer => listing.insurer = with_share(listing.insurer, share)
    }
  }
}

// Returns what a group's lines list, by the code of each basic task.
pub fn listings_of(lines: [Line]) -> Map<Text, Listing> {
  claim every side: Side { cents_listed(result, side) == cents_estimated(lines, side) }
  claim every side: Side {
    every task: Text { tallies(tally_in(result, side, task), lines, side, task) }
  }

  claim has_no_blank(result)

  var listings = Map<Text, Listing>()
  for at, line in lines {
    invariant every side: Side {
      every task: Text {
        tallies(tally_in(listings, side, task), lines[..at], side, task)
      }
    }

    invariant has_no_blank(listings)

    add_line(edit listings, line)
  }

  listings
}

// What a side asks for a basic task. It leaves out the fractions of a cent that a Tally has, since
// nobody is billed those.
data Ask { quantity: Measured?, amount: Usd, lump_sums: Usd }
data Asks { contractor: Ask?, insurer: Ask? }

fn ask_of(tally: Tally?) -> Ask? {
  tally.map(listed => Ask {
    quantity: listed.quantity,
    amount: listed.amount,
    lump_sums: listed.lump_sums,
  })
}

fn Listing.asks(self) -> Asks {
  Asks { contractor: ask_of(@contractor), insurer: ask_of(@insurer) }
}

fn asks_of(lines: [Line]) -> Map<Text, Asks> {
  claim result.values().sum(asks => (asks.contractor?.amount else 0).units)
    == cents_estimated(lines, :contractor)
  claim result.values().sum(asks => (asks.insurer?.amount else 0).units)
    == cents_estimated(lines, :insurer)
  claim every task: Text {
    result.get(task) == listings_of(lines).get(task).map(listing => listing.asks())
  }

  Map.of(listings_of(lines).entry_list(), entry => (entry.key, entry.value.asks()))
}

// Whether each side has the same quantity, amount and lump sums for every basic task, in two sets
// of lines.
pub fn list_the_same(before: [Line], after: [Line]) -> Bool {
  claim result == not asked.changes(before, after)
  claim if identical(before, after) { result }
  claim every side: Side {
    if result {
      cents_estimated(before, side) == cents_estimated(after, side)
    }
  }

  (earlier, later) = (asks_of(before), asks_of(after))
  prove every task: Text {
    (earlier.get(task) == later.get(task))
      == not (asked.changes_for(before, after, :contractor, task)
        or asked.changes_for(before, after, :insurer, task))
  }

  if earlier != later { return false }
  proof permutation_of_equal_maps(earlier, later)
  true
}

pub fn compare_group(lines: [Line]) -> Comparison {
  claim result.contractor.units == cents_estimated(lines, :contractor)
  claim result.insurer.units == cents_estimated(lines, :insurer)

  // Its scope is the tasks that only one side lists, and its price is that of its tasks together.
  claim result.scope.units == listings_of(lines).values().sum(listing => cents_one_sided(listing))
  claim result.price.units == listings_of(lines)
    .values()
    .sum(listing => comparison.cents_of_price(listing.contractor, listing.insurer))

  comparison.total(listings_of(lines).values().map(listing => listing.compare()))
}

spec fn cents_one_sided(listing: Listing) -> Int {
  if listing.contractor is not none and listing.insurer is not none { return 0 }
  (listing.contractor?.amount.units else 0) - (listing.insurer?.amount.units else 0)
}

pub data Group { lines: List<Line>, comparison: Comparison }

pub spec fn lines_in(lines: [Line], layout: Layout, key: GroupKey) -> [Line] {
  lines.filter(line => layout.group_of(line) == key)
}

// Compares all the lines of a claim's two estimates.
pub fn group(lines: [Line], layout: Layout) -> Map<GroupKey, Group> {
  // Each line has a group, and a group has just its own lines, as often as they were listed.
  claim every line in lines { result.has(layout.group_of(line)) }
  claim every key, found in result {
    identical(found.lines, lines.filter(line => layout.group_of(line) == key))
  }

  // A group's figures come from its own lines alone, and no group is empty.
  claim every _, found in result {
    found.comparison == compare_group(found.lines) and not found.lines.is_empty()
  }

  claim every key, found in result {
    found.comparison.contractor.units == cents_estimated(lines_in(lines, layout, key), :contractor)
      and found.comparison.insurer.units == cents_estimated(lines_in(lines, layout, key), :insurer)
  }

  // Over all the groups, the three kinds of difference add up to the gap between the estimates.
  claim result.values().sum(found => cents_explained(found.comparison))
    == cents_estimated(lines, :contractor) - cents_estimated(lines, :insurer)

  members = lines.group_by(line => layout.group_of(line))
  proof sum_by_groups(
    lines,
    line => layout.group_of(line),
    members,
    line => cents_for(line, :contractor),
  )
  proof sum_by_groups(
    lines,
    line => layout.group_of(line),
    members,
    line => cents_for(line, :insurer),
  )

  var groups = Map<GroupKey, Group>()
  entries = members.entry_list()
  for at, entry in entries {
    invariant every later in at..entries.size { not groups.has(entries[later].key) }
    invariant groups.values().sum(found => cents_explained(found.comparison))
      == entries[..at].sum(done => done.value.sum(line => cents_for(line, :contractor)))
        - entries[..at].sum(done => done.value.sum(line => cents_for(line, :insurer)))

    groups[entry.key] = Group { lines: entry.value, comparison: compare_group(entry.value) }
  }

  groups
}

spec fn cents_explained(compared: Comparison) -> Int {
  compared.scope.units + compared.quantity.units + compared.price.units
}
