// Finds a line that would add agreed work a second time. Lines are counted area by area, and a line
// on a whole counts as one in each of its parts.
import ./groups { GroupRow }
import ./layout { GroupKey, key_of }
import ./line { Line }
import ./side { Side }
import ./wholes { Wholes }

// A side would list an agreed task once more than it did. `ref` is the line that does that.
pub data RepeatedWork { ref: Text }

// Whether a side has more lines than it had, and more than one, for a task in an area where that's
// agreed. `before` and `after` are all the lines of both estimates.
pub spec fn repeats_agreed_work(
  stored: [GroupRow],
  wholes: Wholes,
  before: [Line],
  after: [Line],
) -> Bool {
  any side: Side {
    any row in stored { repeats_for(row, side, stored, wholes, before, after) }
  }
}

spec fn repeats_for(
  row: GroupRow,
  side: Side,
  stored: [GroupRow],
  wholes: Wholes,
  before: [Line],
  after: [Line],
) -> Bool {
  any area: Text {
    is_in_force(row, area, stored, wholes)
      and gains(
        row.standing.agreed_tasks,
        GroupKey { area, work: row.work },
        side,
        wholes,
        before,
        after,
      )
  }
}

// Whether the group's last agreement is the one that counts in the area. A whole's counts in each
// part that hasn't been agreed by itself since.
spec fn is_in_force(row: GroupRow, area: Text, stored: [GroupRow], wholes: Wholes) -> Bool {
  if any _, whole in wholes.whole_of { whole == row.area } {
    wholes.whole_of.get(area) == some(row.area) and not is_agreed_alone(area, row.work, stored)
  } else {
    area == row.area and not row.standing.is_superseded
  }
}

spec fn is_agreed_alone(area: Text, work: Text, stored: [GroupRow]) -> Bool {
  any own in stored {
    own.area == area
      and own.work == work
      and own.standing.last_agreed is not none
      and not own.standing.is_superseded
  }
}

spec fn gains(
  tasks: [Text],
  key: GroupKey,
  side: Side,
  wholes: Wholes,
  before: [Line],
  after: [Line],
) -> Bool {
  any task in tasks {
    times_listed(after, wholes, key, side, task)
      > max(times_listed(before, wholes, key, side, task), 1)
  }
}

spec fn times_listed(lines: [Line], wholes: Wholes, key: GroupKey, side: Side, task: Str) -> Int {
  times_on(lines, key, side, task)
    + if wholes.whole_of.get(key.area) is some(whole) {
      times_on(lines, GroupKey { area: whole, work: key.work }, side, task)
    } else {
      0
    }
}

spec fn times_on(lines: [Line], key: GroupKey, side: Side, task: Str) -> Int {
  lines.count(
    line => line.area == key.area
      and line.task.work == key.work
      and line.side == side
      and line.task.parts.any(part => part.task == task)
  )
}

// A side that has a line for work that's agreed on a part can't add one for it on the whole. Nor
// can it add one on a part that's covered by the whole's agreement, on top of its line on the
// whole.
pub proof fn agreed_work_is_not_added_again(
  stored: [GroupRow],
  wholes: Wholes,
  before: [Line],
  agreed: GroupRow,
  had: Line,
  extra: Line,
  task: Text,
) {
  require stored.has(agreed)
    and agreed.standing.agreed_tasks.has(task)
    and not agreed.standing.is_superseded
  require before.has(had) and had.area == agreed.area
  require had.task.work == agreed.work and had.lists(had.side, task)
  require extra.task.work == agreed.work and extra.lists(had.side, task)
  claim if wholes.whole_of.get(had.area) == some(Text(extra.area)) {
    repeats_agreed_work(stored, wholes, before, before + [extra])
  }

  claim if wholes.whole_of.get(extra.area) == some(Text(had.area)) and every row in stored {
    row.area != extra.area or row.standing.last_agreed is none or row.standing.is_superseded
  } {
    repeats_agreed_work(stored, wholes, before, before + [extra])
  } by {
    key = GroupKey { area: extra.area, work: agreed.work }
    prove is_in_force(agreed, extra.area, stored, wholes)
    prove times_listed(before, wholes, key, had.side, task) >= 1
    prove gains(agreed.standing.agreed_tasks, key, had.side, wholes, before, before + [extra])
    prove repeats_for(agreed, had.side, stored, wholes, before, before + [extra])
  }
}

// Fails if a side gains a line for an agreed task that it already lists, alone or in a bundle. More
// of such work is asked for by revising its line, which the other side sees as a change.
pub fn refuse(stored: [GroupRow], wholes: Wholes, before: [Line], after: [Line]) {
  claim fails == repeats_agreed_work(stored, wholes, before, after)

  refuse_side(:contractor, stored, wholes, before, after)
  refuse_side(:insurer, stored, wholes, before, after)
}

fn refuse_side(side: Side, stored: [GroupRow], wholes: Wholes, before: [Line], after: [Line]) {
  claim fails == any row in stored { repeats_for(row, side, stored, wholes, before, after) }

  (had, has) = (count_listed(before, side), count_listed(after, side))
  if had == has { return }  // This is usual, and saves looking at each part of each agreed whole.

  agreed_alone = agreed_alone_in(stored)
  for at, row in stored {
    invariant every done in stored[..at] {
      not repeats_for(done, side, stored, wholes, before, after)
    }

    if row.standing.agreed_tasks.is_empty() { continue }
    areas = areas_in_force(row, wholes, agreed_alone)
    prove every area: Text { areas.has(area) == is_in_force(row, area, stored, wholes) }
    for position, area in areas {
      invariant every done in areas[..position] {
        not gains(
          row.standing.agreed_tasks,
          GroupKey { area: done, work: row.work },
          side,
          wholes,
          before,
          after,
        )
      }

      key = GroupKey { area, work: row.work }
      task = first_gained(
        row.standing.agreed_tasks,
        AreaCounts.of(had, key, wholes),
        AreaCounts.of(has, key, wholes),
      ) else continue
      fail RepeatedWork { ref: extra_ref(task, key, side, wholes, before, after) }
    }
  }
}

// The groups that have an agreement of their own, and none on their whole since.
fn agreed_alone_in(stored: [GroupRow]) -> Set<GroupKey> {
  claim every key: GroupKey {
    result.has(key) == is_agreed_alone(key.area, key.work, stored)
  }

  agreed =
    stored.filter(row => row.standing.last_agreed is not none and not row.standing.is_superseded)
  Set.of(agreed.map(row => row.key()))
}

fn areas_in_force(row: GroupRow, wholes: Wholes, agreed_alone: Set<GroupKey>) -> List<Text> {
  claim every area: Text {
    result.has(area)
      == if wholes.is_whole(row.area) {
        wholes.whole_of.get(area) == some(row.area)
          and not agreed_alone.has(GroupKey { area, work: row.work })
      } else {
        area == row.area and not row.standing.is_superseded
      }
  }

  if wholes.is_whole(row.area) {
    return wholes.parts_of(row.area)
      .filter(area => not agreed_alone.has(GroupKey { area, work: row.work }))
  }

  if row.standing.is_superseded { [] } else { [row.area] }
}

// How many of a side's lines price each basic task, by their own area and work.
type Counts = Map<GroupKey, Map<Text, Int>>

// The counts that bear on one area, which are its own and its whole's.
data AreaCounts { own: read Map<Text, Int>?, whole: read Map<Text, Int>? }

fn AreaCounts.of(counts: Counts, key: GroupKey, wholes: Wholes) -> AreaCounts {
  own: read Map<Text, Int>? = counts.get(key)
  area = wholes.whole_of.get(key.area) else return AreaCounts { own, whole: none }
  AreaCounts { own, whole: counts.get(GroupKey { area, work: key.work }) }
}

fn AreaCounts.times(self, task: Str) -> Int {
  (@own?.get(task) else 0) + (@whole?.get(task) else 0)
}

fn first_gained(tasks: [Text], had: AreaCounts, has: AreaCounts) -> Text? {
  tasks.first_where(task => has.times(task) > 1 and has.times(task) > had.times(task))
}

fn extra_ref(
  task: Str,
  key: GroupKey,
  side: Side,
  wholes: Wholes,
  before: [Line],
  after: [Line],
) -> Text {
  known = Set.of(
    before
      .filter(line => line.lists(side, task) and wholes.reaches(line.area, key.area))
      .map(line => Text(line.ref))
  )
  extra = after.last_where(
    line => line.lists(side, task)
      and wholes.reaches(line.area, key.area)
      and not known.has(line.ref)
  ) else panic("a side's lines have different refs")
  extra.ref
}

// A claim can have thousands of both lines and tasks, so this counts them all in one pass.
fn count_listed(lines: [Line], side: Side) -> Counts {
  claim every key: GroupKey {
    every task: Text {
      (result.get(key)?.get(task) else 0) == times_on(lines, key, side, task)
    }
  }

  var counts: Counts = Map()
  for line in lines {
    if line.side == side {
      count_line(edit counts.get_or_insert(key_of(line), Map()), line)
    }
  }

  counts
}

fn count_line(edit counts: Map<Text, Int>, line: Line) {
  claim every task: Text {
    (counts.get(task) else 0)
      == ((old counts).get(task) else 0)
        + if line.task.parts.any(part => part.task == task) { 1 } else { 0 }
  }

  var seen = Set<Text>()
  for at, part in line.task.parts {
    invariant every task: Text {
      seen.has(task) == line.task.parts[..at].any(done => done.task == task)
    }

    invariant every task: Text {
      (counts.get(task) else 0)
        == ((old counts).get(task) else 0) + if seen.has(task) { 1 } else { 0 }
    }

    if seen.has(part.task) { continue }
    seen.add(part.task)
    counts.get_or_insert(part.task, 0) += 1
  }
}
