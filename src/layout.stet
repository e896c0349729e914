// Which group each line is in. That's the one for its own area and work, unless the work is
// gathered on the area's whole.
import ./line { Line }
import ./wholes { Wholes }

// One kind of work in one area.
pub data GroupKey { area: Text, work: Text }

pub fn key_of(line: Line) -> GroupKey {
  claim result.area == line.area and result.work == line.task.work

  GroupKey { area: line.area, work: line.task.work }
}

// `gathered` has the key of each whole's group that holds its parts' lines.
pub data Layout { wholes: Wholes = Wholes {}, gathered: Set<GroupKey> = Set() }

// Returns the group that has the lines for this area and work.
pub fn Layout.group_for(self, key: GroupKey) -> GroupKey {
  claim result.work == key.work
  claim if @wholes.whole_of.get(key.area) is some(area)
      and @gathered.has(GroupKey { area, work: key.work }) {
    result.area == area
  } else {
    result.area == key.area
  }

  area = @wholes.whole_of.get(key.area) else return key
  whole = GroupKey { area, work: key.work }
  if @gathered.has(whole) { whole } else { key }
}

pub fn Layout.group_of(self, line: Line) -> GroupKey { @group_for(key_of(line)) }

// Whether the group has given way, as a part's does to its whole's, or a whole's to its parts'.
pub fn Layout.replaces(self, key: GroupKey) -> Bool {
  claim result
    == if @wholes.whole_of.get(key.area) is some(area) {
      @gathered.has(GroupKey { area, work: key.work })
    } else {
      @wholes.is_whole(key.area) and not @gathered.has(key)
    }

  @group_for(key) != key or (@wholes.is_whole(key.area) and not @gathered.has(key))
}
