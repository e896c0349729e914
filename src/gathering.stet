// When a kind of work is gathered on a whole, and when it's split again.
import ./groups { GroupRow }
import ./layout { GroupKey, Layout, key_of }
import ./line { Line }
import ./wholes { Wholes }

// Work is gathered while its whole has a group that isn't replaced.
pub fn stored_layout(stored: [GroupRow], wholes: Wholes) -> Layout {
  claim result.wholes == wholes
  claim every key: GroupKey {
    result.gathered.has(key)
      == (wholes.is_whole(key.area)
        and stored.any(row => row.key() == key and not row.standing.is_replaced))
  }

  on_wholes(stored.filter(row => not row.standing.is_replaced).map(row => row.key()), wholes)
}

// A line on a whole gathers its work, and removing the last one splits it.
pub fn next_layout(wholes: Wholes, after: [Line]) -> Layout {
  on_wholes(after.map(line => key_of(line)), wholes)
}

fn on_wholes(keys: [GroupKey], wholes: Wholes) -> Layout {
  Layout { wholes, gathered: Set.of(keys.filter(key => wholes.is_whole(key.area))) }
}
