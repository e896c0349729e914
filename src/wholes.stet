// A whole is an area that covers others, its parts, as a roof does its slopes.

// One claim's wholes, by the code of each part. No part is itself a whole. The map's order matters:
// it has each whole's parts in the order of that whole's `covers`.
pub data Wholes { whole_of: Map<Text, Text> = Map() }
  where whole_of.all((_, whole) => not whole_of.has(whole))

pub fn Wholes.is_whole(self, area: Str) -> Bool {
  claim result == any _, whole in @whole_of { whole == area }

  @whole_of.any((_, whole) => whole == area)
}

// Returns the area's parts in the order of the map, which is that of its `covers`. An area that
// isn't a whole has none.
pub fn Wholes.parts_of(self, area: Str) -> List<Text> {
  claim every part: Text {
    result.has(part) == (@whole_of.get(part) is some(whole) and whole == area)
  }

  @whole_of.entry_list().filter(entry => entry.value == area).map(entry => entry.key)
}

// Whether a line that's listed on one area is for the other. A line on a whole is for every part.
pub fn Wholes.reaches(self, listed_on: Str, area: Str) -> Bool {
  listed_on == area or (@whole_of.get(area) is some(whole) and whole == listed_on)
}
