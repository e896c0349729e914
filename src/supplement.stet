// What a supplement does to the lines of a claim.
import ./line { Line }
import ./side { Side }

// A listed line takes the place of its side's line with the same ref, if there is one. So a side
// may send its whole estimate again, or only what's new.
pub fn apply(lines: [Line], side: Side, listed: [Line], withdrawn: Set<Text>) -> List<Line> {
  claim every each in listed { result.has(each) }
  claim every each in lines {
    if stays(each, side, listed, withdrawn) { result.has(each) }
  }

  // A line isn't kept beside its replacement, and nothing else is added.
  claim every each in result {
    listed.has(each) or (lines.has(each) and stays(each, side, listed, withdrawn))
  }

  claim result.size == listed.size + lines.count(each => stays(each, side, listed, withdrawn))

  replaced = Set.of(listed.map(each => Text(each.ref)))
  lines.filter(each => each.side != side or not (replaced.has(each.ref) or withdrawn.has(each.ref)))
    + listed
}

// The other side's lines stay, and so do those that the supplement doesn't name.
spec fn stays(line: Line, side: Side, listed: [Line], withdrawn: Set<Text>) -> Bool {
  line.side != side or not (withdrawn.has(line.ref) or any each in listed { each.ref == line.ref })
}
