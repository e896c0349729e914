// What a supplement does to the lines of a claim.
import ./grouping { lines_in }
import ./layout { GroupKey, Layout }
import ./line { Line }
import ./side { Side }

// A listed line takes the place of its side's line with the same ref, if there is one. So a side
// may send its whole estimate again, or only what's new.
pub fn apply(lines: [Line], side: Side, listed: [Line], withdrawn: Set<Text>) -> List<Line> {
  claim every each in listed { result.has(each) }
  claim every each in lines {
    if stays(each, side, listed, withdrawn) { result.has(each) }
  }

  // A line isn't kept beside its replacement, and nothing else is added.
  claim every each in result {
    listed.has(each) or (lines.has(each) and stays(each, side, listed, withdrawn))
  }

  claim result.size == listed.size + lines.count(each => stays(each, side, listed, withdrawn))

  // A group that gets no line, and has none replaced or withdrawn, has just the lines that it had,
  // as long as the same work is gathered.
  claim every layout: Layout {
    every key: GroupKey {
      if lines_in(listed, layout, key).is_empty() and every each in lines {
        layout.group_of(each) != key or stays(each, side, listed, withdrawn)
      } {
        identical(lines_in(result, layout, key), lines_in(lines, layout, key))
      }
    }
  }

  replaced = Set.of(listed.map(each => Text(each.ref)))
  kept = lines.filter(
    each => each.side != side or not (replaced.has(each.ref) or withdrawn.has(each.ref))
  )
  prove identical(kept, lines.filter(each => stays(each, side, listed, withdrawn)))
  prove every layout: Layout {
    every key: GroupKey {
      if every each in lines {
        layout.group_of(each) != key or stays(each, side, listed, withdrawn)
      } {
        identical(lines_in(kept, layout, key), lines_in(lines, layout, key))
      }
    }
  } by {
    keeps_group(lines, side, listed, withdrawn, layout, key)
  }

  kept + listed
}

// The other side's lines stay, and so do those that the supplement doesn't name.
spec fn stays(line: Line, side: Side, listed: [Line], withdrawn: Set<Text>) -> Bool {
  line.side != side or not (withdrawn.has(line.ref) or any each in listed { each.ref == line.ref })
}

proof fn keeps_group(
  lines: [Line],
  side: Side,
  listed: [Line],
  withdrawn: Set<Text>,
  layout: Layout,
  key: GroupKey,
) {
  require every each in lines {
    layout.group_of(each) != key or stays(each, side, listed, withdrawn)
  }

  claim identical(
    lines_in(lines.filter(each => stays(each, side, listed, withdrawn)), layout, key),
    lines_in(lines, layout, key),
  )
}
