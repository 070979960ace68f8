// Says which regions the large zeros fill. Each zero is in a region of the drawing, which has to be
// recognized at the size that's asked for. By then it may have split, merged or vanished.
// The regions that take the place of filler are recognized in the same way.
import ./cell { Cell }
import ./drawing { Drawing, Run }
import ./layout { Layout }
import ./mark { Direction }
import ./region { Contact, Region }

// What a region is recognized by. `sides` has each run whose line the whole region is to one side
// of.
data Outline { border: Set<Contact>, sides: Set<Contact> }

// Greater is more alike.
type Likeness = (Int, Int, Int)

// A mark that's drawn in `drawn`, such as a zero, may reach `found` only if they share some of
// their border, and no run that borders both has one of them on each side.
pub spec fn may_reach(
  drawing: Drawing,
  marks: [Cell],
  as_drawn: Layout,
  drawn: Region,
  at_size: Layout,
  found: Region,
) -> Bool {
  (any cell in marks {
    any gap in drawn.gaps { gap.row == cell.row and gap.first <= cell.column <= gap.last }
  })
    and ((any contact in drawn.border { found.border.has(contact) })
      or (drawn.border.size == 0 and found.border.size == 0))
    and every contact in drawn.border {
      if contact is :run(index, side)
          and index < drawing.runs.size
          and side is 1 | -1
          and found.border.has(:run(index, -side)) {
        not (is_to_side(drawn, as_drawn, drawing.runs[index], side)
          and is_to_side(found, at_size, drawing.runs[index], -side))
      }
    }
}

// Whether a region is all to one side of the line that a run lies on. A gap is if both its ends
// are.
spec fn is_to_side(area: Region, at_size: Layout, run: Run, side: Int) -> Bool {
  run.start < at_size.cells.size and every gap in area.gaps {
    every column in [gap.first, gap.last] {
      side * offset(
        run.direction,
        gap.row - at_size.cells[run.start].row,
        column - at_size.cells[run.start].column,
      ) > 0
    }
  }
}

spec fn offset(direction: Direction, down: Int, right: Int) -> Int {
  match direction {
    :horizontal => -down
    :vertical => right
    :diagonal => right - down
    :antidiagonal => right + down
  }
}

spec fn Outline.is_of(self, drawing: Drawing, at_size: Layout, area: Region) -> Bool {
  identical(@border, area.border) and every index, run in drawing.runs {
    (if is_to_side(area, at_size, run, 1) { @sides.has(:run(index, 1)) })
      and (if is_to_side(area, at_size, run, -1) { @sides.has(:run(index, -1)) })
  }
}

// Returns whether a large zero fills each of the regions that were found in a layout.
pub fn fill(drawing: Drawing, at_size: Layout, found: [Region]) -> List<Bool> {
  claim result.size == found.size
  claim every index, is_zero in result {
    if is_zero {
      any drawn in region.find(drawing, layout.as_drawn(drawing)) {
        may_reach(
          drawing,
          drawing.large_zeros,
          layout.as_drawn(drawing),
          drawn,
          at_size,
          found[index],
        )
      }
    }
  }

  var is_filled = List.filled(found.size, false)
  if drawing.large_zeros.is_empty() { return is_filled }

  drawn = region.find(drawing, layout.as_drawn(drawing))
  for link in follow(drawing, drawing.large_zeros, drawn, at_size, found) {
    is_filled[link.found] = true
  }

  is_filled
}

// A region of the drawing, and one in a layout that comes from it, as indexes.
pub data Link { drawn: Size, found: Size }

// Finds what has become of each drawn region that holds one of the marked cells.
pub fn follow(
  drawing: Drawing,
  marks: [Cell],
  drawn: [Region],
  at_size: Layout,
  found: [Region],
) -> List<Link> {
  claim every link in result {
    link.drawn < drawn.size
      and link.found < found.size
      and may_reach(
        drawing,
        marks,
        layout.as_drawn(drawing),
        drawn[link.drawn],
        at_size,
        found[link.found],
      )
  }

  var links = List<Link>()
  as_drawn = layout.as_drawn(drawing)
  before = drawn.map(each_one => outline(drawing, as_drawn, each_one))
  after = found.map(each_one => outline(drawing, at_size, each_one))
  closest_before = after.map(later => before.filter_map(earlier => likeness(earlier, later)).max())
  for origin, earlier in before {
    if not marks.any(cell => drawn[origin].has(cell)) { continue }
    closest_after = after.filter_map(later => likeness(earlier, later)).max()
    for index, later in after {
      alike = likeness(earlier, later) else continue
      if is_same_region(earlier, later, alike == closest_before[index], alike == closest_after) {
        links.push(Link { drawn: origin, found: index })
      }
    }
  }

  links
}

// `is_origin` says that no drawn region is more like the later one, and `is_heir` that no later
// region is more like the drawn one. The less that their borders show, the more of that it takes.
fn is_same_region(earlier: Outline, later: Outline, is_origin: Bool, is_heir: Bool) -> Bool {
  if earlier.border.any(contact => contact is :entry(_, _, _) and later.border.has(contact)) {
    return is_origin or is_heir
  }

  // A part that has split off touches only some of the border.
  if earlier.border.has_all(later.border) { return is_origin }

  // A run that's crossed has several regions along one side.
  is_origin and is_heir
}

// Returns none if they share no border, or if a run lies between them.
fn likeness(a: Outline, b: Outline) -> Likeness? {
  if not (a.border.has_any(b.border) or a.border.is_empty() and b.border.is_empty()) { return none }
  is_parted = a.border.any(
    contact => contact is :run(index, side)
      and a.sides.has(contact)
      and b.border.has(:run(index, -side))
      and b.sides.has(:run(index, -side))
  )
  if is_parted { return none }
  (
    a.border.intersection(b.border).size,
    -differences(a.border, b.border),
    -differences(a.sides, b.sides),
  )
}

fn differences(a: Set<Contact>, b: Set<Contact>) -> Int {
  a.count(contact => not b.has(contact)) + b.count(contact => not a.has(contact))
}

fn outline(drawing: Drawing, at_size: Layout, area: Region) -> Outline {
  claim result.is_of(drawing, at_size, area)

  var sides = Set<Contact>()
  for index, run in drawing.runs {
    if lies_to_side(area, at_size, run, 1) { sides.add(:run(index, 1)) }
    if lies_to_side(area, at_size, run, -1) { sides.add(:run(index, -1)) }
  }

  Outline { border: area.border, sides }
}

fn lies_to_side(area: Region, at_size: Layout, run: Run, side: Int) -> Bool {
  claim result == is_to_side(area, at_size, run, side)

  start = at_size.cells[run.start]
  area.gaps.all(gap => [gap.first, gap.last].all(column => {
    side * (
      run.direction.down * (column - start.column) - run.direction.right * (gap.row - start.row)
    ) > 0
  }))
}
