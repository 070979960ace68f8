// Says which regions the large zeros fill. Each zero is in a region of the drawing, which has to be
// recognized at the size that's asked for. By then it may have split, merged or vanished.
import ./cell { Cell }
import ./drawing { Drawing, Run }
import ./layout { Layout }
import ./region { Contact, Region }

// What a region is recognized by. `sides` has each run whose line the whole region is to one side
// of.
data Outline { border: Set<Contact>, sides: Set<Contact> }

// Greater is more alike.
type Likeness = (Int, Int, Int)

// Returns whether a large zero fills each of the regions that were found in a layout.
pub fn fill(drawing: Drawing, at_size: Layout, found: [Region]) -> List<Bool> {
  var is_filled = List.filled(found.size, false)
  if drawing.large_zeros.is_empty() { return is_filled }

  as_drawn = layout.as_drawn(drawing)
  drawn = region.find(drawing, as_drawn)
  before = drawn.map(each_one => outline(drawing, as_drawn, each_one))
  after = found.map(each_one => outline(drawing, at_size, each_one))
  closest_before = after.map(later => before.filter_map(earlier => likeness(earlier, later)).max())
  for origin, earlier in before {
    if not drawing.large_zeros.any(cell => drawn[origin].has(cell)) { continue }
    closest_after = after.filter_map(later => likeness(earlier, later)).max()
    for index, later in after {
      alike = likeness(earlier, later) else continue
      if is_same_region(earlier, later, alike == closest_before[index], alike == closest_after) {
        is_filled[index] = true
      }
    }
  }

  is_filled
}

// `is_origin` says that no drawn region is more like the later one, and `is_heir` that no later
// region is more like the drawn one. The less that their borders show, the more of that it takes.
fn is_same_region(earlier: Outline, later: Outline, is_origin: Bool, is_heir: Bool) -> Bool {
  if earlier.border.any(contact => contact is :entry(_, _, _) and later.border.has(contact)) {
    return is_origin or is_heir
  }

  // A region touches more of its border as it grows.
  if earlier.border.has_all(later.border) or later.border.has_all(earlier.border) {
    return is_origin
  }

  // A run that's crossed has several regions along one side.
  is_origin and is_heir
}

// Returns none if they share no border, or if a run lies between them.
fn likeness(a: Outline, b: Outline) -> Likeness? {
  if not (a.border.has_any(b.border) or a.border.is_empty() and b.border.is_empty()) { return none }
  is_parted = a.border.any(
    contact => contact is :run(index, side)
      and a.sides.has(contact)
      and b.border.has(:run(index, -side))
      and b.sides.has(:run(index, -side))
  )
  if is_parted { return none }
  (
    a.border.intersection(b.border).size,
    -differences(a.border, b.border),
    -differences(a.sides, b.sides),
  )
}

fn differences(a: Set<Contact>, b: Set<Contact>) -> Int {
  a.count(contact => not b.has(contact)) + b.count(contact => not a.has(contact))
}

fn outline(drawing: Drawing, at_size: Layout, area: Region) -> Outline {
  var sides = Set<Contact>()
  for index, run in drawing.runs {
    for side in [1, -1] {
      if lies_to_side(area, at_size.cells[run.start], run, side) { sides.add(:run(index, side)) }
    }
  }

  Outline { border: area.border, sides }
}

fn lies_to_side(area: Region, start: Cell, run: Run, side: Int) -> Bool {
  area.gaps.all(gap => [gap.first, gap.last].all(column => {
    side * (
      run.direction.down * (column - start.column) - run.direction.right * (gap.row - start.row)
    ) > 0
  }))
}
