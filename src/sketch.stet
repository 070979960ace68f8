// Finds a drawing's regions as they're drawn, and recognizes them at the size that's asked for. By
// then they may have split, merged or vanished.
import ./cell { Cell }
import ./drawing { Drawing, Run }
import ./layout { Layout }
import ./mark { Direction }
import ./region { Contact, Region }

// A drawing with its regions as they're drawn. Only large zeros and filler need those, so they're
// left out if it has neither.
pub type Sketch { pub readonly drawing: read Drawing, pub readonly regions: List<Region> }
  claim if needs_regions(@drawing) {
    identical(@regions, region.find(@drawing, layout.as_drawn(@drawing)))
  }

fn needs_regions(drawing: Drawing) -> Bool {
  not drawing.large_zeros.is_empty() or not drawing.filler.is_empty()
}

pub fn Sketch.new(drawing: Drawing) -> Sketch {
  claim identical(result.drawing, drawing)

  regions = if needs_regions(drawing) { region.find(drawing, layout.as_drawn(drawing)) } else { [] }
  Sketch { drawing, regions }
}

// What a region is recognized by. `sides` has each run whose line the whole region is to one side
// of.
data Outline { border: Set<Contact>, sides: Set<Contact> }

// Greater is more alike.
type Likeness = (Int, Int, Int)

// A large zero may reach `found` only from a drawn region that holds one.
pub spec fn zero_may_reach(
  drawing: Drawing,
  as_drawn: Layout,
  drawn: Region,
  at_size: Layout,
  found: Region,
) -> Bool {
  holds_any(drawn, drawing.large_zeros) and may_become(drawing, as_drawn, drawn, at_size, found)
}

spec fn holds_any(area: Region, cells: [Cell]) -> Bool {
  any cell in cells {
    any gap in area.gaps { gap.row == cell.row and gap.first <= cell.column <= gap.last }
  }
}

// `drawn` may become `found` only if they share some of their border, and no run that borders both
// has one of them on each side.
spec fn may_become(
  drawing: Drawing,
  as_drawn: Layout,
  drawn: Region,
  at_size: Layout,
  found: Region,
) -> Bool {
  ((any contact in drawn.border { found.border.has(contact) })
      or (drawn.border.size == 0 and found.border.size == 0))
    and every contact in drawn.border {
      if contact is :run(index, side)
          and index < drawing.runs.size
          and side is 1 | -1
          and found.border.has(:run(index, -side)) {
        not (is_to_side(drawn, as_drawn, drawing.runs[index], side)
          and is_to_side(found, at_size, drawing.runs[index], -side))
      }
    }
}

// Whether a region is all to one side of the line that a run lies on. A gap is if both its ends
// are.
spec fn is_to_side(area: Region, at_size: Layout, run: Run, side: Int) -> Bool {
  run.start < at_size.cells.size and every gap in area.gaps {
    every column in [gap.first, gap.last] {
      side * offset(
        run.direction,
        gap.row - at_size.cells[run.start].row,
        column - at_size.cells[run.start].column,
      ) > 0
    }
  }
}

spec fn offset(direction: Direction, down: Int, right: Int) -> Int {
  match direction {
    :horizontal => -down
    :vertical => right
    :diagonal => right - down
    :antidiagonal => right + down
  }
}

spec fn Outline.is_of(self, drawing: Drawing, at_size: Layout, area: Region) -> Bool {
  identical(@border, area.border) and every index, run in drawing.runs {
    (if is_to_side(area, at_size, run, 1) { @sides.has(:run(index, 1)) })
      and (if is_to_side(area, at_size, run, -1) { @sides.has(:run(index, -1)) })
  }
}

// A drawn region that one in the matrix comes from. `index` is its place in the sketch's regions.
pub data Origin { index: Size, has_large_zero: Bool }

// Each origin holds what it was followed for, and may become the region that it's listed under.
pub spec fn Sketch.are_origins(
  self,
  lists: [List<Origin>],
  at_size: Layout,
  found: [Region],
) -> Bool {
  lists.size == found.size and every index, origins in lists {
    every origin in origins {
      origin.index < @regions.size
        and holds_any(
          @regions[origin.index],
          if origin.has_large_zero { @drawing.large_zeros } else { @drawing.filler_cells() },
        )
        and may_become(
          @drawing,
          layout.as_drawn(@drawing),
          @regions[origin.index],
          at_size,
          found[index],
        )
    }
  }
}

// Returns the origins of each region that was found in a layout. It follows just the drawn regions
// that hold a large zero or filler.
pub fn Sketch.follow(self, at_size: Layout, found: [Region]) -> List<List<Origin>> {
  claim @are_origins(result, at_size, found)

  var origins = List.filled(found.size, List<Origin>())
  if not needs_regions(@drawing) { return origins }

  filler = @drawing.filler_cells()
  as_drawn = layout.as_drawn(@drawing)
  before = @regions.map(each_one => outline(@drawing, as_drawn, each_one))
  after = found.map(each_one => outline(@drawing, at_size, each_one))
  closest_before = after.map(later => before.filter_map(earlier => likeness(earlier, later)).max())
  for drawn, earlier in before {
    invariant @are_origins(origins, at_size, found)

    has_large_zero = @drawing.large_zeros.any(cell => @regions[drawn].has(cell))
    if not (has_large_zero or filler.any(cell => @regions[drawn].has(cell))) { continue }
    closest_after = after.filter_map(later => likeness(earlier, later)).max()
    for index, later in after {
      // Each origin is sound when it's added, as the lemma below shows.
      invariant @are_origins(origins, at_size, found)

      alike = likeness(earlier, later) else continue
      if is_same_region(earlier, later, alike == closest_before[index], alike == closest_after) {
        proof alike_may_become(
          @drawing,
          as_drawn,
          @regions[drawn],
          earlier,
          at_size,
          found[index],
          later,
        )
        origins[index].push(Origin { index: drawn, has_large_zero })
      }
    }
  }

  origins
}

// `is_origin` says that no drawn region is more like the later one, and `is_heir` that no later
// region is more like the drawn one. The less that their borders show, the more of that it takes.
fn is_same_region(earlier: Outline, later: Outline, is_origin: Bool, is_heir: Bool) -> Bool {
  if earlier.border.any(contact => contact is :entry(_, _, _) and later.border.has(contact)) {
    return is_origin or is_heir
  }

  // A part that has split off touches only some of the border.
  if earlier.border.has_all(later.border) { return is_origin }

  // A run that's crossed has several regions along one side.
  is_origin and is_heir
}

// Returns none if they share no border, or if a run lies between them.
fn likeness(a: Outline, b: Outline) -> Likeness? {
  if not (a.border.has_any(b.border) or a.border.is_empty() and b.border.is_empty()) { return none }
  is_parted = a.border.any(
    contact => contact is :run(index, side)
      and a.sides.has(contact)
      and b.border.has(:run(index, -side))
      and b.sides.has(:run(index, -side))
  )
  if is_parted { return none }
  (
    a.border.intersection(b.border).size,
    -differences(a.border, b.border),
    -differences(a.sides, b.sides),
  )
}

fn differences(a: Set<Contact>, b: Set<Contact>) -> Int {
  a.count(contact => not b.has(contact)) + b.count(contact => not a.has(contact))
}

fn outline(drawing: Drawing, at_size: Layout, area: Region) -> Outline {
  claim result.is_of(drawing, at_size, area)

  var sides = Set<Contact>()
  for index, run in drawing.runs {
    if lies_to_side(area, at_size, run, 1) { sides.add(:run(index, 1)) }
    if lies_to_side(area, at_size, run, -1) { sides.add(:run(index, -1)) }
  }

  Outline { border: area.border, sides }
}

fn lies_to_side(area: Region, at_size: Layout, run: Run, side: Int) -> Bool {
  claim result == is_to_side(area, at_size, run, side)

  start = at_size.cells[run.start]
  area.gaps.all(gap => [gap.first, gap.last].all(column => {
    side * (
      run.direction.down * (column - start.column) - run.direction.right * (gap.row - start.row)
    ) > 0
  }))
}

// If two regions' outlines have any likeness, the one may become the other.
proof fn alike_may_become(
  drawing: Drawing,
  as_drawn: Layout,
  drawn: Region,
  earlier: Outline,
  at_size: Layout,
  found: Region,
  later: Outline,
) {
  require earlier.is_of(drawing, as_drawn, drawn), later.is_of(drawing, at_size, found)
  require likeness(earlier, later) is not none
  claim may_become(drawing, as_drawn, drawn, at_size, found)
}
