// Finds the regions that the entries and the runs divide a matrix into.
//
// It works on each row's gaps and not on single cells, so its cost doesn't grow with the width.
import graph { UnionFind }
import ./cell { Cell }
import ./drawing { Drawing, Run }
import ./layout { Layout }
import ./mark { Direction }
import ./span { Span }

// Some neighboring cells of one row, which are in no entry or run.
pub data Gap { row: Int, first: Int, last: Int }

// A part of a region's border. These have the same names at every size.
pub type Contact =
  // The step that leads from the entry into the region.
  | entry(index: Size, down: Int, right: Int)
  | run(index: Size, side: Int)  // The side is 1 or -1. A run's ends count as entries.

// The gaps are in reading order.
pub data Region { gaps: List<Gap> = [], border: Set<Contact> = Set(), reaches_edge: Bool = false }

pub fn Region.first_cell(self) -> Cell { Cell { row: @gaps[0].row, column: @gaps[0].first } }

pub fn Region.has(self, cell: Cell) -> Bool {
  @gaps.any(gap => gap.row == cell.row and gap.first <= cell.column <= gap.last)
}

// None of its cells is in the first or last row or column.
pub spec fn Region.is_closed_in(self, layout: Layout) -> Bool {
  every gap in @gaps {
    gap.row != 1 and gap.row != layout.height and gap.first != 1 and gap.last != layout.width
  }
}

// At a small size, a region may touch a run at just one end. It still borders that run if it's
// drawn along it, so this adds such runs to its border.
pub fn Region.add_runs_drawn_along(edit self, drawing: Drawing) {
  for contact in copy @border {
    :entry(end, down, right) = contact else continue
    for index, run in drawing.runs {
      if is_drawn_along(drawing, run, end, down, right) {
        @border.add(:run(index, side_of(run, down, right)))
      }
    }
  }
}

// Whether the blank that's a step from one of a run's ends goes on beside its dots. Slanting runs
// are left out, since a cell that's beside one touches two of its cells.
fn is_drawn_along(drawing: Drawing, run: Run, end: Size, down: Int, right: Int) -> Bool {
  if run.direction.is_slanting() or (end != run.start and end != run.end) { return false }
  inward = if end == run.start { 1 } else { -1 }
  beside_end = drawing.entries[end].cell.moved(down, right)
  beside_dots = beside_end.moved(inward * run.direction.down, inward * run.direction.right)
  drawing.is_blank(beside_end) and drawing.is_blank(beside_dots)
}

// The side of a run that a step leads to.
fn side_of(run: Run, down: Int, right: Int) -> Int {
  run.direction.down * right - run.direction.right * down
}

type Walls { drawing: read Drawing, layout: read Layout, rows: List<List<Span>> }

// Returns the regions in the reading order of their first cells.
pub fn find(drawing: Drawing, layout: Layout) -> List<Region> {
  claim every region in result { region.reaches_edge == not region.is_closed_in(layout) }

  // A run that stops short leaves no gap, since the cell that it spares holds an entry.
  walls = Walls { drawing, layout, rows: span.of_entries_and_runs(drawing, layout, stops: Map()) }
  var gaps = List<Gap>(), groups = UnionFind.new(), row_above = 0
  for row in 1..=layout.height {
    this_row = gaps.size
    gaps.append(walls.gaps_in(row))
    for upper in row_above..this_row {
      for lower in this_row..gaps.size {
        if walls.are_joined(gaps[upper], gaps[lower]) { _ = groups.union(upper, lower) }
      }
    }

    row_above = this_row
  }

  var regions = Map<Size, Region>()
  for index, gap in gaps {
    edit region = regions.get_or_insert(groups.find(index), Region {})
    region.gaps.push(gap)
    walls.add_contacts(edit region.border, gap)
    if gap.row == 1 or gap.row == layout.height or gap.first == 1 or gap.last == layout.width {
      region.reaches_edge = true
    }
  }

  regions.values()
}

fn Walls.gaps_in(self, row: Int) -> List<Gap> {
  var gaps = List<Gap>(), next = 1
  for wall in @rows[row - 1].sorted_by(wall => wall.first) {
    if next < wall.first { gaps.push(Gap { row, first: next, last: wall.first - 1 }) }
    next = max(next, wall.last + 1)
  }

  if next <= @layout.width { gaps.push(Gap { row, first: next, last: @layout.width }) }
  gaps
}

// Gaps in neighboring rows are joined if they share a column. If they only touch at a corner,
// they're joined where they lie in a narrow strip between two slanting runs.
fn Walls.are_joined(self, upper: Gap, lower: Gap) -> Bool {
  if upper.last + 1 == lower.first {
    @is_strip(
      Cell { row: upper.row, column: lower.first },
      Cell { row: lower.row, column: upper.last },
      :diagonal,
      :antidiagonal,
    )
  } else if lower.last + 1 == upper.first {
    @is_strip(
      Cell { row: upper.row, column: lower.last },
      Cell { row: lower.row, column: upper.first },
      :antidiagonal,
      :diagonal,
    )
  } else {
    upper.first <= lower.last and lower.first <= upper.last
  }
}

// The runs through two cells lie side by side only if they go on the same way from there. If one
// stops where the other starts, they close the border.
fn Walls.is_strip(self, a: Cell, b: Cell, along: Direction, across: Direction) -> Bool {
  goes_up = [a, b].all(cell => @has_run(cell, along, run => @layout.cells[run.start] != cell))
  goes_down = [a, b].all(cell => @has_run(cell, along, run => @layout.cells[run.end] != cell))
  (goes_up or goes_down) and not [a, b].all(cell => @has_run(cell, across, _ => true))
}

fn Walls.has_run(self, cell: Cell, direction: Direction, is_wanted: fn(Run) -> Bool) -> Bool {
  @rows[cell.row - 1].any(
    wall => wall.has(cell.column)
      and wall.piece is :run(index)
      and @drawing.runs[index].direction == direction
      and is_wanted(@drawing.runs[index])
  )
}

// Adds whatever is above, below or beside a gap.
fn Walls.add_contacts(self, edit border: Set<Contact>, gap: Gap) {
  for (down, right) in [(1, 0), (-1, 0), (0, 1), (0, -1)] {
    row = gap.row - down
    if not 1 <= row <= @layout.height { continue }
    for wall in @rows[row - 1] {
      first = max(wall.first, gap.first - right)
      last = min(wall.last, gap.last - right)
      if first > last { continue }
      match wall.piece {
        :entry(index) => border.add(:entry(index, down, right))
        :run(index) => {
          run = @drawing.runs[index]
          ends = [@layout.cells[run.start], @layout.cells[run.end]]
          if ends.count(end => end.row == row and first <= end.column <= last) <= last - first {
            border.add(:run(index, side_of(run, down, right)))
          }
        }
        :region(_) => panic("the walls are entries and runs")
      }
    }
  }
}
