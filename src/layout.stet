// Puts a drawing's entries at their places in a matrix of one size, or says why they don't fit.
import ./cell { Cell }
import ./drawing { Drawing, Run }
import ./fraction { whole }
import ./mark { Direction }
import ./polynomial { Polynomial }
import ./refusal { Refusal }
import ./request { Count, Dimensions, Letters, Request, max_count }
import ./shape { Shape }

// `cells` has the place of each of the drawing's entries.
pub data Layout { height: Int, width: Int, cells: List<Cell> }

// How many steps lead from a run's start to its end. That's one fewer than it has cells.
pub fn Layout.step_count(self, run: Run) -> Int {
  claim if @is_straight(run) { result == @distance(run) }

  (start, end) = (@cells[run.start], @cells[run.end])
  if run.direction is :horizontal { end.column - start.column } else { end.row - start.row }
}

pub fn as_drawn(drawing: Drawing) -> Layout {
  Layout {
    height: drawing.height,
    width: drawing.width,
    cells: drawing.entries.map(entry => entry.cell),
  }
}

pub fn place(drawing: Drawing, shape: Shape, request: Request) -> Layout {
  claim if succeeds {
    has_room_for_each(result) and result.cells.size == shape.positions.size
  }

  claim if succeeds {
    every run in drawing.runs { result.is_straight(run) }
  }

  claim if succeeds { result.height <= max_count and result.width <= max_count }
  claim if succeeds { result.has_size(request.size) }

  letters = request.letters(drawing, shape)
  lay_out(drawing, shape, request, letters) catch misfit {
    hint = if next_fitting_size(drawing, shape, request) is some(size) {
      ". The next size that fits is {size}"
    } else {
      ""
    }

    fail Refusal("{misfit.describe(request.size)}{hint}")
  }
}

// Says why a shape never has these sides, whatever lengths are chosen. Returns none if it may.
pub fn why_unsuited(shape: Shape, size: Dimensions) -> Text? {
  check_sides(shape, size, size.side_letters(shape)) catch misfit { return misfit.describe(size) }
  none
}

// If rows and columns are asked for, there are just that many of each.
pub spec fn Layout.has_size(self, size: Dimensions) -> Bool {
  if size is :exactly(rows, columns) { @height == rows and @width == columns } else { true }
}

// Every entry is inside the matrix, and no two share a cell.
pub spec fn has_room_for_each(layout: Layout) -> Bool {
  (every cell in layout.cells {
    1 <= cell.row <= layout.height and 1 <= cell.column <= layout.width
  })
    and (every a in 0..layout.cells.size {
      every b in 0..a { layout.cells[a] != layout.cells[b] }
    })
}

// The run's ends are apart, and its dots point from the one to the other.
pub spec fn Layout.is_straight(self, run: Run) -> Bool {
  if run.start >= @cells.size or run.end >= @cells.size { return false }
  down = @cells[run.end].row - @cells[run.start].row
  right = @cells[run.end].column - @cells[run.start].column
  match run.direction {
    :horizontal => down == 0 and right > 0
    :vertical => down > 0 and right == 0
    :diagonal => down > 0 and right == down
    :antidiagonal => down > 0 and right == -down
  }
}

// Whether a cell is on a run, from its start to its end.
pub spec fn Layout.is_on(self, run: Run, row: Int, column: Int) -> Bool {
  if not @is_straight(run) { return false }
  (start, end) = (@cells[run.start], @cells[run.end])
  start.row <= row <= end.row and match run.direction {
    :horizontal => start.column <= column <= end.column
    :vertical => column == start.column
    :diagonal => column - row == start.column - start.row
    :antidiagonal => column + row == start.column + start.row
  }
}

pub spec fn Layout.is_at(self, entry: Int, row: Int, column: Int) -> Bool {
  0 <= entry < @cells.size and @cells[entry].row == row and @cells[entry].column == column
}

// How far apart a run's ends are, where a diagonal step counts as one.
pub spec fn Layout.distance(self, run: Run) -> Int {
  (start, end) = (@cells[run.start], @cells[run.end])
  max(end.row - start.row, end.column - start.column)
}

data Misfit { is_too_small: Bool, reason: Text }

fn too_small(take reason: Text) -> Misfit { Misfit { is_too_small: true, reason } }
fn unsuited(take reason: Text) -> Misfit { Misfit { is_too_small: false, reason } }

fn Misfit.describe(self, size: Dimensions) -> Text {
  verdict = if @is_too_small { "is too small for" } else { "doesn't suit" }
  "size {size} {verdict} the drawing: {@reason}"
}

fn lay_out(drawing: Drawing, shape: Shape, request: Request, letters: Letters) -> Layout {
  claim if succeeds {
    has_room_for_each(result) and result.cells.size == shape.positions.size
  }

  claim if succeeds {
    every run in drawing.runs { result.is_straight(run) }
  }

  claim if succeeds { result.height <= max_count and result.width <= max_count }
  claim if succeeds { result.has_size(request.size) }

  check_sides(shape, request.size, letters)
  var lengths = List<Int>()
  for index, run in drawing.runs {
    lengths.push(
      count(shape.lengths[index], letters, 2, "the length of {drawing.describe_run(run)}")
    )
  }

  height = count(shape.height, letters, 1, "the number of rows")
  width = count(shape.width, letters, 1, "the number of columns")

  var cells = List<Cell>(), owners = Map<Cell, Size>()
  for index, position in shape.positions {
    invariant cells.size == index
    invariant every k in 0..cells.size { owners.get(cells[k]) == k }

    drawn = drawing.entries[index].cell
    (some(row), some(column)) = (
      within(position.row, letters, height),
      within(position.column, letters, width),
    ) else fail too_small("the entry drawn at {drawn} would be at {position}, which is outside")
    cell = Cell { row, column }
    if owners.get(cell) is some(other) {
      fail too_small(
        "the entries drawn at {drawing.entries[other].cell} and {drawn} would share the cell {cell}"
      )
    }

    owners[cell] = index
    cells.push(cell)
  }

  check_order(drawing, cells)
  layout = Layout { height, width, cells }
  check_runs(drawing, layout, lengths)
  layout
}

// Solving for the shape isn't proved, so this checks that each run leads to its end.
fn check_runs(drawing: Drawing, layout: Layout, lengths: [Int]) {
  claim every run in drawing.runs { layout.is_straight(run) }

  for index, run in drawing.runs {
    step_count = lengths[index] - 1
    reached = layout.cells[run.start].moved(
      step_count * run.direction.down,
      step_count * run.direction.right,
    )
    if step_count < 1 or reached != layout.cells[run.end] {
      panic("the shape joins each run's ends")
    }
  }
}

fn check_sides(shape: Shape, size: Dimensions, letters: Letters) {
  height = letters.evaluate(shape.height)
  width = letters.evaluate(shape.width)
  is_met = match size {
    :exactly(rows, columns) => height == whole(rows) and width == whole(columns)

    // One number for a drawing that can't stretch has to be its longer side.
    :letters(n) => shape.can_stretch()
      or whole(n) == if height.is_below(width) { width } else { height }
  }

  if not is_met {
    is_held = shape.lengths.any(length => length.to_constant() is not none)
    cause = if is_held {
      ", since entries that are drawn side by side keep a run from stretching"
    } else {
      ""
    }

    fail unsuited("its rows and columns are always {shape.height} by {shape.width}{cause}")
  }
}

// Works out a number of cells, which has to be whole and no less than `least`.
fn count(amount: Polynomial, letters: Letters, least: Int, name: Str) -> Int {
  value = letters.evaluate(amount)
  statement = "{name} is {amount}, which comes to {value}"
  if value.is_below(whole(least)) {
    fail too_small("{statement}, and it has to be at least {least}")
  }

  if not value.is_whole() {
    fail unsuited("{statement}, and it has to be a whole number")
  }

  within(amount, letters, max_count)
    else fail unsuited("{statement}, and it can't be over {max_count}")
}

fn within(amount: Polynomial, letters: Letters, most: Int) -> Int? {
  value = try letters.evaluate(amount).to_int()
  if 1 <= value <= most { value } else { none }
}

// Entries that share a row, a column or a diagonal, both in the drawing and in the matrix, keep
// their order.
fn check_order(drawing: Drawing, cells: [Cell]) {
  for direction in Direction.all {
    var last_in_line = Map<(Int, Int), Size>()
    for index, cell in cells {
      drawn = drawing.entries[index].cell
      lines = (line_through(drawn, direction), line_through(cell, direction))
      if last_in_line.get(lines) is some(other)
          and (cell.row, cell.column) < (cells[other].row, cells[other].column) {
        fail too_small(
          "the entries drawn at {drawing.entries[other].cell} and {drawn} would pass each other"
        )
      }

      last_in_line[lines] = index
    }
  }
}

// A number that's the same for all of the cells in one line.
fn line_through(cell: Cell, direction: Direction) -> Int {
  direction.down * cell.column - direction.right * cell.row
}

// Looks a little way above a size that was given as one number.
fn next_fitting_size(drawing: Drawing, shape: Shape, request: Request) -> Count? {
  :letters(refused) = request.size else return none
  if not shape.can_stretch() { return none }
  for extra in 1..=drawing.height + drawing.width {
    size = try Count.of(refused + extra)
    larger = Request { ..copy request, size: :letters(size) }
    letters = larger.letters(drawing, shape) catch _ { panic("its choices were accepted before") }
    _ = lay_out(drawing, shape, larger, letters) catch _ { continue }
    return size
  }

  none
}
