// Works out how a drawing stretches: how long each run is, and where each entry sits, at every
// size.
//
// Each thing that the drawing shows becomes a linear equation. The drawing itself, with one cell
// for each group of dots, solves them all, so they never contradict each other.
import graph { UnionFind }
import ./drawing { Drawing, Run }
import ./equations { Equations }
import ./expression { Expression }
import ./mark { Direction }
import ./polynomial { Polynomial, Symbol, number, variable }
import ./refusal { Refusal }

pub data Position { row: Polynomial, column: Polynomial }

pub Position is Shown {
  fn text(self) -> Text { "({@row}, {@column})" }
}

// Everything here is written in m, n and the choices. The lists go with the drawing's.
pub data Shape {
  height: Polynomial,
  width: Polynomial,
  lengths: List<Polynomial>,  // Each run's cells, with both of its ends.
  positions: List<Position>,
  values: List<Expression<Polynomial>>,
  chosen_runs: Map<Symbol, Size>,  // For each choice, the run whose length it is.
}

pub fn Shape.can_stretch(self) -> Bool { @height.mentions(:n) or @width.mentions(:n) }

// The even step of each number from a run's start to its end, or none if the ends are unlike, or if
// any step would have a letter in its denominator.
pub fn Shape.steps(self, drawing: Drawing, index: Size) -> List<Polynomial>? {
  claim (result is none) == @has_uneven_step(drawing.runs[index], @lengths[index])

  run = drawing.runs[index]
  (first, last) = (@values[run.start], @values[run.end])
  distance = @lengths[index].plus_int(-1)
  if not first.is_like(last) { return none }
  var steps = List<Polynomial>()
  for k, start in first.numbers {
    steps.push(try last.numbers[k].minus(start).divided_by(distance))
  }

  steps
}

// The third of README.md's conditions for stopping short.
spec fn Shape.has_uneven_step(self, run: Run, length: Polynomial) -> Bool {
  (first, last) = (@values[run.start], @values[run.end])
  not first.is_like(last) or any k, start in first.numbers {
    last.numbers[k].minus(start).divided_by(length.plus_int(-1)) is none
  }
}

// An equation is solved for its last unknown, so these are numbered in the order of the fields:
// positions are then written in terms of lengths, and lengths in terms of the size.
type Solver {
  width: Polynomial,
  height: Polynomial,
  lengths: List<Polynomial>,
  positions: List<Position>,
  equations: Equations = Equations.new(),
}

pub fn infer(drawing: Drawing) -> Shape {
  claim if succeeds {
    result.positions.size == drawing.entries.size and result.values.size == drawing.entries.size
  }

  solved = solve(drawing)
  if solved.positions.find_where(at => has_unknown(at.row) or has_unknown(at.column))
      is some(index) {
    fail Refusal(
      "nothing says where the entry at {drawing.entries[index].cell} in the drawing belongs. Join it to another entry, or line it up with one"
    )
  }

  solved
}

// The sides and the lengths are always settled, but a position may be left with unknowns in it.
pub fn solve(drawing: Drawing) -> Shape {
  claim result.values.size == drawing.entries.size

  var solver = Solver(drawing)
  solver.pin_to_edges(drawing)
  solver.join_runs(drawing)
  solver.join_corners(drawing)
  solver.align_loose_entries(drawing)
  solver.name_size()
  chosen_runs = solver.name_choices(drawing)

  equations = solver.equations
  positions = solver.positions.map(at => Position {
    row: equations.reduce(at.row),
    column: equations.reduce(at.column),
  })

  height = equations.reduce(solver.height)
  width = equations.reduce(solver.width)
  n = if width.mentions(:n) or height.mentions(:n) { variable(:n) } else { width }
  letters = Map.of_pairs([(Symbol.m, height), (Symbol.n, n)])
  Shape {
    height,
    width,
    lengths: solver.lengths.map(length => equations.reduce(length)),
    positions,
    values: drawing.entries.map(entry => expression.substituted(entry.value, letters)),
    chosen_runs,
  }
}

fn unknown(index: Size) -> Polynomial { variable(:unknown(index)) }

fn has_unknown(value: Polynomial) -> Bool { value.symbols().last() is some(:unknown(_)) }

// Entries that are side by side form a block, which moves as one.
fn Solver.new(drawing: Drawing) -> Solver {
  var blocks = UnionFind.new()
  for index, entry in drawing.entries {
    for neighbor in [entry.cell.moved(0, 1), entry.cell.moved(1, 0)] {
      if drawing.entry_at(neighbor) is some(other) { _ = blocks.union(index, other) }
    }
  }

  var positions = List<Position>()
  for index, entry in drawing.entries {
    shift = first_shift(drawing) + 2 * blocks.find(index)
    positions.push(Position {
      row: unknown(shift).plus_int(entry.cell.row),
      column: unknown(shift + 1).plus_int(entry.cell.column),
    })
  }

  lengths = List.filled_by(drawing.runs.size, run => unknown(2 + run))
  Solver { width: unknown(0), height: unknown(1), lengths, positions }
}

// The first of the unknowns that say how far a block has moved.
fn first_shift(drawing: Drawing) -> Size { 2 + drawing.runs.size }

// An entry on an edge of the drawing stays on that edge.
fn Solver.pin_to_edges(edit self, drawing: Drawing) {
  for index, entry in drawing.entries {
    at = @positions[index]
    if entry.cell.row == 1 { @equations.equate(at.row, number(1)) }
    if entry.cell.column == 1 { @equations.equate(at.column, number(1)) }
    if entry.cell.row == drawing.height { @equations.equate(at.row, @height) }
    if entry.cell.column == drawing.width { @equations.equate(at.column, @width) }
  }
}

fn Solver.join_runs(edit self, drawing: Drawing) {
  for index, run in drawing.runs {
    start = @positions[run.start]
    end = @positions[run.end]
    step_count = @lengths[index].plus_int(-1)
    @equations.equate(end.row, start.row.plus(step_count.times_int(run.direction.down)))
    @equations.equate(end.column, start.column.plus(step_count.times_int(run.direction.right)))
  }
}

// Where an entry is, and where it would be if it stayed at the corner of the entry above it.
data Corner { actual: Position, touching: Position }

// Entries that touch at a corner stay together, unless that would stop a run from stretching. Then
// they only touch because the drawing is small, like the second 0 and the 2 here:
//   0 ... 0  1
//   1  2 ... n
fn Solver.join_corners(edit self, drawing: Drawing) {
  var along_runs = List<Corner>(), others = List<Corner>()
  for upper, entry in drawing.entries {
    for direction in [Direction.diagonal, Direction.antidiagonal] {
      lower = drawing.entry_at(entry.cell.moved(1, direction.right)) else continue
      at = @positions[upper]
      touching = Position { row: at.row.plus_int(1), column: at.column.plus_int(direction.right) }
      corner = Corner { actual: @positions[lower], touching }
      if corner.actual == touching { continue }  // They're in the same block.
      is_along_run = drawing.runs.any(
        run => run.direction == direction and (run.end == upper or run.start == lower)
      )
      if is_along_run { along_runs.push(corner) } else { others.push(corner) }
    }
  }

  // Pairs that carry on the line of a run are the likeliest to be meant, so they go first. If pairs
  // of equal standing pull against each other, none is joined, since picking one would be a guess.
  for corners in [along_runs, others] {
    possible = corners.filter(corner => @joined([corner]) is not none)
    if @joined(possible) is some(equations) { @equations = equations }
  }
}

// Returns the equations with these corners joined, or none if a run could no longer stretch.
fn Solver.joined(self, corners: [Corner]) -> Equations? {
  var joined = @equations
  for corner in corners {
    joined.equate(corner.actual.row, corner.touching.row)
    joined.equate(corner.actual.column, corner.touching.column)
  }

  if @lengths.any(length => joined.is_fixed(length) and not @equations.is_fixed(length)) {
    return none
  }

  joined
}

// An entry that nothing else places stays in line with its neighbors across the blanks.
fn Solver.align_loose_entries(edit self, drawing: Drawing) {
  var last_in_row = Map<Int, Size>(), last_in_column = Map<Int, Size>()
  for index, entry in drawing.entries {
    if last_in_row.get(entry.cell.row) is some(other) {
      @align_if_loose(@positions[index].row, @positions[other].row, drawing)
    }

    if last_in_column.get(entry.cell.column) is some(other) {
      @align_if_loose(@positions[index].column, @positions[other].column, drawing)
    }

    last_in_row[entry.cell.row] = index
    last_in_column[entry.cell.column] = index
  }
}

// Lining up says nothing about lengths, since a small drawing lines up many entries by chance.
fn Solver.align_if_loose(edit self, a: Polynomial, b: Polynomial, drawing: Drawing) {
  step = @equations.step_for(a, b) else return
  if step.symbol is :unknown(index) and index >= first_shift(drawing) { @equations.apply(step) }
}

// n is the number of columns, or of rows if only they can vary. m is needed if both vary apart.
fn Solver.name_size(edit self) {
  var letter = Symbol.n
  for side in [@width, @height] {
    if has_unknown(@equations.reduce(side)) {
      @equations.equate(side, variable(letter))
      letter = :m
    }
  }
}

// Gives a letter to each length that the size and the earlier letters don't settle. It skips the
// drawing's names.
fn Solver.name_choices(edit self, drawing: Drawing) -> Map<Symbol, Size> {
  var chosen_runs = Map<Symbol, Size>(), next: Size = 0
  for run, length in @lengths {
    if has_unknown(@equations.reduce(length)) {
      while drawing.names.has(Symbol.choice(next).text()) { next += 1 }
      @equations.equate(length, variable(:choice(next)))
      chosen_runs[:choice(next)] = run
      next += 1
    }
  }

  chosen_runs
}
