// A drawing as it was typed: its entries, the runs that join them, and its large zeros.
import ./cell { Cell }
import ./expression { Expression }
import ./grid { mark_at }
import ./mark { Direction }
import ./polynomial { Polynomial }
import ./refusal { Refusal }

pub data Entry { cell: Cell, value: Expression<Polynomial> }

// `start` and `end` are indexes of entries. A run includes both.
pub data Run { start: Size, end: Size, direction: Direction }

// Entries, runs and dots are in reading order.
pub type Drawing {
  pub readonly height: Int,
  pub readonly width: Int,
  pub readonly has_decimals: Bool,  // Whether any number is written like 0.5.
  pub readonly names: Set<Text>,    // Each letter that's typed as a name.
  pub readonly entries: List<Entry> = [],
  pub readonly runs: List<Run> = [],
  pub readonly large_zeros: List<Cell> = [],
  pub readonly dots: Map<Cell, Direction> = Map(),
  pub readonly filler: List<Run> = [],  // The slanting runs whose dots were read as blanks.
  entry_indexes: Map<Cell, Size> = Map(),
}
  claim every index, entry in @entries { @entry_indexes.get(entry.cell) == index }
  claim every cell, index in @entry_indexes {
    index < @entries.size and @entries[index].cell == cell
  }
  claim every run in @runs { run.start < @entries.size and run.end < @entries.size }

pub fn read(text: Str) -> Drawing {
  claim if succeeds { result.filler.is_empty() }

  marks = grid.read(text)
  has_decimals = any at in 1..text.size { text[at - 1] == '.' and text[at].is_digit() }
  names = Set.of(text.chars.filter(letter => mark.is_name(letter)).map(letter => "{letter}"))
  var drawing = Drawing { height: marks.size, width: marks[0].size, has_decimals, names }
  var dots = List<(Cell, Direction)>()
  for row, line in marks {
    for column, content in line {
      invariant every entry in drawing.entries {
        entry.cell.row <= row or (entry.cell.row == row + 1 and entry.cell.column <= column)
      }

      cell = Cell { row: row + 1, column: column + 1 }
      match content {
        :blank => {}
        :large_zero => drawing.large_zeros.push(cell)
        :entry(value) => {
          drawing.entry_indexes[cell] = drawing.entries.size
          drawing.entries.push(Entry { cell, value })
        }
        :dots(direction) => dots.push((cell, direction))
      }
    }
  }

  for (cell, direction) in dots {
    drawing.dots[cell] = direction
    before = cell.moved(-direction.down, -direction.right)
    if mark_at(marks, before) == :dots(direction) { continue }
    var after = cell
    while mark_at(marks, after) == :dots(direction) {
      after = after.moved(direction.down, direction.right)
    }

    (some(start), some(end)) = (drawing.entry_at(before), drawing.entry_at(after))
      else fail Refusal(
        "the {direction.name} dots at {cell} in the drawing need a written entry at each end"
      )
    drawing.runs.push(Run { start, end, direction })
  }

  drawing.runs.sort_by(run => (run.start, Int(run.direction)))
  drawing
}

// Whether this has the same entries and large zeros, with the slanting runs as filler and just the
// others as runs.
pub spec fn Drawing.is_what_is_left_of(self, drawn: Drawing) -> Bool {
  @filler.size > 0
    and @entries == drawn.entries
    and @large_zeros == drawn.large_zeros
    and (every run in @runs {
      run.direction is :horizontal | :vertical and drawn.runs.has(run)
    })
    and every run in drawn.runs {
      if run.direction is :horizontal | :vertical { @runs.has(run) } else { @filler.has(run) }
    }
}

// Reads the slanting dots as blank cells, or returns none if there are none. Their ends stay
// entries, even a 0 that now stands alone.
pub fn Drawing.without_slanting_dots(self) -> Drawing? {
  claim if result is some(left) { left.is_what_is_left_of(self) }

  slanting = @runs.filter(run => run.direction.is_slanting())
  if slanting.is_empty() { return none }
  var left = copy self
  left.filler = slanting
  left.runs.retain(run => not run.direction.is_slanting())
  left.dots.retain((_, direction) => not direction.is_slanting())
  left
}

// The cells in which a slanting run's dots were typed.
pub fn Drawing.dots_of(self, run: Run) -> List<Cell> {
  (start, end) = (@entries[run.start].cell, @entries[run.end].cell)
  List.filled_by(end.row - start.row - 1, k => start.moved(k + 1, (k + 1) * run.direction.right))
}

// The cells whose dots were read as blanks, in reading order.
pub fn Drawing.filler_cells(self) -> List<Cell> {
  @filler.flat_map(run => @dots_of(run)).sorted_by(cell => (cell.row, cell.column))
}

pub fn Drawing.entry_at(self, cell: Cell) -> Size? {
  claim if result is some(index) { index < @entries.size and @entries[index].cell == cell }
  claim every index, entry in @entries {
    if entry.cell == cell { result == index }
  }

  try @entry_indexes.get(cell)
}

// Whether a cell has no entry and no dots. It may have a large zero.
pub fn Drawing.is_blank(self, cell: Cell) -> Bool {
  not @entry_indexes.has(cell) and not @dots.has(cell)
}

// The entries at which any run starts or ends.
pub fn Drawing.run_ends(self) -> Set<Size> {
  var ends = Set<Size>()
  for run in @runs { ends.extend([run.start, run.end]) }
  ends
}

pub spec fn Drawing.ends_slanting_run(self, entry: Int) -> Bool {
  any run in @runs {
    run.direction is :diagonal | :antidiagonal and (run.start == entry or run.end == entry)
  }
}

// The entries at which a slanting run starts or ends.
pub fn Drawing.slanting_ends(self) -> Set<Size> {
  claim every entry: Size { result.has(entry) == @ends_slanting_run(entry) }

  var ends = Set<Size>()
  for run in @runs {
    if run.direction.is_slanting() { ends.extend([run.start, run.end]) }
  }

  ends
}

// Names an entry for a message.
pub fn Drawing.describe_entry(self, index: Size) -> Text {
  "the entry drawn at {@entries[index].cell}"
}

// Names a run for a message.
pub fn Drawing.describe_run(self, run: Run) -> Text {
  "the run drawn from {@entries[run.start].cell} to {@entries[run.end].cell}"
}
