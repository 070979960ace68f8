// Cuts typed text into a rectangle of marks, working out which words are in the same column.
import unicode
import ./cell { Cell }
import ./expression
import ./mark { Direction, Mark }
import ./refusal { Refusal }

// A stretch of a line as it appears on a screen. `end` is just past it.
data Extent { start: Int, end: Int }
data Word { mark: Mark, extent: Extent }
data Line { number: Int, text: Str }

const tab_width = 8

// Returns one row or more, which all have the same number of marks. A 0 that stands alone is
// returned as a large zero.
pub fn read(text: Str) -> List<List<Mark>> {
  var lines = List<Line>()
  for index, line in text.trim_prefix("\u{feff}").lines() {
    if not unicode.trim(line).is_empty() { lines.push(Line { number: index + 1, text: line }) }
  }

  if lines.is_empty() { fail Refusal("the drawing is empty") }
  singles = mark.singly_subscripted(text)
  if text.has('&') {
    return with_lone_zeros_enlarged(split_at_ampersands(lines, singles))
  }

  var rows = lines.map(line => words_of(line, singles))
  enlarge_lone_zeros(edit rows)
  arrange(rows) else fail Refusal(
    "the columns don't line up. Put each cell under the one above it, or put & between cells"
  )
}

fn arrange(rows: [List<Word>]) -> List<List<Mark>>? {
  tidied = with_outer_zeros_moved_in(rows)
  if not is_in_order(rows) and not is_in_order(tidied) and line_up(tidied) is some(grid) {
    return grid
  }

  if is_rectangle(rows) { rows.map(row => row.map(word => word.mark)) } else { none }
}

// Turns each 0 that stands alone into a large zero. That's judged once, while every 0 still has its
// column. An O that finds no blank then is left out, since the 0 in its way may be about to go.
fn enlarge_lone_zeros(edit rows: List<List<Word>>) {
  marks = arrange(rows)
    else line_up(rows.map(row => row.filter(word => word.mark is not :large_zero)))
    else return
  for row, judged in with_lone_zeros_enlarged(marks) {
    // A row's entries are in the same order in the grid as on the screen.
    var column = 0
    for edit word in rows[row] {
      if word.mark is not :entry(_) { continue }
      while marks[row][column] is not :entry(_) { column += 1 }
      word.mark = judged[column]
      column += 1
    }
  }
}

fn parse_mark(word: Str, line: Line, singles: Set<Char>) -> Mark {
  mark.parse(word, singles) else fail Refusal(
    "line {line.number}: can't read \"{word}\". Write a number, an entry such as 2n-1, dots (... : \\ /) or a large zero (O)"
  )
}

fn split_at_ampersands(lines: [Line], singles: Set<Char>) -> List<List<Mark>> {
  var rows = lines.map(
    line => line.text.split('&').map(cell => parse_mark(unicode.trim(cell), line, singles))
  )
  width = rows.map(row => row.size).max() else panic("there's a line")
  for edit row in rows { row.grow_to(width, :blank) }
  rows
}

fn words_of(line: Line, singles: Set<Char>) -> List<Word> {
  var words = List<Word>(), word = "", start = 0, at = 0
  for char in "{line.text} ".chars {
    if char.is_space() {
      if not word.is_empty() {
        words.push(Word {
          mark: parse_mark(word, line, singles),
          extent: Extent { start, end: at },
        })

        word.clear()
      }

      at = if char == '\t' { (at + 1).round_up(tab_width) } else { at + 1 }
      start = at
    } else {
      word.push_char(char)
      at += 1
    }
  }

  words
}

fn is_rectangle(rows: [List<Word>]) -> Bool { rows.all(row => row.size == rows[0].size) }

fn is_in_order(rows: [List<Word>]) -> Bool {
  is_rectangle(rows) and rows.all(row => is_packed(row, rows[0][0].extent.start))
}

// A row that starts at the margin, and is typed with single spaces, can't be hiding a blank cell.
fn is_packed(row: [Word], margin: Int) -> Bool {
  row[0].extent.start == margin
    and (every k in 1..row.size { row[k].extent.start == row[k - 1].extent.end + 1 })
}

// An O or a lone 0 makes no column, since it's often typed off them. A longer zero, like 0.0, does.
fn columns_of(rows: [List<Word>]) -> List<Extent> {
  merged(rows.flat_map(row => row.filter_map(word => {
    if word.mark is :large_zero and word.extent.end == word.extent.start + 1 {
      none
    } else {
      word.extent
    }
  })))
}

// The rows as they'd be if the large zeros just beyond an outer column had been typed in it.
fn with_outer_zeros_moved_in(rows: [List<Word>]) -> List<List<Word>> {
  columns = columns_of(rows)
  var moved = copy rows
  (some(first), some(last)) = (columns.first(), columns.last()) else return moved
  move_in(edit moved, first, first.start, word => first.start - word.extent.end)
  move_in(edit moved, last, last.end - 1, word => word.extent.start - last.end)
  moved
}

// Moves the large zeros beyond one edge of a column to `at`, if they're all near it and have a
// blank there. `spaces_beyond` is negative for any other word.
fn move_in(edit rows: List<List<Word>>, column: Extent, at: Int, spaces_beyond: fn(Word) -> Int) {
  for row in rows {
    is_taken = row.any(word => word.extent.start < column.end and column.start < word.extent.end)
    if row.any(word => spaces_beyond(word) > 1 or (is_taken and spaces_beyond(word) >= 0)) {
      return
    }
  }

  for edit row in rows {
    for edit word in row {
      if spaces_beyond(word) >= 0 { word.extent = Extent { start: at, end: at + 1 } }
    }
  }
}

// Puts words that overlap on the screen in the same column. Returns none if two need the same cell.
fn line_up(rows: [List<Word>]) -> List<List<Mark>>? {
  columns = columns_of(rows)
  var grid = List.filled(rows.size, List.filled(columns.size, Mark.blank))

  // For each column, the rows that have a large zero just to its left. The last is for the far
  // right.
  var zeros_before = List.filled(columns.size + 1, List<Int>())
  for row, words in rows {
    for word in words {
      column = columns.partition_point(extent => extent.end <= word.extent.start)
      if column < columns.size and columns[column].start < word.extent.end {
        if grid[row][column] is not :blank { return none }
        grid[row][column] = word.mark
      } else {
        zeros_before[column].push(row)
      }
    }
  }

  // A gap that its zeros have left is empty too, as if they'd been typed where they went.
  while next_gap_to_empty(grid, columns, zeros_before) is some(column) {
    for row in replace(edit zeros_before[column], []) {
      target = if grid[row][column] is :blank { column } else { column - 1 }
      if grid[row][target] is :entry(_) | :dots(_) { return none }
      grid[row][target] = :large_zero
    }
  }

  for column, zero_rows in reverse zeros_before {
    if zero_rows.is_empty() { continue }
    for edit row in grid { row.insert(column, :blank) }
    for row in zero_rows { grid[row][column] = :large_zero }
  }

  grid
}

// Large zeros are often typed between two columns. Each moves to a blank beside it if dots cross
// the gap, or if the gap is narrow and they all have one. Otherwise they get a column of their own.
fn next_gap_to_empty(grid: [List<Mark>], columns: [Extent], zeros_before: [List<Int>]) -> Size? {
  var widest_empty_gap = 1
  for column in 1..columns.size {
    if zeros_before[column].is_empty() {
      widest_empty_gap = max(widest_empty_gap, gap_before(columns, column))
    }
  }

  for column in reverse 1..columns.size {
    zero_rows = zeros_before[column]
    if zero_rows.is_empty() { continue }
    is_crossed = grid.any(row => leads_sideways(row[column - 1]) or leads_sideways(row[column]))

    // A gap that holds a column is wider than those that don't, by a zero and a space at least.
    is_narrow = gap_before(columns, column) < widest_empty_gap + 2
    has_blanks =
      zero_rows.all(row => grid[row][column - 1] is :blank or grid[row][column] is :blank)
    if is_crossed or (is_narrow and has_blanks) { return column }
  }

  none
}

fn gap_before(columns: [Extent], column: Size) -> Int {
  columns[column].start - columns[column - 1].end
}

fn merged(extents: [Extent]) -> List<Extent> {
  var columns = List<Extent>()
  for extent in extents.sorted_by(extent => extent.start) {
    if edit columns.last() is some(last) and extent.start < last.end {
      last.end = max(last.end, extent.end)
    } else {
      columns.push(extent)
    }
  }

  columns
}

fn leads_sideways(cell: Mark) -> Bool { cell is :dots(direction) and direction.right != 0 }

fn with_lone_zeros_enlarged(marks: [List<Mark>]) -> List<List<Mark>> {
  var enlarged = copy marks
  for row, line in marks {
    for column, content in line {
      if content is :entry(value)
          and expression.is_zero(value)
          and is_lone(marks, Cell { row: row + 1, column: column + 1 }) {
        enlarged[row][column] = :large_zero
      }
    }
  }

  enlarged
}

// Everything outside the grid is blank.
pub fn mark_at(marks: [List<Mark>], cell: Cell) -> Mark {
  line = marks.get(cell.row - 1) else return :blank
  line.get(cell.column - 1) else :blank
}

// A cell is lone if no dots lead to it and no entry touches it. An entry at its corner doesn't
// touch it if there are dots in both of the cells between them, as in the corner of a frame.
fn is_lone(marks: [List<Mark>], cell: Cell) -> Bool {
  for direction in Direction.all {
    for sign in [-1, 1] {
      down = sign * direction.down
      right = sign * direction.right
      neighbor = mark_at(marks, cell.moved(down, right))
      is_fenced_off = mark_at(marks, cell.moved(down, 0)) is :dots(_)
        and mark_at(marks, cell.moved(0, right)) is :dots(_)
      if neighbor == :dots(direction) or (neighbor is :entry(_) and not is_fenced_off) {
        return false
      }
    }
  }

  true
}
