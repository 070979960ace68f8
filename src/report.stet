// Explains a matrix: its size, the lengths of its runs, and a rule for each part of it.
import unicode
import ./bounds
import ./expansion { Expansion }
import ./expression
import ./filling { Filling }
import ./placed { Placed }
import ./polynomial { variable }
import ./shape { Position }

pub fn text(expanded: Expansion) -> Text {
  placed = expanded.placed
  [
    size_line(placed),
    section("Lengths of the runs:", length_rows(placed)),
    section("Runs:", List.filled_by(placed.drawing.runs.size, run => run_row(placed, run))),
    section("Entries that end no run:", entry_rows(placed)),
    section(
      "Regions, in the cells that are left:",
      expanded.fillings.map(filling => region_row(expanded, filling)),
    ),
  ]
    .filter(part => not part.is_empty())
    .join("\n")
}

// What to say on standard error, along with the matrix.
pub fn notes(placed: Placed) -> List<Text> {
  var notes = List<Text>()
  if placed.drawing.filler_cells().first() is some(first) {
    notes.push(
      "the diagonal dots don't allow this shape, so they're taken as filler. The first are at {first} in the drawing"
    )
  }

  if fraction_note(placed) is some(note) { notes.push(note) }
  notes
}

// People often write 1 ... 0 to mean a one and then zeros, so say when that has been read as steps.
// Someone who writes decimals expects values that aren't whole, and gets no such note.
fn fraction_note(placed: Placed) -> Text? {
  if placed.drawing.has_decimals { return none }
  for index, run in placed.drawing.runs {
    if placed.stops.has(index) { continue }
    ends = placed.entries[run.start].numbers + placed.entries[run.end].numbers
    if ends.all(number => number.is_whole())
        and placed.steps(index).any(step => not step.is_whole()) {
      first = placed.text_of(placed.value(run.start))
      last = placed.text_of(placed.value(run.end))
      return "{placed.drawing.describe_run(run)} goes from {first} to {last} in steps of {placed.describe_steps(index)}. For a constant run, write the same entry at both ends"
    }
  }

  none
}

fn section(title: Str, rows: [List<Text>]) -> Text {
  if rows.is_empty() { return "" }
  var lines = "{title}\n"
  for line in unicode.format_table(rows, []).lines() { lines.add("  {line}\n") }
  lines
}

fn size_line(placed: Placed) -> Text {
  letters = placed.letters.values.map((letter, value) => "{letter} = {value}")
  given = if letters.is_empty() { "" } else { ", where {letters.join(", ")}" }
  "Size: {placed.shape.height} by {placed.shape.width}{given}\n"
}

// Runs are named as a spreadsheet's columns are: A to Z, and then AA.
fn run_name(index: Size) -> Text {
  letter = "ABCDEFGHIJKLMNOPQRSTUVWXYZ"[index % 26..index % 26 + 1]
  if index < 26 { letter } else { "{run_name(index / 26 - 1)}{letter}" }
}

// A row for each group of runs that are equally long at every size.
fn length_rows(placed: Placed) -> List<List<Text>> {
  var groups = Map<Text, List<Text>>()
  for run, length in placed.shape.lengths {
    value = if length.to_constant() is none { " = {placed.letters.evaluate(length)}" } else { "" }
    groups.get_or_insert("{length}{value}", []).push(run_name(run))
  }

  groups.map((length, names) => List<Text>.filled(1, "{names.join(" = ")} = {length}"))
}

fn run_row(placed: Placed, index: Size) -> List<Text> {
  run = placed.drawing.runs[index]
  start = placed.shape.positions[run.start]
  end = placed.shape.positions[run.end]
  (cell, letter, first, last) = if run.direction is :horizontal {
    (Position { row: start.row, column: variable(:j) }, "j", start.column, end.column)
  } else {
    column = variable(:i).minus(start.row).times_int(run.direction.right).plus(start.column)
    (Position { row: variable(:i), column }, "i", start.row, end.row)
  }

  spared = placed.stops.get(index)?.spared
  low = if spared == run.start { first.plus_int(1) } else { first }
  high = if spared == run.end { last.plus_int(-1) } else { last }
  [run_name(index), "a{cell} = {placed.run_rule(index)}", "for {low} <= {letter} <= {high}"]
}

fn entry_rows(placed: Placed) -> List<List<Text>> {
  ends = placed.drawing.run_ends()
  var rows = List<List<Text>>()
  for entry, at in placed.shape.positions {
    if not ends.has(entry) {
      rows.push(["a{at} = {expression.text(placed.shape.values[entry])}"])
    }
  }

  rows
}

fn region_row(expanded: Expansion, filling: Filling) -> List<Text> {
  area = bounds.of_region(filling.region, expanded.placed)
  conditions = area.conditions()
  var phrases = List<Text>()
  if not conditions.is_empty() { phrases.push("for {conditions.join(", ")}") }

  // Inequalities can't follow a border that bends inward, so they may take in another rule's cells.
  if expanded.fillings.any(
    other => other.rule != filling.rule and other.region.gaps.any(gap => area.include_any(gap))
  ) {
    phrases.push("in the part that holds {filling.region.first_cell()}")
  }

  if phrases.is_empty() { phrases.push("everywhere") }
  [
    "a(i, j) = {filling.rule}",
    phrases.join(", "),
    if filling.is_large_zero { "(large zero)" } else { "(from its border)" },
  ]
}
