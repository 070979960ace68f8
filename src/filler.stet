// Diagonal dots that only fill space. Books draw them in an m by n matrix to mean "and so on", but
// they aren't filler if they stand for values that would be lost without them.
import ./cell { Cell }
import ./drawing { Drawing, Run }
import ./filling { Filling }
import ./placed { Placed }
import ./refusal { Refusal }
import ./shape
import ./sketch { Sketch }
import ./stop
import ./sum

// A run only stops short at a slanting run, so without those dots it would step evenly.
pub fn check_stops(drawn: Drawing) {
  claim if succeeds { stop.find(drawn, shape.solve(drawn)).is_empty() }

  if stop.find(drawn, shape.solve(drawn)).keys().first() is some(index) {
    fail Refusal("{drawn.describe_run(index)} stops short, and it wouldn't without them")
  }
}

// A large zero never takes the place of filler, even at a size where its region has no cells.
pub fn check_zeros(left: Sketch) {
  zeros = left.regions.filter(area => left.drawing.large_zeros.any(cell => area.has(cell)))
  for cell in left.drawing.filler_cells() {
    if zeros.any(area => area.has(cell)) { fail replaced_by_zero(cell) }
  }
}

// The rule of a region that takes the place of filler has to give the entries at both of its ends.
pub fn check_regions(placed: Placed, fillings: [Filling]) {
  claim if succeeds {
    every filling in fillings { filling.keeps_filler_values(placed) }
  }

  for filling in fillings {
    for run in filling.filler {
      // Its region may have merged with a large zero's as the drawing stretched.
      if filling.is_large_zero { fail replaced_by_zero(placed.drawing.dots_of(run)[0]) }
      check_end(placed, filling, run, run.start)
      check_end(placed, filling, run, run.end)
    }
  }
}

fn check_end(placed: Placed, filling: Filling, run: Run, end: Size) {
  claim if succeeds { filling.gives_entry(placed, end) }

  cell = placed.layout.cells[end]
  (entry, given) = (placed.value(end), filling.pattern.value(cell))
  if given != entry {
    in_decimals = placed.drawing.has_decimals
    fail Refusal(
      "{placed.drawing.describe(run)} ends in {sum.cell_text(entry, in_decimals)} at {cell} in the matrix, but the rule of the region that would take its place gives {sum.cell_text(given, in_decimals)} there"
    )
  }
}

fn replaced_by_zero(dots: Cell) -> Refusal {
  Refusal("a large zero would take the place of the dots at {dots} in the drawing")
}
