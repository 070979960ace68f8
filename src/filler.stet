// Diagonal dots that only fill space. Books draw them in an m by n matrix to mean "and so on".
//
// If the dots don't allow the rows and columns that are asked for, they're rubbed out, and what's
// left is expanded like any other drawing. But they aren't filler if they stand for values that
// would be lost without them, and three checks look for those.
import ./cell { Cell }
import ./drawing { Drawing, Run }
import ./expansion { Expansion }
import ./filling { Filling }
import ./layout
import ./pipeline
import ./placed { Placed }
import ./refusal { Refusal }
import ./request { Request }
import ./shape
import ./sketch { Origin, Sketch }
import ./stop

// `refused` says why the drawing gave no matrix with its dots as runs. That refusal stands unless
// the dots don't allow the rows and columns.
pub fn expand(typed: Drawing, request: Request, refused: Refusal) -> Expansion {
  claim if succeeds {
    request.size is :exactly(_, _) and result.placed.drawing.is_what_is_left_of(typed)
  }

  claim if succeeds {
    pipeline.run(result.placed.drawing, request) returns given and identical(result, given)
  }

  claim if succeeds { stop.find(typed, shape.solve(typed)).is_empty() }
  claim if succeeds { keeps_values(Sketch(result.placed.drawing), result) }

  if request.size is :letters(_) { fail refused }
  left = typed.without_slanting_dots() else fail refused
  unsuited = layout.why_unsuited(shape.solve(typed), request.size) else fail refused
  expand_what_is_left(typed, left, request) catch again {
    fail Refusal("{unsuited}. Taking its diagonal dots as filler doesn't help: {again.reason}")
  }
}

fn expand_what_is_left(typed: Drawing, left: Drawing, request: Request) -> Expansion {
  claim if succeeds {
    pipeline.run(left, request) returns given and identical(result, given)
  }

  claim if succeeds { stop.find(typed, shape.solve(typed)).is_empty() }
  claim if succeeds { keeps_values(Sketch(result.placed.drawing), result) }

  check_stops(typed)
  sketch = Sketch(left)
  check_zeros(sketch)

  // This is pipeline.run, with the sketch that's already made.
  expanded = pipeline.fill(pipeline.place(left, request), sketch)

  // This needs only the regions' rules, but it waits until every row is worked out. If what's left
  // is refused for a reason of its own, such as runs that disagree, that's the reason to give.
  check_regions(sketch, expanded)
  expanded
}

// A run only stops short at a slanting run, so without those dots it would step evenly.
fn check_stops(typed: Drawing) {
  claim if succeeds { stop.find(typed, shape.solve(typed)).is_empty() }

  if stop.find(typed, shape.solve(typed)).keys().first() is some(index) {
    fail Refusal(
      "{typed.describe_run(typed.runs[index])} stops short, and it wouldn't without them"
    )
  }
}

// A large zero never takes the place of filler, even at a size where its region has no cells.
fn check_zeros(left: Sketch) {
  zeros = left.regions.filter(area => left.drawing.large_zeros.any(cell => area.has(cell)))
  for cell in left.drawing.filler_cells() {
    if zeros.any(area => area.has(cell)) { fail replaced_by_zero(cell) }
  }
}

// No region that takes the place of filler is a large zero's, and each gives the entries at both
// ends of that filler.
pub spec fn keeps_values(left: Sketch, expanded: Expansion) -> Bool {
  every filling in expanded.fillings {
    every origin in filling.origins {
      every run in left.drawing.filler {
        if was_drawn_in(left, run, origin) {
          not filling.is_large_zero
            and gives_entry(filling, expanded.placed, run.start)
            and gives_entry(filling, expanded.placed, run.end)
        }
      }
    }
  }
}

// Whether a region's rule, carried on as far as an entry's cell, gives that entry's value.
spec fn gives_entry(filling: Filling, placed: Placed, entry: Size) -> Bool {
  entry < placed.entries.size
    and filling.pattern.gives_value(
      placed.layout.cells[entry].row,
      placed.layout.cells[entry].column,
      placed.value(entry),
    )
}

// A region takes the place of the filler that was drawn in any of its origins. So it's one that a
// large zero would fill if it were typed there.
fn check_regions(left: Sketch, expanded: Expansion) {
  claim if succeeds { keeps_values(left, expanded) }

  for filling in expanded.fillings {
    for origin in filling.origins {
      for run in left.drawing.filler {
        if not was_drawn_in(left, run, origin) { continue }

        // Its region may have merged with a large zero's as the drawing stretched.
        if filling.is_large_zero { fail replaced_by_zero(left.drawing.dots_of(run)[0]) }
        check_end(expanded.placed, filling, run, run.start)
        check_end(expanded.placed, filling, run, run.end)
      }
    }
  }
}

fn was_drawn_in(left: Sketch, run: Run, origin: Origin) -> Bool {
  left.drawing.dots_of(run).any(cell => left.regions[origin.index].has(cell))
}

fn check_end(placed: Placed, filling: Filling, run: Run, end: Size) {
  claim if succeeds { gives_entry(filling, placed, end) }

  cell = placed.layout.cells[end]
  (entry, given) = (placed.value(end), filling.pattern.value(cell))
  if given != entry {
    fail Refusal(
      "{placed.drawing.describe_run(run)} ends in {placed.text_of(entry)} at {cell} in the matrix, but the rule of the region that would take its place gives {placed.text_of(given)} there"
    )
  }
}

fn replaced_by_zero(dots: Cell) -> Refusal {
  Refusal("a large zero would take the place of the dots at {dots} in the drawing")
}
