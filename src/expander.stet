// The whole job, from typed text to a matrix that's known to have a value in every cell.
import ./drawing
import ./expansion { Expansion }
import ./filler
import ./pipeline
import ./request { Request }
import ./shape
import ./sketch { Sketch }
import ./stop

// Diagonal dots are runs, unless they don't allow the rows and columns that are asked for.
pub fn expand(text: Str, request: Request) -> Expansion {
  // The matrix is that of the drawing as it's typed, or else of what's left without its filler.
  claim if succeeds {
    drawing.read(text) returns typed
      and (identical(result.placed.drawing, typed)
        or (request.size is :exactly(_, _) and result.placed.drawing.is_what_is_left_of(typed)))
  }

  claim if succeeds {
    pipeline.run(result.placed.drawing, request) returns given and identical(result, given)
  }

  // Filler never takes the place of a matrix that the dots give as runs.
  claim if drawing.read(text) returns typed and pipeline.run(typed, request) returns given {
    succeeds and identical(result, given) and result.placed.drawing.filler.is_empty()
  }

  // Filler never wipes out the values that its dots stand for.
  claim if succeeds { filler.keeps_values(Sketch(result.placed.drawing), result) }

  // A run that stops short, as it's typed, does so at every size that gives a matrix.
  claim if succeeds and drawing.read(text) returns typed {
    stop.find(typed, shape.solve(typed)).is_empty()
      or (identical(result.placed.drawing, typed)
        and identical(result.placed.stops, stop.find(typed, shape.solve(typed))))
  }

  claim if succeeds and request.size is :exactly(rows, columns) {
    result.matrix.spans.size == rows and result.matrix.width == columns
  }

  drawn = drawing.read(text)
  pipeline.run(drawn, request) catch refused { filler.expand(drawn, request, refused) }
}
