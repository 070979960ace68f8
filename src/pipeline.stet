// The steps from a drawing to its matrix. Any of them may refuse it, so their order decides which
// reason is given.
import ./band
import ./drawing { Drawing }
import ./expansion { Expansion }
import ./filling
import ./placed { Placed }
import ./request { Request }
import ./shape
import ./sketch { Sketch }
import ./stop
import ./terms

pub fn run(drawn: Drawing, request: Request) -> Expansion {
  // There's no matrix unless the terms beside each run carry on its step.
  claim if succeeds {
    every index, run in result.placed.drawing.runs {
      result.placed.has_fixed_steps(index)
        or result.placed.stops.has(index)
        or terms.all_carry_on(result.placed, run)
    }
  }

  claim if succeeds {
    identical(result.placed.drawing, drawn)
      and identical(result.placed.stops, stop.find(drawn, shape.solve(drawn)))
      and result.placed.layout.has_size(request.size)
  }

  // The claims on these two steps hold of the result.
  claim if succeeds {
    placed.of_drawing(drawn, request) returns given and identical(result.placed, given)
  }

  claim if succeeds {
    filling.of_regions(result.placed, Sketch(drawn)) returns found
      and identical(result.fillings, found)
  }

  // No row is left to be refused after others have been printed.
  claim if succeeds {
    every row in 1..=result.matrix.spans.size { result.matrix.row(row) returns _ }
  }

  at_size = place(drawn, request)
  fill(at_size, Sketch(drawn))
}

// The steps that need just the entries and the runs.
pub fn place(drawn: Drawing, request: Request) -> Placed {
  at_size = placed.of_drawing(drawn, request)
  terms.check(at_size)
  at_size
}

// The steps that need the regions too.
pub fn fill(take at_size: Placed, sketch: Sketch) -> Expansion {
  proved require identical(sketch.drawing, at_size.drawing)

  fillings = filling.of_regions(at_size, sketch)
  band.check(at_size, fillings)
  Expansion(at_size, fillings)
}
