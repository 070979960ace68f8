// A drawing at one size, both in letters and in numbers.
import ./drawing { Drawing }
import ./fraction { Fraction }
import ./layout { Layout }
import ./request { Letters, Request }
import ./rule { Point, Rule }
import ./shape { Shape }
import ./stop { Stop }

pub data Placed {
  drawing: Drawing,
  shape: Shape,
  stops: Map<Size, Stop>,  // The runs that stop short.
  letters: Letters,
  layout: Layout,
}

pub fn read(text: Str, request: Request) -> Placed {
  drawn = drawing.read(text)
  inferred = shape.infer(drawn)
  Placed {
    stops: stop.find(drawn, inferred),
    letters: request.letters(drawn, inferred),
    layout: layout.place(drawn, inferred, request),
    drawing: drawn,
    shape: inferred,
  }
}

pub fn Placed.point(self, entry: Size) -> Point {
  Point { at: @shape.positions[entry], value: @shape.values[entry] }
}

pub fn Placed.value(self, entry: Size) -> Fraction { @letters.evaluate(@shape.values[entry]) }

// The even step from a run's start to its end, at this size.
pub fn Placed.step(self, index: Size) -> Fraction {
  run = @drawing.runs[index]
  @value(run.end)
    .minus(@value(run.start))
    .over(@letters.evaluate(@shape.lengths[index].plus_int(-1)))
}

pub fn Placed.run_rule(self, index: Size) -> Rule {
  if @stops.get(index) is some(short) { return rule.constant(@shape.values[short.source]) }
  run = @drawing.runs[index]
  rule.between(@point(run.start), @point(run.end), run.direction)
}
