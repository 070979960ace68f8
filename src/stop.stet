// Finds the runs that stop short. Books draw 1 ... 0 beside a diagonal to mean a one and then
// zeros.
import ./drawing { Drawing, Run }
import ./expression { Expression }
import ./polynomial { Polynomial }
import ./shape { Shape }

// The two ends of a run that stops short, as indexes of entries. The run has the value of `source`
// in every cell but that of `spared`, where a slanting run ends.
pub data Stop { source: Size, spared: Size }

pub spec fn Stop.is_for(self, run: Run) -> Bool {
  run.direction is :horizontal | :vertical
    and ((@source == run.start and @spared == run.end)
      or (@source == run.end and @spared == run.start))
}

// The first two of README.md's three conditions.
spec fn may_stop_short(drawing: Drawing, shape: Shape, source: Int, spared: Int) -> Bool {
  drawing.ends_slanting_run(spared)
    and not drawing.ends_slanting_run(source)
    and (is_zero(shape.values[source]) or any other in drawing.runs {
      shape.values[other.start] == shape.values[source]
        and shape.values[other.end] == shape.values[source]
    })
}

spec fn is_zero(value: Expression<Polynomial>) -> Bool {
  value.form.size == 0 and every number in value.numbers { number.terms.size == 0 }
}

// The keys are indexes of runs. No size is given, so a run that stops short does so at every size.
pub fn find(drawing: Drawing, shape: Shape) -> Map<Size, Stop> {
  proved require every run in drawing.runs {
    run.start < shape.values.size and run.end < shape.values.size
  }

  claim every index, stop in result {
    index < drawing.runs.size
      and stop.is_for(drawing.runs[index])
      and may_stop_short(drawing, shape, stop.source, stop.spared)
      and shape.steps(drawing, index) is none
  }

  claim every index, run in drawing.runs {
    if may_stop_short(drawing, shape, run.start, run.end)
        or may_stop_short(drawing, shape, run.end, run.start) {
      result.has(index) or shape.steps(drawing, index) is not none
    }
  }

  slanting_ends = drawing.slanting_ends()
  var stops = Map<Size, Stop>()
  for index, run in drawing.runs {
    stop = match (slanting_ends.has(run.start), slanting_ends.has(run.end)) {
      (true, false) => Stop { source: run.end, spared: run.start }
      (false, true) => Stop { source: run.start, spared: run.end }
      else => continue  // This takes in the slanting runs themselves.
    }

    value = shape.values[stop.source]
    is_known_constant = expression.is_zero(value)
      or drawing.runs.any(
        other => shape.values[other.start] == value and shape.values[other.end] == value
      )
    if is_known_constant and shape.steps(drawing, index) is none { stops[index] = stop }
  }

  stops
}
