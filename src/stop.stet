// Finds the runs that stop short. Books draw 1 ... 0 beside a diagonal to mean a one and then
// zeros.
import ./drawing { Drawing }
import ./shape { Shape }

// The two ends of a run that stops short, as indexes of entries. The run has the value of `source`
// in every cell but that of `spared`, where a slanting run ends.
pub data Stop { source: Size, spared: Size }

// The keys are indexes of runs. No size is given, so a run that stops short does so at every size.
pub fn find(drawing: Drawing, shape: Shape) -> Map<Size, Stop> {
  slanting_ends = drawing.slanting_ends()
  var stops = Map<Size, Stop>()
  for index, run in drawing.runs {
    stop = match (slanting_ends.has(run.start), slanting_ends.has(run.end)) {
      (true, false) => Stop { source: run.end, spared: run.start }
      (false, true) => Stop { source: run.start, spared: run.end }
      else => continue  // This takes in the slanting runs themselves.
    }

    value = shape.values[stop.source]
    is_known_constant = value.is_zero()
      or drawing.runs.any(
        other => shape.values[other.start] == value and shape.values[other.end] == value
      )
    if is_known_constant and shape.step(drawing, index) is none { stops[index] = stop }
  }

  stops
}
