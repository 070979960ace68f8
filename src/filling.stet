// Decides what fills each region: a large zero, or else the rule that its border determines.
import ./layout
import ./placed { Placed }
import ./refusal { Refusal }
import ./region { Contact, Region }
import ./rule { Rule }
import ./stop { Stop }

pub data Filling { region: Region, rule: Rule, is_large_zero: Bool }

pub fn of_regions(placed: Placed) -> List<Filling> {
  drawing = placed.drawing
  var drawn_zeros = region.find(drawing, layout.as_drawn(drawing))
  drawn_zeros.retain(drawn => drawing.large_zeros.any(cell => drawn.has(cell)))

  var fillings = List<Filling>()
  for found in take region.find(drawing, placed.layout) {
    is_large_zero = drawn_zeros.any(drawn => is_same_region(drawn.border, found.border))
    fill = if is_large_zero { rule.zero() } else { rule_from_border(placed, found) }
    fillings.push(Filling { region: found, rule: fill, is_large_zero })
  }

  fillings
}

// Recognizes a region at another size by its border, which it touches more of as it grows. One side
// of a run isn't enough to go by, since a run that's crossed has several regions along it.
fn is_same_region(a: Set<Contact>, b: Set<Contact>) -> Bool {
  a.has_all(b) or b.has_all(a) or a.any(contact => contact is :entry(_, _, _) and b.has(contact))
}

// Every run on the border has to fit from end to end, and not only where the region touches it.
// Otherwise a small region would often fit by chance.
fn rule_from_border(placed: Placed, found: Region) -> Rule {
  if found.reaches_edge {
    fail undetermined(found, "no run closes it off from the edge")
  }

  for index, short in placed.stops {
    if lies_along(placed, found, index, short) {
      return rule_from_short_run(placed, found, index, short)
    }
  }

  runs = found.border.filter_map(contact => if contact is :run(index, _) { index } else { none })
  var entries = Set<Size>()
  for index in runs {
    entries.extend([placed.drawing.runs[index].start, placed.drawing.runs[index].end])
  }

  for contact in found.border {
    if contact is :entry(index, _, _) { entries.add(index) }
  }

  if not placed.drawing.runs.any(run => entries.has(run.start) or entries.has(run.end)) {
    fail undetermined(found, "no run borders it")
  }

  points = entries.map(index => placed.point(index))
  steps = runs.map(index => placed.shape.lengths[index].plus_int(-1))
  for third in points[2..] {
    fit = rule.through(points[0], points[1], third, placed.letters, steps) else continue
    plane = fit.plane(placed.letters)
    if entries.all(index => placed.fits(index, plane)) { return fit }

    fail undetermined(found, "no evenly stepping rule fits all of its border")
  }

  panic("a border that closes a region in isn't a straight line")
}

// Whether a region is beside one of the cells that a run that stops short gives its value to. At a
// small size, the only such cell may be the run's end.
fn lies_along(placed: Placed, found: Region, index: Size, short: Stop) -> Bool {
  is_horizontal = placed.drawing.runs[index].direction is :horizontal
  found.border.any(contact => match contact {
    :run(touched, _) => touched == index
    :entry(touched, down, _) => touched == short.source and (down != 0) == is_horizontal
  })
}

// The rest of the border has to have the run's value too, apart from slanting runs and their ends.
fn rule_from_short_run(placed: Placed, found: Region, index: Size, short: Stop) -> Rule {
  value = placed.value(short.source)
  slanting_ends = placed.drawing.slanting_ends()
  agrees = found.border.all(contact => match contact {
    :entry(touched, _, _) => slanting_ends.has(touched) or placed.value(touched) == value
    :run(touched, _) => placed.drawing.runs[touched].direction.is_slanting()
      or placed.run_plane(touched).is_constant(value)
  })

  if not agrees {
    fail undetermined(
      found,
      "{placed.drawing.describe_run(index)} stops short and gives it {placed.shape.values[short.source]}, but the rest of its border has other values",
    )
  }

  placed.run_rule(index)
}

fn undetermined(found: Region, why: Str) -> Refusal {
  Refusal(
    "the region that starts at {found.first_cell()} in the matrix has no determined value: {why}. Put a large zero (O) in it, or surround it with runs that agree"
  )
}
