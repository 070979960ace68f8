// Decides what fills each region: a large zero, or else the rule that its border determines.
import ./expression
import ./formula { Formula, Pattern }
import ./fraction { whole }
import ./layout
import ./placed { Placed }
import ./refusal { Refusal }
import ./region { Region }
import ./sketch { Origin, Sketch, zero_may_reach }
import ./stop { Stop }
import ./sum { Value }

// `rule` is in letters, for printing, and `pattern` gives the values at this size.
pub data Filling {
  region: Region,
  rule: Formula,
  pattern: Pattern,
  is_large_zero: Bool,
  origins: List<Origin>,  // The drawn regions that it comes from, of those that were followed.
}

// Nothing is made up: a region is filled by a large zero, or else it's closed in and its border
// fits.
pub spec fn Filling.is_justified(self, placed: Placed) -> Bool {
  if @is_large_zero { return @pattern.is_zero() }

  @region.is_closed_in(placed.layout) and is_determined(placed, @region, @pattern)
}

spec fn is_determined(placed: Placed, found: Region, pattern: Pattern) -> Bool {
  if every index, short in placed.stops { not is_bordered_by(placed, found, index, short) } {
    return fits_border(placed, found, pattern)
  }

  any index, short in placed.stops {
    is_bordered_by(placed, found, index, short)
      and pattern.is_level(placed.entries[short.source])
      and has_level_border(placed, found, placed.value(short.source))
  }
}

// The pattern fits each entry on the border, and each run there from end to end.
spec fn fits_border(placed: Placed, found: Region, pattern: Pattern) -> Bool {
  every contact in found.border {
    match contact {
      :entry(index, _, _) => placed.is_in_pattern(index, pattern)
      :run(index, _) => index < placed.drawing.runs.size
        and placed.is_in_pattern(placed.drawing.runs[index].start, pattern)
        and placed.is_in_pattern(placed.drawing.runs[index].end, pattern)
    }
  }
}

// The region touches a run that stops short, or is to one side of the end that gives it its value.
spec fn is_bordered_by(placed: Placed, found: Region, index: Size, short: Stop) -> Bool {
  index < placed.drawing.runs.size and any contact in found.border {
    match contact {
      :run(touched, _) => touched == index
      :entry(touched, down, _) => touched == short.source
        and if placed.drawing.runs[index].direction is :horizontal { down != 0 } else { down == 0 }
    }
  }
}

// Apart from slanting runs and their ends, the border has just this value.
spec fn has_level_border(placed: Placed, found: Region, value: Value) -> Bool {
  every contact in found.border {
    match contact {
      :entry(index, _, _) => placed.drawing.ends_slanting_run(index)
        or (index < placed.entries.size and placed.value(index) == value)
      :run(index, _) => index < placed.drawing.runs.size
        and (placed.drawing.runs[index].direction is :diagonal | :antidiagonal
          or placed.is_level_run(index, value))
    }
  }
}

pub fn of_regions(placed: Placed, sketch: Sketch) -> List<Filling> {
  proved require identical(sketch.drawing, placed.drawing)
  claim if succeeds {
    every filling in result { filling.is_justified(placed) }
  }

  claim if succeeds {
    every filling in result {
      if filling.is_large_zero {
        any drawn in region.find(placed.drawing, layout.as_drawn(placed.drawing)) {
          zero_may_reach(
            placed.drawing,
            layout.as_drawn(placed.drawing),
            drawn,
            placed.layout,
            filling.region,
          )
        }
      }
    }
  }

  regions = region.find(placed.drawing, placed.layout)
  origins = sketch.follow(placed.layout, regions)
  var fillings = List<Filling>()
  for index, found in take regions { fillings.push(of_region(placed, found, origins[index])) }

  fillings
}

fn of_region(placed: Placed, take found: Region, origins: [Origin]) -> Filling {
  proved require found.reaches_edge == not found.is_closed_in(placed.layout)
  claim if succeeds { result.is_justified(placed) }
  claim if succeeds and result.is_large_zero {
    identical(result.region, old found) and any origin in origins { origin.has_large_zero }
  }

  is_large_zero = origins.any(origin => origin.has_large_zero)
  if not is_large_zero { found.add_runs_drawn_along(placed.drawing) }
  (fill, pattern) = if is_large_zero {
    (formula.zero(), formula.level(expression.plain(whole(0))))
  } else {
    rule_from_border(placed, found)
  }

  Filling { region: found, rule: fill, pattern, is_large_zero, origins }
}

// Every run on the border has to fit from end to end, and not only where the region touches it.
// Otherwise a small region would often fit by chance.
fn rule_from_border(placed: Placed, found: Region) -> (Formula, Pattern) {
  claim if succeeds {
    not found.reaches_edge and is_determined(placed, found, result.1)
  }

  if found.reaches_edge {
    fail undetermined(found, "no run closes it off from the edge")
  }

  for index, short in placed.stops {
    if lies_along(placed, found, index, short) {
      return rule_from_short_run(placed, found, index, short)
    }
  }

  runs = found.border.filter_map(contact => if contact is :run(index, _) { index } else { none })
  entries = border_entries(placed, found)
  if not placed.drawing.runs.any(run => entries.has(run.start) or entries.has(run.end)) {
    fail undetermined(found, "no run borders it")
  }

  anchors = entries.map(index => placed.anchor(index))
  if not anchors.all(anchor => anchor.value.is_like(anchors[0].value)) {
    fail undetermined(found, "the entries on its border don't all have the same names")
  }

  step_counts = runs.map(index => placed.shape.lengths[index].plus_int(-1))
  for third in anchors[2..] {
    fit = formula.through(anchors[0], anchors[1], third, placed.letters, step_counts) else continue
    pattern = fit.pattern(placed.letters)
    if entries.all(index => placed.fits(index, pattern)) { return (fit, pattern) }

    fail undetermined(found, "no evenly stepping rule fits all of its border")
  }

  panic("a border that closes a region in isn't a straight line")
}

spec fn has_ends(entries: Set<Size>, placed: Placed, index: Size) -> Bool {
  index < placed.drawing.runs.size
    and entries.has(placed.drawing.runs[index].start)
    and entries.has(placed.drawing.runs[index].end)
}

// The ends of the runs on a region's border, and then the entries on it.
fn border_entries(placed: Placed, found: Region) -> Set<Size> {
  claim every contact in found.border {
    if contact is :run(index, _) { has_ends(result, placed, index) }
  }

  claim every contact in found.border {
    if contact is :entry(index, _, _) { result.has(index) }
  }

  var entries = Set<Size>()
  for contact in found.border {
    invariant every done in found.border {
      if not _rest.has(done) and done is :run(index, _) { has_ends(entries, placed, index) }
    }

    if contact is :run(index, _) {
      entries.add(placed.drawing.runs[index].start)
      entries.add(placed.drawing.runs[index].end)
    }
  }

  for contact in found.border {
    invariant every done in found.border {
      if done is :run(index, _) { has_ends(entries, placed, index) }
    }

    invariant every done in found.border {
      if not _rest.has(done) and done is :entry(index, _, _) { entries.has(index) }
    }

    if contact is :entry(index, _, _) { entries.add(index) }
  }

  entries
}

// Whether a region is beside one of the cells that a run that stops short gives its value to. At a
// small size, the only such cell may be the run's end.
fn lies_along(placed: Placed, found: Region, index: Size, short: Stop) -> Bool {
  claim result == is_bordered_by(placed, found, index, short)

  is_horizontal = placed.drawing.runs[index].direction is :horizontal
  found.border.any(contact => match contact {
    :run(touched, _) => touched == index
    :entry(touched, down, _) => touched == short.source and (down != 0) == is_horizontal
  })
}

// The rest of the border has to have the run's value too, apart from slanting runs and their ends.
fn rule_from_short_run(
  placed: Placed,
  found: Region,
  index: Size,
  short: Stop,
) -> (Formula, Pattern) {
  require short.source < placed.entries.size
  claim if succeeds {
    result.1.is_level(placed.entries[short.source])
      and has_level_border(placed, found, placed.value(short.source))
  }

  value = placed.value(short.source)
  slanting_ends = placed.drawing.slanting_ends()
  agrees = found.border.all(contact => match contact {
    :entry(touched, _, _) => slanting_ends.has(touched) or placed.value(touched) == value
    :run(touched, _) =>
      placed.drawing.runs[touched].direction.is_slanting() or placed.has_only(touched, value)
  })

  if not agrees {
    fail undetermined(
      found,
      "{placed.drawing.describe_run(placed.drawing.runs[index])} stops short and gives it {expression.text(placed.shape.values[short.source])}, but the rest of its border has other values",
    )
  }

  (placed.run_rule(index), formula.level(placed.entries[short.source]))
}

fn undetermined(found: Region, why: Str) -> Refusal {
  Refusal(
    "the region that starts at {found.first_cell()} in the matrix has no determined value: {why}. Put a large zero (O) in it, or surround it with runs that agree"
  )
}
