// Says where a region is, by the side that it's on of each run around it.
import ./cell { Cell }
import ./drawing { Run }
import ./fraction
import ./mark { Direction }
import ./placed { Placed }
import ./polynomial { Polynomial, variable }
import ./region { Gap, Region }

// The line that a run lies on, in letters and at this size.
data Limit { general: Polynomial, level: Int }

// The cells whose level is strictly between two limits.
data Interval { direction: Direction, low: Limit?, high: Limit? }

// The cells that are in all of the intervals. They include the whole region, and may include
// others.
pub type Bounds { intervals: List<Interval> }

// A cell's level is the same all along a run. These are the weights of its row and its column.
table weights(direction: Direction) -> (Int, Int) {
  :horizontal   => (1, 0)
  :vertical     => (0, 1)
  :diagonal     => (-1, 1)
  :antidiagonal => (1, 1)
}

fn level(direction: Direction, cell: Cell) -> Int {
  (per_row, per_column) = weights(direction)
  per_row * cell.row + per_column * cell.column
}

// The least and the greatest level in a gap.
fn levels(direction: Direction, gap: Gap) -> (Int, Int) {
  (
    level(direction, Cell { row: gap.row, column: gap.first }),
    level(direction, Cell { row: gap.row, column: gap.last }),
  )
}

pub fn of_region(region: Region, placed: Placed) -> Bounds {
  runs = bordering_runs(region, placed)
  var intervals = List<Interval>()
  for direction in Direction.all {
    (per_row, per_column) = weights(direction)
    limits = runs.filter(run => run.direction == direction).map(run => {
      start = placed.shape.positions[run.start]
      general = start.row.times_int(per_row).plus(start.column.times_int(per_column))
      Limit { general, level: level(direction, placed.layout.cells[run.start]) }
    })

    // The region is next to each of these lines, so any two on one side of it are the same line.
    low = copy limits.first_where(
      limit => region.gaps.all(gap => limit.level < levels(direction, gap).0)
    )
    high = copy limits.first_where(
      limit => region.gaps.all(gap => levels(direction, gap).1 < limit.level)
    )
    if low is not none or high is not none { intervals.push(Interval { direction, low, high }) }
  }

  Bounds { intervals }
}

// A run that has shrunk to its two ends counts if the region touches one of them.
fn bordering_runs(region: Region, placed: Placed) -> List<Run> {
  var runs = List<Run>()
  for index, run in placed.drawing.runs {
    is_touched = region.border.any(contact => match contact {
      :run(touched, _) => touched == index
      :entry(touched, _, _) => (touched == run.start or touched == run.end)
        and placed.letters.evaluate(placed.shape.lengths[index]) == fraction.whole(2)
    })

    if is_touched { runs.push(run) }
  }

  runs
}

pub fn Bounds.include_any(self, gap: Gap) -> Bool {
  var first = gap.first, last = gap.last
  for interval in @intervals {
    (least, greatest) = levels(interval.direction, gap)
    if interval.low is some(low) and least <= low.level {
      if greatest <= low.level { return false }
      first = max(first, gap.first + low.level - least + 1)
    }

    if interval.high is some(high) and high.level <= greatest {
      if high.level <= least { return false }
      last = min(last, gap.last + high.level - greatest - 1)
    }
  }

  first <= last
}

// Returns inequalities such as "1 < i < n" and "j > i + 1".
pub fn Bounds.conditions(self) -> List<Text> { @intervals.map(interval => interval.condition()) }

fn Interval.condition(self) -> Text {
  subject = match @direction {
    :horizontal => "i"
    :vertical | :diagonal => "j"
    :antidiagonal => "i + j"
  }

  match (@low, @high) {
    (some(low), some(high)) => "{@text_of(low)} < {subject} < {@text_of(high)}"
    (some(low), none) => "{subject} > {@text_of(low)}"
    (none, some(high)) => "{subject} < {@text_of(high)}"
    (none, none) => panic("an interval has a limit")
  }
}

// j > i + 1 reads better than j - i > 1.
fn Interval.text_of(self, limit: Limit) -> Text {
  if @direction is :diagonal {
    variable(:i).plus(limit.general).text()
  } else {
    limit.general.text()
  }
}
