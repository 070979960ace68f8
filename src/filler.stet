// Diagonal dots that only fill space. Books draw them in an m by n matrix to mean "and so on".
import ./cell { Cell }
import ./drawing { Drawing }
import ./layout
import ./mark { Direction }
import ./refusal { Refusal }
import ./region { Region }

// Reading dots as blanks joins the regions on their two sides, but a large zero has to keep to its
// own. `left` is what's left of `drawn` without its slanting dots.
pub fn check_zeros(drawn: Drawing, left: Drawing) {
  own = zero_regions(drawn)
  joined = zero_regions(left)
  for cell, direction in drawn.dots {
    if not joined.any(area => area.has(cell)) { continue }
    if [-1, 1].any(down => has_other_region(drawn, own, cell, direction, down)) {
      fail Refusal(
        "a large zero would spread beyond its own region, across the dots at {cell} in the drawing"
      )
    }
  }
}

fn zero_regions(drawn: Drawing) -> List<Region> {
  region.find(drawn, layout.as_drawn(drawn))
    .filter(area => drawn.large_zeros.any(cell => area.has(cell)))
}

// Whether a region with no large zero lies above or below a cell of slanting dots. It may have no
// cells until the drawing stretches, as in the corner of a triangle. Parallel dots leave it no
// room.
fn has_other_region(
  drawn: Drawing,
  zeros: [Region],
  cell: Cell,
  direction: Direction,
  down: Int,
) -> Bool {
  beside = [cell.moved(down, 0), cell.moved(0, -down * direction.right)]
  if beside.any(next => drawn.dots.get(next) == direction) { return false }
  blanks = beside.filter(next => drawn.is_blank(next))
  blanks.is_empty() or blanks.any(next => not zeros.any(area => area.has(next)))
}
