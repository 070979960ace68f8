// A place in a drawing or a matrix. Rows and columns count from 1, as mathematicians count them.
pub data Cell { row: Int, column: Int }

pub Cell is Shown {
  fn text(self) -> Text { "({@row}, {@column})" }
}

pub fn Cell.moved(self, down: Int, right: Int) -> Cell {
  Cell { row: @row + down, column: @column + right }
}
