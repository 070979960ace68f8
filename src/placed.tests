import ./request { Count, Dimensions }

// Reads a drawing and places it, for every module's tests.
pub fn of_text(text: Str, size: Dimensions, lengths: List<(Text, Count)> = []) -> Placed {
  of_drawing(drawing.read(text), Request { size, lengths })
}
