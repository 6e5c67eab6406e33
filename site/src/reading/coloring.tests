import ./setup { read_setup }

fn pieces_in(line: Str) -> List<Piece> {
  pieces_of(line, :questions, Places(read_setup("Pago Pago is UTC-11").offices))
}

test "places, times and remarks each have their own ink" {
  colored = pieces_in("by 9 am in pago pago (ish) 25:00 # ask").filter(piece => piece.ink != :plain)
  expect colored.map(piece => piece.text) == ["9 am", "pago pago", "(ish)", "# ask"]
  expect colored.map(piece => piece.ink) == [:value, :place(0), :remark, :remark]
}

test "the pieces add up to the line, so the colors stay under the caret" (
  before: Text,
  after: Text,
) {
  line = "{before} {each("Pago Pago", "( Pago Pago time)")} 1 Jan {after}"
  expect pieces_in(line).map(piece => piece.text).join("") == line
}
