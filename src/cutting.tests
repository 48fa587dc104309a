import ./canal { Flow }
import ./moments { hour }

// Cuts a part for Bo from Ann's turn "a", which runs from 6 to 12 at a flow of 40.
fn cut_for_bo(starts: Int, ends: Int, flow: Flow) -> List<Turn> {
  turn = Turn { holder: "ann", starts: hour(6), ends: hour(12), flow: 40, cut_from: "older" }
  pieces("a", turn, Part { starts: hour(starts), ends: hour(ends), flow }, "bo", "x")
}

fn piece(holder: Str, starts: Int, ends: Int, flow: Flow) -> Turn {
  Turn { holder, starts: hour(starts), ends: hour(ends), flow, last_trade: "x", cut_from: "a" }
}

test "the holder keeps the time before a part, the flow that's left, and the time after" {
  expect cut_for_bo(8, 10, 10) == [
    piece("ann", 6, 8, 40),
    piece("bo", 8, 10, 10),
    piece("ann", 8, 10, 30),
    piece("ann", 10, 12, 40),
  ]
}

test "no piece is empty" {
  expect cut_for_bo(6, 8, 40) == [piece("bo", 6, 8, 40), piece("ann", 8, 12, 40)]
  expect cut_for_bo(8, 12, 40) == [piece("ann", 6, 8, 40), piece("bo", 8, 12, 40)]
  expect cut_for_bo(6, 12, 39) == [piece("bo", 6, 12, 39), piece("ann", 6, 12, 1)]
}
