// Cuts a turn, so that part of it can change hands.
import ./state { Part, Turn }

// Returns what takes the place of the turn with this id: the part, which is the taker's, and up to
// three turns that stay with the holder. All of them count as traded.
pub fn pieces(id: Str, turn: Turn, part: Part, taker: Str, trade_id: Str) -> List<Turn> {
  require turn.contains(part), taker != turn.holder

  // No water is made or lost.
  claim every at: Moment {
    result.sum(piece => piece.whole().flow_at(at)) == turn.whole().flow_at(at)
  }

  // Only the part leaves the holder.
  claim every at: Moment {
    result.sum(piece => piece.held_by(taker, at)) == part.flow_at(at)
      and result.sum(piece => piece.held_by(turn.holder, at))
        == turn.whole().flow_at(at) - part.flow_at(at)
  }

  kept = Turn { ..turn, last_trade: trade_id, cut_from: id }
  during = Turn { ..kept, starts: part.starts, ends: part.ends }
  var cut = List<Turn>()
  if turn.starts < part.starts { cut.push(Turn { ..kept, ends: part.starts }) }
  cut.push(Turn { ..during, holder: taker, flow: part.flow })
  if part.flow < turn.flow { cut.push(Turn { ..during, flow: turn.flow - part.flow }) }
  if part.ends < turn.ends { cut.push(Turn { ..kept, starts: part.ends }) }
  cut
}
