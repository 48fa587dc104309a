// Where a trade stands, and when it closes.
import zone { Zone }
import ./midnight
import ./state { State, Terms, Trade }
import ./trade_spec { is_in_time }

// Only the first three are stored. The others follow from the time, the tokens and the schedule.
pub type Status = open | accepted | withdrawn | expired | outdated

pub fn of(state: State, trade: Trade, now: Moment, local: Zone) -> Status {
  match trade.outcome {
    some(:accepted(_)) => :accepted
    some(:withdrawn(_)) => :withdrawn
    none if now >= closing_time(trade.terms, local) => :expired
    none if trade.terms.token_number != state.token_number_of(trade.terms.proposer) => :outdated
    none if trade.terms.turns.any((id, turn) => state.turns.get(id) != turn) => :outdated
    none => :open
  }
}

// An offer closes at the deadline that it was made with, or sooner if the time zone or its rules
// have changed since then, and brought midnight forward.
pub fn closing_time(terms: Terms, local: Zone) -> Moment {
  claim every now: Moment { (now < result) == is_in_time(terms, now, local) }

  var closes = terms.deadline
  for _, turn in terms.turns { closes = min(closes, midnight.preceding(turn.starts, local)) }
  closes
}
