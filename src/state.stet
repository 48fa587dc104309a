// The stored data. Each change is synced to disk before its response is sent, and has to pass the
// rules in rules.stet.
part proofs/state
part rules
part rules/capacity
part rules/cuts
part rules/manager
part rules/quotas
part rules/tokens
part rules/trades
part rules/turns

import error
import settings
import zone { Zone }
import server/saved_state { Tx }
import server/store
import ./access
import ./bottleneck { Period }
import ./canal { Flow, Segment, SegmentNumber }
import ./loads
import ./midnight

pub data SegmentIndexes { id: store.Index<Text> }

pub SegmentIndexes is store.Indexes<SegmentNumber, Segment> {
  fn add_keys(edit self, _number: SegmentNumber, segment: Segment) { @id.add_unique(segment.id) }
}

pub type FarmerName = Text
  where not it.is_blank() and it.char_count() <= 200, "must have 1 to 200 characters"

pub data Farmer {
  name: FarmerName,
  gate: SegmentNumber,  // the segment that their gate is on
  token_hash: Text,
  token_number: Int = 0,  // goes up each time that their token is replaced
}

pub data FarmerIndexes { token_hash: store.Index<Text> }

pub FarmerIndexes is store.Indexes<Text, Farmer> {
  fn add_keys(edit self, _id: Text, farmer: Farmer) { @token_hash.add_unique(farmer.token_hash) }
}

// A turn has no gate of its own. It's drawn through its holder's, so it can't be left behind by a
// trade. `last_trade` also keeps old offers from coming back to life if a turn returns to a holder.
pub data Turn {
  holder: Text,
  starts: Moment,
  ends: Moment,
  flow: Flow,
  last_trade: Text? = none,
  cut_from: Text? = none,  // the turn that this is a piece of, which is no longer stored
} where starts < ends

// Some of a turn's time, at some of its flow.
pub data Part { starts: Moment, ends: Moment, flow: Flow } where starts < ends

pub fn Turn.whole(self) -> Part { Part { starts: @starts, ends: @ends, flow: @flow } }

pub fn Turn.contains(self, part: Part) -> Bool {
  @starts <= part.starts and part.ends <= @ends and part.flow <= @flow
}

pub fn Part.flow_at(self, at: Moment) -> Int {
  if @starts <= at < @ends { @flow } else { 0 }
}

// How much of this turn's water is the farmer's at one moment.
pub fn Turn.held_by(self, farmer: Str, at: Moment) -> Int {
  if @holder == farmer { @whole().flow_at(at) } else { 0 }
}

pub data TurnIndexes { end: store.Index<Moment>, holder_and_end: store.Index<(Text, Moment)> }

pub TurnIndexes is store.Indexes<Text, Turn> {
  fn add_keys(edit self, _id: Text, turn: Turn) {
    @end.add(turn.ends)
    @holder_and_end.add((turn.holder, turn.ends))
  }
}

// What two farmers agree to. Each of `turns` is as it was when offered, and would go from its
// holder to the other farmer. If its id is in `parts`, only that part would go.
pub data Terms {
  proposer: Text,
  partner: Text,
  turns: Map<Text, Turn>,
  deadline: Moment,
  parts: Map<Text, Part> = Map(),
  token_number: Int = 0,  // which of the proposer's tokens offered them
}
  where proposer != partner,
    every _, turn in turns { turn.holder == proposer or turn.holder == partner },
    every _, turn in turns { deadline <= turn.starts },
    every id, part in parts {
      turns.get(id) is some(turn) and turn.contains(part) and part != turn.whole()
    }

// What would change hands of one of the trade's turns.
pub fn Terms.traded_part(self, id: Str, turn: Turn) -> Part { @parts.get(id) else turn.whole() }

pub fn Terms.other_party(self, farmer: Str) -> Text {
  if farmer == @proposer { @partner } else { @proposer }
}

pub type Outcome = accepted(Moment) | withdrawn(Moment)

// The terms never change, so accepting a trade by its id is agreeing to just what was offered.
pub data Trade { terms: Terms, offered_at: Moment, outcome: Outcome? }

pub data TradeIndexes { party: store.Index<Text>, token_and_time: store.Index<(Text, Int, Moment)> }

pub TradeIndexes is store.Indexes<Text, Trade> {
  fn add_keys(edit self, _id: Text, trade: Trade) {
    @party.add(trade.terms.proposer)
    @party.add(trade.terms.partner)
    @token_and_time.add((trade.terms.proposer, trade.terms.token_number, trade.offered_at))
  }
}

pub type State {
  pub segments: store.Table<SegmentNumber, Segment, store.InMemory, SegmentIndexes> = store.Table(),
  pub farmers: store.Table<Text, Farmer, store.InMemory, FarmerIndexes> = store.Table(),
  pub turns: store.Table<Text, Turn, store.InMemory, TurnIndexes> = store.Table(),
  pub trades: store.Table<Text, Trade, store.InMemory, TradeIndexes> = store.Table(),
}

pub State is store.Tables

pub const database = saved_state.Database<State>.new()

pub fn State.segment_number(self, id: Str) -> SegmentNumber? {
  (number, _) = try @segments.find(it => it.id, id)
  number
}

pub fn State.segment(self, number: SegmentNumber) -> Segment {
  @segments.get(number) else panic("segments are never removed")
}

pub fn State.trade(self, id: Str) -> Trade {
  @trades.get(id) else panic("trades are never removed")
}

pub fn State.farmer_with_token(self, token_hash: Str) -> Text? {
  (id, _) = try @farmers.find(it => it.token_hash, token_hash)
  id
}

pub fn State.gate_of(self, farmer_id: Str) -> SegmentNumber {
  @farmers.read(farmer_id, farmer => farmer.gate) else panic("farmers are never removed")
}

pub fn State.token_number_of(self, farmer_id: Str) -> Int {
  @farmers.read(farmer_id, farmer => farmer.token_number) else panic("farmers are never removed")
}
