// The route that shows how much of a turn would fit through another farmer's gate.
import error
import json { Json }
import settings
import time { Timestamp }
import zone { Zone }
import server/http { Request, SignedIn }
import server/verbs { Verbs }
import ./bottleneck
import ./canal { Capacity }
import ./midnight
import ./paging { Page, PageSize }
import ./refusals { bad_field }
import ./state { Turn, database }

pub fn add_routes(edit router: http.Router<Text>) { router.read("GET /turns/:id/room", list) }

// `to` is needed too, but an unknown turn gets 404 with or without it.
data RoomWanted is http.Query {
  to: Text?,
  cursor: Text = "",
  limit: PageSize = paging.usual_page_size,
}

data RoomView is Json { starts: Timestamp, ends: Timestamp, flow: Capacity }

// This tells nobody more than they could work out from the schedule.
fn list(_: SignedIn<Text>, request: Request, id: Str, wanted: RoomWanted) -> Page<RoomView> {
  (now, local) = (Clock.now(), settings.Given<Zone>.get())
  database.read(request, state => {
    turn = error.found(state.turns.get(id))
    to = error.check_field("to", wanted.to, "is needed")
    if to == turn.holder or not state.farmers.has(to) {
      fail bad_field("to", "must be a farmer other than the holder")
    }

    if now >= midnight.preceding(turn.starts, local) {
      fail error.conflict("the midnight before the turn has passed", code: "expired")
    }

    // As in the other lists, a cursor that isn't this list's gets the first page.
    rooms = bottleneck.rooms(state, turn, to, read_cursor(wanted.cursor, id, turn) else turn.starts)
    Page {
      items: rooms.first_items(wanted.limit).map(room => RoomView {
        starts: Timestamp.of(room.starts),
        ends: Timestamp.of(room.ends),
        flow: room.flow,
      }),
      next: rooms.get(wanted.limit).map(room => cursor_at(room.starts, id, turn)),
    }
  })
}

// A cursor is a time and not a count of items, so the pages still cover the turn exactly if the
// schedule changes between them.
fn cursor_at(starts: Moment, id: Str, turn: Turn) -> Text {
  "{id}-{(starts - turn.starts).micros()}"
}

fn read_cursor(cursor: Str, id: Str, turn: Turn) -> Moment? {
  micros = try (try cursor.strip_prefix("{id}-")).to_int()
  if not (0 <= micros < (turn.ends - turn.starts).micros()) { return none }
  turn.starts + 1us * micros
}
