// The routes for the canal's segments.
import error
import json { Json }
import server/http { Request, Response, Staff }
import server/verbs { Verbs }
import ./canal { Capacity, Segment, Slug }
import ./state { State, database }

pub fn add_routes(edit router: http.Router<Text>) { router.write("POST /segments", add) }

// A segment as it's sent and shown.
data SegmentView { id: Slug, upstream: Slug?, capacity: Capacity }
SegmentView is Json { writes_null = true }

fn add(manager: Staff<Text>, request: Request, new: SegmentView) -> Response {
  database.write(request, manager, (state, _) => {
    if state.segment_number(new.id) is not none {
      fail error.conflict("another segment has that id", code: "taken")
    }

    upstream = if new.upstream is some(id) {
      some(error.check_field("upstream", state.segment_number(id), "isn't a segment"))
    } else {
      none
    }

    segment = Segment { id: new.id, upstream, capacity: new.capacity }
    state.segments.insert(state.segments.size(), segment)
    http.json_of(201, new)
  })
}
