// The routes for the canal's segments.
import error
import json { Json }
import server/http { Request, Response, SignedIn, Staff }
import server/verbs { Verbs }
import ./access
import ./bottleneck { Period }
import ./canal { Capacity, Segment, Slug }
import ./paging { Page, PageWanted }
import ./state { State, database }

pub fn add_routes(edit router: http.Router<Text>) {
  router.read("GET /segments", list)
  router.write("POST /segments", add)
  router.write("PATCH /segments/:id", set_capacity)
}

// A segment as it's sent and shown.
data SegmentView { id: Slug, upstream: Slug?, capacity: Capacity }
SegmentView is Json { writes_null = true }

fn view(state: State, segment: Segment) -> SegmentView {
  upstream = segment.upstream.map(number => state.segment(number).id)
  SegmentView { id: segment.id, upstream, capacity: segment.capacity }
}

fn list(_: SignedIn<Text>, request: Request, wanted: PageWanted) -> Page<SegmentView> {
  database.read(request, state => {
    page = state.segments.all().page(wanted.cursor, wanted.limit, (_, row) => view(state, row))
    Page { items: page.items, next: page.next }
  })
}

fn add(manager: Staff<Text>, request: Request, new: SegmentView) -> Response {
  database.write(request, manager, (state, tx) => {
    access.check_is_manager(tx)
    if state.segment_number(new.id) is not none {
      fail error.conflict("another segment has that id", code: "taken")
    }

    upstream = if new.upstream is some(id) {
      some(error.check_field("upstream", state.segment_number(id), "isn't a segment"))
    } else {
      none
    }

    segment = Segment { id: new.id, upstream, capacity: new.capacity }
    state.segments.insert(state.segments.size(), segment)
    http.json_of(201, new)
  })
}

data NewCapacity is Json { capacity: Capacity }

fn set_capacity(manager: Staff<Text>, request: Request, id: Slug, new: NewCapacity) -> Response {
  database.write(request, manager, (state, tx) => {
    access.check_is_manager(tx)
    number = error.found(state.segment_number(id))
    segment = Segment { ..state.segment(number), capacity: new.capacity }
    state.segments.put(number, segment)
    bottleneck.refuse_overload(state, Period { starts: tx.now, ends: none })
    http.json_of(200, view(state, segment))
  })
}
