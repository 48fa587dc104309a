// Sample data and callers, for the tests that make up their own requests to every route.
import server/access_test { Customer }
import ./moments { march }
import ./scenes {
  accept_offer, add_farmer, add_morning, add_offer, manager, part_of, post_segment, set_gate,
  withdraw_offer,
}

// Two neighbours on a narrow segment of their own, with a trade in each state.
pub fn set_up_customer(name: Str) -> Customer {
  expect post_segment(name, none, 6).status() == 201
  neighbour = "{name}-neighbour"
  (first, second) = (add_farmer(name, name), add_farmer(neighbour, name))
  expect set_gate(name, name).status() == 200
  (given, received, spare) = (add_morning(name, 1), add_morning(neighbour, 1), add_morning(name, 1))
  expect accept_offer(second, add_offer(first, neighbour, [given], [received])).status() == 200
  expect withdraw_offer(first, add_offer(first, neighbour, [spare])).status() == 200
  _ = add_offer(first, neighbour, [spare], [given])
  expect first.get("/turns/{spare}/room?to={neighbour}").status() == 200
  _ = add_offer(second, name, [given, add_morning(neighbour, 1)], [received, spare])
  seven = march("07:00", day: 5)
  _ = add_offer(first, neighbour, [part_of(spare, ends: seven)], [part_of(given, starts: seven)])

  leaver = add_farmer("{name}-leaver", name)
  _ = add_offer(first, "{name}-leaver", [spare])
  _ = add_offer(leaver, name, [add_morning("{name}-leaver", 1)])
  Customer {
    people: [first, second],
    staff: [manager()],
    staff_only: ["POST PATCH /segments/*", "POST PATCH /farmers/*", "POST DELETE /turns/*"],
    leavers: [(leaver, manager().new_request("POST", "/farmers/{name}-leaver/token", ""))],
  }
}
