import server/scenarios { wait }
import ./scenes { add_turn, manager, post_turns, set_capacity, turn, with_canal }

with scenarios

test "a schedule that overloads a segment is refused, with the bottleneck named" {
  with_canal(_ => {
    _ = add_turn("ann", "2027-03-05T06:00", "2027-03-05T12:00", 60)
    reply = post_turns([
      turn("bo", "2027-03-05T08:00", "2027-03-05T10:00", 30),
      turn("cy", "2027-03-05T09:00", "2027-03-05T11:00", 11),
    ])
    expect reply.status() == 409 and reply.text_at("error") == "overload"
    expect reply.text_at("message") == "a segment would carry 101 L/s, and its capacity is 100 L/s"
    expect reply.json_at("bottleneck")
      == `{"segment":"main","at":"2027-03-05T03:30:00Z","load":101,"capacity":100}`
    expect manager().get("/turns").int_at("items.size") == 1
  })
}

test "a long turn counts against one that falls inside it, and not against one that touches it" {
  with_canal(_ => {
    _ = add_turn("cy", "2027-03-05T06:00", "2029-03-05T06:00", 30)
    inside = post_turns([turn("bo", "2028-01-01T06:00", "2028-01-01T07:00", 31)])
    expect inside.text_at("bottleneck.segment") == "west"
    _ = add_turn("bo", "2027-03-05T05:00", "2027-03-05T06:00", 60)
    _ = add_turn("bo", "2029-03-05T06:00", "2029-03-05T07:00", 60)
  })
}

test "a capacity can't go below what's still to be carried" {
  with_canal(_ => {
    _ = add_turn("cy", "2027-03-01T15:00", "2027-03-01T16:00", 30)
    _ = add_turn("bo", "2027-03-01T15:00", "2027-03-01T20:00", 20)
    expect set_capacity("west", 49).int_at("bottleneck.load") == 50
    expect set_capacity("west", 50).body == `{"id":"west","upstream":"main","capacity":50}`

    wait(2h)  // Cy's turn is over, and Bo's is running.
    expect set_capacity("west", 19).int_at("bottleneck.load") == 20
    expect set_capacity("west", 20).status() == 200
    expect set_capacity("tail", 0).status() == 200
    expect set_capacity("nowhere", 1).status() == 404
    _ = add_turn("ann", "2027-03-01T17:00", "2027-03-01T18:00", 60)
  })
}
