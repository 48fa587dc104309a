import server/scenarios { wait }
import ./moments { june, march, moment }
import ./scenes {
  add_turn, is_refused, manager, post_turns, set_capacity, turn_json, with_five_segments_2027,
  with_three_segments_2035,
}

with scenarios

test "a schedule that overloads a segment is refused, with the bottleneck named" {
  with_five_segments_2027(_ => {
    _ = add_turn("ann", march("06:00", day: 5), march("12:00", day: 5), 60)
    reply = post_turns([
      turn_json("bo", march("08:00", day: 5), march("10:00", day: 5), 30),
      turn_json("cy", march("09:00", day: 5), march("11:00", day: 5), 11),
    ])
    expect reply.status() == 409 and reply.text_at("error") == "overload"
    expect reply.text_at("message") == "a segment would carry 101 L/s, and its capacity is 100 L/s"
    expect reply.json_at("bottleneck")
      == `{"segment":"main","at":"2027-03-05T03:30:00Z","load":101,"capacity":100}`
    expect manager().get("/turns").int_at("items.size") == 1
  })
}

test "of two segments that are equally far over, the bottleneck is the one that was entered first" {
  with_three_segments_2035((_, _) => {
    turn = turn_json("bo", june("09:00"), june("10:00"), 11)
    for (capacity, bottleneck) in [
      (70, `{"segment":"main","at":"2035-06-01T03:30:00Z","load":71,"capacity":70}`),
      (71, `{"segment":"west","at":"2035-06-01T03:30:00Z","load":31,"capacity":30}`),
    ] {
      expect set_capacity("main", capacity).status() == 200
      reply = post_turns([turn])
      expect is_refused(reply, 409, "overload") and reply.json_at("bottleneck") == bottleneck
    }
  })
}

test "a long turn counts against one that falls inside it, and not against one that touches it" {
  with_five_segments_2027(_ => {
    (starts, ends) = (march("06:00", day: 5), moment("2029-03-05T06:00:00+05:30"))
    _ = add_turn("cy", starts, ends, 30)
    new_year = moment("2028-01-01T06:00:00+05:30")
    inside = post_turns([turn_json("bo", new_year, new_year + 1h, 31)])
    expect inside.text_at("bottleneck.segment") == "west"
    _ = add_turn("bo", starts - 1h, starts, 60)
    _ = add_turn("bo", ends, ends + 1h, 60)
  })
}

test "a capacity can't go below what's still to be carried" {
  with_five_segments_2027(_ => {
    _ = add_turn("cy", march("15:00"), march("16:00"), 30)
    _ = add_turn("bo", march("15:00"), march("20:00"), 20)
    expect set_capacity("west", 49).int_at("bottleneck.load") == 50
    expect set_capacity("west", 50).body == `{"id":"west","upstream":"main","capacity":50}`

    wait(2h)  // Cy's turn is over, and Bo's is running.
    expect set_capacity("west", 19).int_at("bottleneck.load") == 20
    expect set_capacity("west", 20).status() == 200
    expect set_capacity("tail", 0).status() == 200
    expect set_capacity("nowhere", 1).status() == 404
    _ = add_turn("ann", march("17:00"), march("18:00"), 60)
  })
}
