// Calls every route as every kind of caller.
import server/access_test
import server/scenarios
import ./customers { set_up_customer }
import ./scenes { with_server }

with scenarios

test "the canal and its schedule are shared, and trades are kept to their parties" {
  set_time_limit(5m)
  access_test.run(with_server, set_up_customer, [
    :shared("GET /segments"),
    :shared("GET /farmers"),
    :shared("GET /turns/*"),
    // Any farmer may ask any other for a turn.
    :shared_input("POST /trades", "partner"),
    :shared_input("POST /trades", "receive"),
  ])
}
