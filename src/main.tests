// Tries the whole server with requests that nobody thought of.
import server/request_search
import server/scenarios
import ./customers { set_up_customer }
import ./scenes { with_server }

with scenarios

test "no sequence of requests breaks a rule" (seed: request_search.Seed) {
  set_time_limit(5m)
  request_search.run(with_server, seed, set_up_customer)
}
