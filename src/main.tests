// Tests that try every route, including any that's added later.
import server/access_test { Customer }
import server/request_search
import server/scenarios
import ./scenes { add_site, first_ranger, sign_up, with_server }

with scenarios

fn set_up_camper(name: Str) -> Customer {
  (camper, ranger) = (sign_up(name), first_ranger())
  _ = add_site(ranger, "Pine", "{name.size}")
  Customer { people: [camper], staff: [ranger], staff_only: ["POST /sites"] }
}

test "each route keeps campers apart" {
  set_time_limit(5m)
  access_test.run(with_server, set_up_camper)
}

// This fails if a generated request breaks a rule in state.stet, causes a panic or gets a 500.
test "no sequence of requests breaks a rule" (seed: request_search.Seed) {
  request_search.run(with_server, seed, set_up_camper)
}
