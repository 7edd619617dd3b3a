// These tests run the real server on a simulated network, disk and clock.
import server/access_test { Customer }
import server/request_search
import server/scenarios { TestClient, anonymous, as_user, day, kill, start, wait }

fn with_server(scenario: fn()) { scenarios.run(main, scenario) }

fn sign_up(name: Str) -> TestClient {
  as_user(name).with_login(anonymous().post("/join", "name={name}&password={name}+password", :form))
}

fn log_in(name: Str) -> TestClient {
  as_user(name)
    .with_login(anonymous().post("/login", "name={name}&password={name}+password", :form))
}

test "a patch is created once for each idempotency key, even across a crash" with scenarios {
  with_server(() => {
    tess = sign_up("tess").with_header("idempotency-key", "k")
    first = tess.post("/patches", `{"title":"Rings"}`)
    expect first.status() == 201
    kill()
    start([])
    expect tess.post("/patches", `{"title":"Rings"}`).text_at("id") == first.text_at("id")
  })
}

fn set_up_workshop(name: Str) -> Customer {
  (tutor, spare) = (sign_up(name), log_in(name))
  Customer { people: [tutor], leavers: [(spare, spare.new_request("POST", "/logout", ""))] }
}

test "each route keeps workshops apart" with scenarios {
  set_time_limit(5m)
  access_test.run(with_server, set_up_workshop)
}

test "no sequence of requests breaks a rule" (seed: request_search.Seed) with scenarios {
  request_search.run(with_server, seed, set_up_workshop)
}

test "an old session needs the password to delete the account" with scenarios {
  with_server(() => {
    ann = sign_up("ann")
    wait(day)
    expect ann.delete("/me").status() == 403
    expect ann.call("DELETE", "/me", `{"password":"ann password"}`).status() == 204
  })
}
