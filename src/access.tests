import keys
import server/scenarios { anonymous }
import ./stations { add_offices, add_worker, admin, mombasa, with_server }

with scenarios
with Keys, keys.KeyChecks = stations.test_keys()

const dispatchers: Str = "dispatcher admin"
const everyone: Str = "clerk conductor dispatcher admin"

test "each route admits just its own roles" {
  with_server(() => {
    add_offices()
    callers = [
      ("clerk", add_worker("clerk", mombasa)),
      ("conductor", add_worker("conductor")),
      ("dispatcher", add_worker("dispatcher")),
      ("admin", admin()),
    ]

    for (method, path, roles) in [
      ("GET", "/offices", everyone),
      ("GET", "/departures", everyone),
      ("GET", "/departures/9", everyone),
      ("GET", "/departures/9/manifest", everyone),
      ("GET", "/parcels", everyone),
      ("GET", "/parcels/9", everyone),
      ("GET", "/rebookings", everyone),
      ("GET", "/accounts", "admin"),
      ("POST", "/accounts", "admin"),
      ("POST", "/accounts/9/token", "admin"),
      ("DELETE", "/accounts/9/token", "admin"),
      ("POST", "/offices", dispatchers),
      ("PUT", "/offices/9", dispatchers),
      ("POST", "/departures", dispatchers),
      ("PUT", "/departures/9", dispatchers),
      ("POST", "/departures/9/breakdown", dispatchers),
      ("POST", "/departures/9/cancel", dispatchers),
      ("POST", "/departures/9/left", "conductor dispatcher admin"),
      ("POST", "/parcels/9/replan", dispatchers),
      ("POST", "/stranded/replan", dispatchers),
      ("POST", "/parcels", "clerk"),
      ("POST", "/parcels/9/collect", "clerk"),
      ("POST", "/parcels/9/cancel", "clerk"),
      ("POST", "/parcels/9/weight", "clerk"),
      ("POST", "/parcels/9/load", "conductor"),
      ("POST", "/parcels/9/unload", "clerk conductor"),
    ] {
      expect anonymous().call(method, path, "").status() == 401
      for (role, caller) in callers {
        status = caller.call(method, path, "").status()
        expect (status == 403) == not roles.contains(role) and status != 401 and status < 500
      }
    }
  })
}
