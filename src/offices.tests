import keys
import server/scenarios
import ./stations { add_offices, admin, office_json, with_server }

with scenarios
with Keys, keys.KeyChecks = stations.test_keys()

test "an office keeps its hours, and its name is its own" {
  with_server(() => {
    add_offices()
    listed = admin().get("/offices")
    expect listed.int_at("items.size") == 4 and listed.text_at("items.1.name") == "Voi"
    expect listed.text_at("items.1.hours.sun") == "06:00-22:00"
    expect admin().post("/offices", office_json("Voi", true)).status() == 409
  })
}

test "hours and handling times that make no sense are refused" {
  with_server(() => {
    good = office_json("Voi", true)
    for (right, wrong) in [("22:00", "05:00"), ("mon", "monday"), ("Voi", " ")] {
      expect admin().post("/offices", good.replace(right, wrong)).status() == 400
    }

    expect admin().post("/offices", office_json("Voi", true, handling_minutes: -1)).status() == 400
  })
}
