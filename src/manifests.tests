import keys
import server/scenarios
import ./stations {
  add_worker, book_across_kenya, coast_bus, mombasa, nairobi, send, voi, with_server,
}

with scenarios
with Keys, keys.KeyChecks = stations.test_keys()

test "a manifest says what comes off and goes on at each stop" {
  with_server(() => {
    through = book_across_kenya()
    short = send(add_worker("clerk", mombasa), 200, voi).int_at("id")
    joining = send(add_worker("clerk", voi), 30, nairobi).int_at("id")

    reply = add_worker("conductor").get("/departures/{coast_bus}/manifest")
    stops = json.decode<Manifest>(reply.body).stops
    expect stops.map(stop => stop.booked_grams) == [1200, 1030, 0]
    expect stops.map(stop => stop.load.map(item => item.parcel_id))
      == [[through, short], [joining], []]
    expect stops.map(stop => stop.unload.map(item => item.parcel_id))
      == [[], [short], [through, joining]]
  })
}
