{
  "kind": "full",
  "timestamp": "2027-01-08T23:52:00-03:00",
  "edition": "2027-01",
  "entities": [
    {
      "id": "a",
      "trip_update": {
        "trip_id": "101-A",
        "start_date": "20270108",
        "stops": [{ "stop_id": "MER", "departure": { "time": "2027-01-08T23:48:00-03:00" } }]
      }
    },
    {
      "id": "b",
      "trip_update": {
        "trip_id": "101-B",
        "stops": [{ "stop_sequence": 1, "departure": { "delay": 120 } }]
      }
    },
    { "id": "circular", "trip_update": { "trip_id": "202-A", "delay": -60 } }
  ]
}
