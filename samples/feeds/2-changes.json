{
  "kind": "partial",
  "timestamp": "2027-01-08T23:54:00-03:00",
  "edition": "2027-01",
  "entities": [
    {
      "id": "b",
      "trip_update": {
        "trip_id": "101-B",
        "stops": [{ "stop_id": "PRA", "relationship": "skipped" }]
      }
    },
    { "id": "c", "trip_update": { "trip_id": "101-C", "relationship": "canceled" } },
    {
      "id": "circular",
      "trip_update": {
        "trip_id": "202-A",
        "stops": [{ "stop_sequence": 30, "arrival": { "delay": 240 } }]
      }
    }
  ]
}
