{
  "kind": "full",
  "timestamp": "2027-01-09T00:04:00-03:00",
  "edition": "2027-01",
  "entities": [
    {
      "id": "b",
      "trip_update": {
        "trip_id": "101-B",
        "stops": [{ "stop_sequence": 2, "departure": { "delay": 0 } }]
      }
    }
  ]
}
