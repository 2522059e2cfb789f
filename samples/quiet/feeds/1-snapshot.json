{
  "kind": "full",
  "timestamp": "2027-01-08T07:29:00-03:00",
  "edition": "2027-01",
  "entities": [
    {
      "id": "a",
      "trip_update": {
        "trip_id": "101-A",
        "start_date": "20270108",
        "stops": [
          {
            "stop_id": "TER",
            "departure": {
              "delay": 530
            }
          }
        ]
      }
    }
  ]
}
