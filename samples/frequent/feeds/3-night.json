{
  "kind": "full",
  "timestamp": "2027-01-09T00:10:00-03:00",
  "edition": "2027-01",
  "entities": [
    {
      "id": "g",
      "trip_update": {
        "trip_id": "404-A",
        "start_time": "24:03:00",
        "relationship": "unscheduled",
        "stops": [
          {
            "stop_id": "PRA",
            "relationship": "unscheduled",
            "arrival": { "time": "2027-01-09T00:25:00-03:00" }
          }
        ]
      }
    },
    {
      "id": "h",
      "trip_update": {
        "trip_id": "404-A",
        "start_date": "20270108",
        "start_time": "24:30:00",
        "delay": 0
      }
    },
    {
      "id": "too-far",
      "trip_update": {
        "trip_id": "404-A",
        "start_date": "20270108",
        "start_time": "24:30:01",
        "delay": 600
      }
    }
  ]
}
