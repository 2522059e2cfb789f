{
  "kind": "partial",
  "timestamp": "2027-01-08T07:21:00-03:00",
  "edition": "2027-01",
  "entities": [
    {
      "id": "b",
      "trip_update": {
        "trip_id": "404-A",
        "start_date": "20270108",
        "start_time": "07:06:00",
        "relationship": "canceled"
      }
    },
    {
      "id": "c",
      "trip_update": {
        "trip_id": "404-A",
        "start_date": "20270108",
        "start_time": "07:12:00",
        "relationship": "unscheduled",
        "stops": [
          { "stop_id": "PRA", "relationship": "skipped" },
          { "stop_id": "XXX", "relationship": "unscheduled", "departure": { "delay": 60 } }
        ]
      }
    },
    { "id": "d", "is_deleted": true },
    {
      "id": "f",
      "trip_update": {
        "trip_id": "404-A",
        "start_date": "20270108",
        "start_time": "07:45:00",
        "relationship": "unscheduled",
        "delay": 60
      }
    },
    {
      "id": "off-exact",
      "trip_update": {
        "trip_id": "404-A",
        "start_date": "20270108",
        "start_time": "08:00:30",
        "delay": 0
      }
    }
  ]
}
