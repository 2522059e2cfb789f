{
  "kind": "full",
  "timestamp": "2027-01-08T07:18:00-03:00",
  "edition": "2027-01",
  "entities": [
    {
      "id": "a",
      "trip_update": {
        "trip_id": "404-A",
        "start_date": "20270108",
        "start_time": "06:57:00",
        "relationship": "unscheduled",
        "stops": [
          {
            "stop_id": "MER",
            "relationship": "unscheduled",
            "departure": { "time": "2027-01-08T07:05:00-03:00" }
          }
        ]
      }
    },
    {
      "id": "b",
      "trip_update": {
        "trip_id": "404-A",
        "start_date": "20270108",
        "start_time": "07:06:00",
        "stops": [{ "stop_id": "MER", "departure": { "delay": 120 } }]
      }
    },
    {
      "id": "c",
      "trip_update": {
        "trip_id": "404-A",
        "start_date": "20270108",
        "start_time": "07:12:00",
        "relationship": "unscheduled",
        "stops": [
          {
            "stop_id": "PRA",
            "relationship": "unscheduled",
            "departure": { "time": "2027-01-08T07:33:00-03:00" }
          }
        ]
      }
    },
    {
      "id": "d",
      "trip_update": {
        "trip_id": "404-A",
        "start_date": "20270108",
        "start_time": "07:26:00",
        "stops": [{ "stop_id": "UNI", "arrival": { "delay": 300 } }]
      }
    },
    {
      "id": "e",
      "trip_update": {
        "trip_id": "404-A",
        "start_date": "20270108",
        "start_time": "07:31:00",
        "delay": 60
      }
    },
    {
      "id": "exact",
      "trip_update": {
        "trip_id": "404-A",
        "start_date": "20270108",
        "start_time": "08:00:00",
        "delay": 120
      }
    },
    {
      "id": "ordinary",
      "trip_update": {
        "trip_id": "101-A",
        "start_date": "20270108",
        "relationship": "unscheduled",
        "delay": 300
      }
    }
  ]
}
