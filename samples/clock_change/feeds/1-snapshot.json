{
  "kind": "full",
  "timestamp": "2018-11-03T23:29:00-03:00",
  "edition": "2018-11",
  "entities": [
    {
      "id": "a",
      "trip_update": {
        "trip_id": "101-A ",
        "delay": 120,
        "stops": [
          {
            "stop_id": "UNI",
            "arrival": {
              "delay": 900
            }
          }
        ]
      }
    },
    {
      "id": "b",
      "trip_update": {
        "trip_id": "101-B",
        "delay": 300,
        "stops": [
          {
            "stop_id": "MER",
            "relationship": "no_data",
            "arrival": {
              "time": "-1"
            }
          }
        ]
      }
    },
    {
      "id": "c",
      "trip_update": {
        "trip_id": "202-A",
        "stops": [
          {
            "stop_sequence": 1,
            "departure": {
              "time": "2018-11-03T23:48:00-03:00"
            }
          }
        ]
      }
    }
  ]
}
