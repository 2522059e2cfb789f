#!/bin/sh
# Runs each command on a generated city. Every trip has 50 stops, and the feed has a delay for every
# trip. Set TRIPS to try another size.
set -eu
trips=${TRIPS:-20000}

mkdir city
printf 'agency_timezone\nAmerica/Sao_Paulo\n' > city/agency.txt
printf 'route_id\nR\n' > city/routes.txt
printf 'service_id,date,exception_type\nD,20270108,1\n' > city/calendar_dates.txt

# The 25th stop of every tenth trip is the hub.
awk -v trips="$trips" 'BEGIN {
  print "stop_id\nHUB" > "city/stops.txt"
  for (stop = 0; stop < 20000; stop++) print "S" stop > "city/stops.txt"

  print "route_id,service_id,trip_id" > "city/trips.txt"
  print "trip_id,arrival_time,departure_time,stop_id,stop_sequence" > "city/stop_times.txt"
  print "{\"kind\": \"full\", \"timestamp\": \"2027-01-08T04:00:00-03:00\", \"entities\": ["
  for (trip = 0; trip < trips; trip++) {
    print "R,D,T" trip > "city/trips.txt"
    for (visit = 1; visit <= 50; visit++) {
      minute = 300 + trip % 1200 + visit
      time = sprintf("%02d:%02d:00", minute / 60, minute % 60)
      stop = trip % 10 == 0 && visit == 25 ? "HUB" : "S" (trip * 50 + visit) % 20000
      print "T" trip "," time "," time "," stop "," visit > "city/stop_times.txt"
    }

    # Half of the trips through the hub are delayed before it, and half after it.
    printf "%s{\"id\": \"%d\", \"trip_update\": {\"trip_id\": \"T%d\", ", trip ? "," : "", trip, trip
    printf "\"start_date\": \"20270108\", \"stops\": [{\"stop_sequence\": %d, ", trip % 20 ? 26 : 2
    print "\"arrival\": {\"delay\": 180}}]}}"
  }
  print "]}"
}' > feed.json

"$PROGRAM" encode feed.json -o feed.pb
"$PROGRAM" decode feed.pb | "$PROGRAM" encode - | cmp - feed.pb
"$PROGRAM" board city HUB feed.pb --at 2027-01-08T04:00 --window 24h > board

test "$(grep -c 'predicted  3 min late' board)" = $((trips / 20))
test "$(grep -c scheduled board)" = $((trips / 20))

# With the city's buses running daily, an empty board looks through a week of them.
printf 'D,202701%02d,1\n' 9 10 11 12 13 14 15 >> city/calendar_dates.txt
"$PROGRAM" board city HUB feed.pb --at 2027-01-08T04:00 > board
test "$(tail -n 1 board)" = 'Next bus: Fri 2027-01-08 05:28, R to S50 (predicted)'
