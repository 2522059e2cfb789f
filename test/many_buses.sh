#!/bin/sh
# One line has 100,000 slots, 2 seconds apart, and the feed names a bus just after each but the
# last. That takes about a second, or minutes if each bus searches the slots.
set -eu

mkdir city
printf 'agency_timezone\nAmerica/Sao_Paulo\n' > city/agency.txt
printf 'route_id\nR\n' > city/routes.txt
printf 'stop_id\nS\n' > city/stops.txt
printf 'service_id,date,exception_type\nD,20270108,1\n' > city/calendar_dates.txt
printf 'route_id,service_id,trip_id\nR,D,T\n' > city/trips.txt
printf 'trip_id,departure_time,stop_id,stop_sequence\nT,00:00:00,S,1\n' > city/stop_times.txt
printf 'trip_id,start_time,end_time,headway_secs\nT,00:00:00,55:33:20,2\n' > city/frequencies.txt

awk 'BEGIN {
  print "{\"kind\": \"full\", \"timestamp\": \"2027-01-08T00:00:00-03:00\", \"entities\": ["
  for (bus = 0; bus < 99999; bus++) {
    start = bus * 2 + 1
    printf "%s{\"id\": \"%d\", \"trip_update\": {\"trip_id\": \"T\", ", bus ? "," : "", bus
    printf "\"start_time\": \"%d:%02d:%02d\", ", start / 3600, start / 60 % 60, start % 60
    print "\"start_date\": \"20270108\", \"relationship\": \"unscheduled\", \"delay\": 60}}"
  }
  print "]}"
}' | "$PROGRAM" encode - -o feed.pb

timeout 20 "$PROGRAM" board city S feed.pb --at 2027-01-08T00:00 --window 60h > board
test "$(grep -c predicted board)" = 99999
test "$(grep -c 'approximate; every 1 min' board)" = 1
