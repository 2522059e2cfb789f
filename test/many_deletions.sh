#!/bin/sh
# A feed makes 200,000 updates for one stop, and deletes all but the first, in either order. That
# takes about a second, or minutes if each deletion searches the updates.
set -eu

mkdir city
printf 'agency_timezone\nAmerica/Sao_Paulo\n' > city/agency.txt
printf 'route_id\nR\n' > city/routes.txt
printf 'stop_id\nS\n' > city/stops.txt
printf 'service_id,date,exception_type\nD,20270108,1\n' > city/calendar_dates.txt
printf 'route_id,service_id,trip_id\nR,D,T\n' > city/trips.txt
printf 'trip_id,departure_time,stop_id,stop_sequence\nT,08:10:00,S,1\n' > city/stop_times.txt

for newest_first in 0 1; do
  awk -v count=200000 -v newest_first=$newest_first 'BEGIN {
    print "{\"kind\": \"partial\", \"timestamp\": \"2027-01-08T08:00:00-03:00\", \"entities\": ["
    for (id = 0; id < count; id++) {
      printf "%s{\"id\": \"%d\", ", id ? "," : "", id
      printf "\"trip_update\": {\"trip_id\": \"T\", \"delay\": %d}}\n", id ? 60 : 180
    }
    for (id = 1; id < count; id++) {
      printf ",{\"id\": \"%d\", \"is_deleted\": true}\n", newest_first ? count - id : id
    }
    print "]}"
  }' | "$PROGRAM" encode - -o feed.pb

  timeout 20 "$PROGRAM" board city S feed.pb --at 2027-01-08T08:00 > board
  grep -q 'predicted  3 min late' board
done
