route_id,service_id,trip_id,trip_headsign
R101,UTIL,101-A,Universidade
R404,UTIL,404-A,Universidade
