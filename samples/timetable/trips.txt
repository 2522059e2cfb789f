route_id,service_id,trip_id,trip_headsign
R101,UTIL,101-A,Universidade
R101,UTIL,101-B,Universidade
R101,UTIL,101-C,Universidade
R202,DIARIO,202-A,Terminal Central
R303,SABADO,303-A,
