route_id,service_id,trip_id,trip_headsign
R101,DIARIO,101-A,Universidade
R101,DIARIO,101-B,Universidade
R202,DIARIO,202-A,Hospital São José
R303,DIARIO,303-A,
