route_id,service_id,trip_id,trip_headsign
R101,UTIL,101-A,Universidade
R101,UTIL,101-B,Universidade
R101,UTIL,101-N,Universidade
R202,UTIL,202-A,Praça da Matriz
R202,UTIL,202-B,Terminal Central
R404,DOM,404-A,Universidade
R505,SAB,505-A,
