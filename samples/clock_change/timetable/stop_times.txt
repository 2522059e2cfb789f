trip_id,arrival_time,departure_time,stop_id,stop_sequence
101-A,23:30:00,23:30:00,TER,1
101-A,23:48:00,23:48:00,PRA,2
101-A,24:10:00,24:10:00,UNI,3
101-B,23:50:00,23:50:00,TER,1
101-B,23:58:00,23:58:00,MER,2
101-B,24:08:00,24:08:00,PRA,3
101-B,24:30:00,24:30:00,UNI,4
202-A,23:45:00,23:45:00,TER,1
202-A,,,PRA,2
202-A,24:09:00,24:09:00,HOS,3
303-A,00:20:00,00:20:00,UNI,1
303-A,00:35:00,00:35:00,PRA,2
303-A,00:45:00,00:45:00,TER,3
