trip_id,arrival_time,departure_time,stop_id,stop_sequence
101-A,07:15:00,07:15:00,TER,1
101-A,07:35:00,07:35:00,PRA,2
101-A,07:50:00,07:50:00,UNI,3
404-A,06:00:00,06:00:00,TER,1
404-A,06:08:00,06:08:00,MER,2
404-A,06:20:00,06:20:00,PRA,3
404-A,06:35:00,06:35:00,UNI,4
