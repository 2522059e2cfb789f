trip_id,arrival_time,departure_time,stop_id,stop_sequence,pickup_type
101-A,07:15:00,07:15:00,TER,1,
101-A,07:35:00,07:35:00,PRA,2,
101-A,07:50:00,07:50:00,UNI,3,
101-B,07:25:00,07:25:00,TER,1,
101-B,07:45:00,07:45:00,PRA,2,
101-B,08:00:00,08:00:00,UNI,3,
101-N,23:48:00,23:48:00,TER,1,
101-N,24:08:00,24:08:00,PRA,2,
101-N,24:23:00,24:23:00,UNI,3,
202-A,06:55:00,06:55:00,UNI,1,
202-A,07:10:00,07:10:00,PRA,2,
202-B,07:05:00,07:05:00,UNI,1,
202-B,07:20:00,07:20:00,PRA,2,1
202-B,07:40:00,07:40:00,TER,3,
404-A,08:00:00,08:00:00,TER,1,
404-A,08:20:00,08:20:00,PRA,2,
404-A,08:35:00,08:35:00,UNI,3,
505-A,09:00:00,09:00:00,FEI,1,
505-A,09:25:00,09:25:00,TER,2,
