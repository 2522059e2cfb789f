trip_id,arrival_time,departure_time,stop_id,stop_sequence,stop_headsign,pickup_type
101-A,23:30:00,23:30:00,TER,1,,
101-A,23:38:00,23:38:00,MER,2,,
101-A,23:47:00,23:48:00,PRA,3,,
101-A,23:58:00,23:58:00,HOS,4,,
101-A,24:10:00,24:10:00,UNI,5,,
101-B,23:50:00,23:50:00,TER,1,,
101-B,23:58:00,23:58:00,MER,2,,
101-B,24:07:00,24:08:00,PRA,3,,
101-B,24:18:00,24:18:00,HOS,4,,
101-B,24:30:00,24:30:00,UNI,5,,
101-C,24:10:00,24:10:00,TER,1,,
101-C,24:18:00,24:18:00,MER,2,,
101-C,24:27:00,24:28:00,PRA,3,,
101-C,24:38:00,24:38:00,HOS,4,,1
101-C,24:50:00,24:50:00,UNI,5,,
202-A,23:45:00,23:45:00,TER,10,Hospital São José,
202-A,23:57:00,23:57:00,PRA,20,Hospital São José,
202-A,24:07:00,24:07:00,HOS,30,,
202-A,24:17:00,24:17:00,PRA,40,,
202-A,24:30:00,24:30:00,TER,50,,
303-A,00:20:00,00:20:00,UNI,1,,
303-A,00:35:00,00:35:00,PRA,2,,
303-A,00:45:00,00:45:00,TER,3,,
