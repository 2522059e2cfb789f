trip_id,start_time,end_time,headway_secs,exact_times
404-A,07:00:00,08:00:00,600,0
404-A,08:00:00,09:00:00,1800,1
404-A,23:45:00,24:30:00,450,
