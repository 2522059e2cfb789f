trip_id,start_time,end_time,headway_secs,exact_times
404-A,08:00:00,12:00:00,1200,0
