service_id,monday,tuesday,wednesday,thursday,friday,saturday,sunday,start_date,end_date
DIARIO,1,1,1,1,1,1,1,20181101,20181130
