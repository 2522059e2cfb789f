service_id,monday,tuesday,wednesday,thursday,friday,saturday,sunday,start_date,end_date
UTIL,1,1,1,1,1,0,0,20270101,20271231
SAB,0,0,0,0,0,1,0,20270101,20271231
DOM,0,0,0,0,0,0,1,20270101,20271231
