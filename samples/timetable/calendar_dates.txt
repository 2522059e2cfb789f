service_id,date,exception_type
UTIL,20270209,2
SABADO,20270209,1
