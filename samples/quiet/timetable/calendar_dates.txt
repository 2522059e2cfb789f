service_id,date,exception_type
SAB,20270109,2
