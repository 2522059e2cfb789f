route_id,route_short_name
R101,101
R404,404
