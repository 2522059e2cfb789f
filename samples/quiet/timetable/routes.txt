route_id,route_short_name
R101,101
R202,202
R404,404
R505,505
