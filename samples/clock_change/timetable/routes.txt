route_id,route_short_name,route_long_name
R101,101,Universitária
R202,202,Circular
R303,,Corujão
