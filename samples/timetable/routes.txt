route_id,route_short_name,route_long_name,route_type
R101,101,Universitária,3
R202,202,Circular,3
R303,,Corujão,3
