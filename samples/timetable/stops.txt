stop_id,stop_name,stop_lat,stop_lon
TER,Terminal Central,-21.310,-47.560
MER,Mercado Municipal,-21.320,-47.570
PRA,Praça da Matriz,-21.330,-47.580
HOS,Hospital São José,-21.340,-47.590
UNI,Universidade,-21.350,-47.600
