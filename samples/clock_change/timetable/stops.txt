stop_id,stop_name
TER,Terminal Central
MER,Mercado Municipal
PRA,Praça da Matriz
HOS,Hospital São José
UNI,Universidade
