stop_id,stop_name
TER,Terminal Central
PRA,Praça da Matriz
UNI,Universidade
FEI,Feira Livre
