segment,street,from_node,to_node,length_ft,left_from,left_to,right_from,right_to
E1,Elm St,1,2,500,101,199,100,198
E2,Elm St,3,2,400,298,200,299,201
E3,Elm St,3,4,300,301,349,,
F1,1st Ave,1,5,350,2,48,1,49
S1,2nd Ave,2,6,350,2,48,1,49
T1,3rd Ave,3,7,350,2,48,1,49
O1,Oak Cir,5,6,500,1,49,2,50
O2,Oak Cir,6,5,800,51,99,52,100
