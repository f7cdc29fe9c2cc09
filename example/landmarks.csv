name,segment,offset_ft
the bridge,E2,150
