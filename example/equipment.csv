equipment,parent
EXCHANGE,
CAB-HILL,EXCHANGE
CAB-QUAY,EXCHANGE
POLE-1,CAB-HILL
POLE-2,CAB-HILL
POLE-3,CAB-QUAY
POLE-4,CAB-QUAY
