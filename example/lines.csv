line,latitude,longitude,equipment
L01,50.7260,-3.5270,POLE-1
L02,50.7263,-3.5264,POLE-1
L03,50.7271,-3.5251,POLE-2
L04,50.7274,-3.5246,POLE-2
L05,50.7277,-3.5241,POLE-2
L06,50.7180,-3.5310,POLE-3
L07,50.7182,-3.5305,POLE-3
L08,50.7178,-3.5303,POLE-3
L09,50.7130,-3.5200,POLE-4
L10,50.7132,-3.5196,POLE-4
