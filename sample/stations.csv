station,turnaround,sidings,inspections,inspection_minutes
CSMT,4,2x12 1x15,0,0
DR,5,,0,0
CLA,5,3x12,2,180
TNA,5,2x12,0,0
KYN,6,3x12 2x15,1,180
ABH,7,1x12,0,0
