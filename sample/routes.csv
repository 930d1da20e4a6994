from,to,minutes,km
CSMT,CLA,22,15.21
CSMT,TNA,42,33.02
DR,CSMT,14,8.85
DR,CLA,10,6.36
CLA,CSMT,22,15.21
CLA,TNA,24,17.81
TNA,CLA,24,17.81
TNA,KYN,26,20.19
KYN,TNA,26,20.19
KYN,ABH,10,6.62
ABH,KYN,10,6.62
