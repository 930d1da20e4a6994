train,cars,starts_at,km,due_km,limit_km
5201,12,KYN,7640,8000,8600
5202,12,KYN,2210,8000,8600
5203,12,TNA,5480,8000,8600
5204,12,CSMT,930,8000,8600
5205,12,CLA,3875,8000,8600
5206,12,ABH,7710,8000,8600
5207,12,TNA,1460,8000,8600
5208,12,CSMT,4320,8000,8600
5209,12,CLA,6050,8000,8600
5210,12,KYN,2890,8000,8600
5301,15,KYN,3340,8000,8600
5302,15,CSMT,5120,8000,8600
