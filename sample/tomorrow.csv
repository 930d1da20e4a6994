trip,from,departs,to,arrives,km,min_cars,max_cars
97002,KYN,04:15,CSMT,05:44,53.21,12,12
97004,CLA,04:16,CSMT,04:42,15.21,12,12
97006,TNA,04:20,CSMT,05:15,33.02,12,12
95101,CSMT,04:37,KYN,05:42,53.21,12,15
97008,TNA,04:39,CSMT,05:34,33.02,12,12
95102,KYN,04:40,CSMT,05:45,53.21,12,15
95104,KYN,04:44,CSMT,05:49,53.21,12,15
97001,CLA,04:48,KYN,05:52,38.0,12,12
97003,CSMT,04:52,CLA,05:18,15.21,12,12
97010,ABH,04:57,CSMT,06:38,59.83,12,12
97005,CSMT,05:02,TNA,05:57,33.02,12,12
95106,KYN,05:04,CSMT,06:09,53.21,15,15
