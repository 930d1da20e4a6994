trip,from,departs,to,arrives,km,min_cars,max_cars
97002,KYN,04:15,CSMT,05:44,53.21,12,12
97004,CLA,04:16,CSMT,04:42,15.21,12,12
97006,TNA,04:20,CSMT,05:15,33.02,12,12
95101,CSMT,04:37,KYN,05:42,53.21,12,15
97008,TNA,04:39,CSMT,05:34,33.02,12,12
95102,KYN,04:40,CSMT,05:45,53.21,12,15
95104,KYN,04:44,CSMT,05:49,53.21,12,15
97001,CLA,04:48,KYN,05:52,38.0,12,12
97003,CSMT,04:52,CLA,05:18,15.21,12,12
97010,ABH,04:57,CSMT,06:38,59.83,12,12
97005,CSMT,05:02,TNA,05:57,33.02,12,12
95106,KYN,05:04,CSMT,06:09,53.21,15,15
95103,CSMT,05:05,ABH,06:18,59.83,12,15
97007,CSMT,05:29,CLA,05:55,15.21,12,12
97012,CLA,05:35,CSMT,06:01,15.21,12,12
97009,CSMT,05:42,KYN,07:11,53.21,12,12
97011,CSMT,06:00,TNA,06:55,33.02,12,12
95105,CSMT,06:10,KYN,07:15,53.21,12,15
97014,KYN,06:10,CSMT,07:39,53.21,12,12
95108,KYN,06:10,CSMT,07:15,53.21,15,15
97013,CSMT,06:12,TNA,07:07,33.02,12,12
97015,CSMT,06:13,CLA,06:39,15.21,12,12
97017,CLA,06:18,KYN,07:22,38.0,12,12
97016,TNA,06:19,CSMT,07:14,33.02,12,12
95107,CSMT,06:34,KYN,07:39,53.21,15,15
95110,ABH,06:45,CSMT,07:58,59.83,12,15
97019,CSMT,06:55,CLA,07:21,15.21,12,12
97018,CLA,07:01,CSMT,07:27,15.21,12,12
97020,TNA,07:23,DR,08:04,24.17,12,12
97022,KYN,07:26,CSMT,08:55,53.21,12,12
97024,KYN,07:28,CSMT,08:57,53.21,12,12
97021,CSMT,07:28,TNA,08:23,33.02,12,12
97026,TNA,07:34,CSMT,08:29,33.02,12,12
95109,CSMT,07:36,KYN,08:41,53.21,15,15
95112,KYN,07:39,CSMT,08:44,53.21,12,15
97023,CSMT,07:47,TNA,08:42,33.02,12,12
97025,CLA,07:49,KYN,08:53,38.0,12,12
97027,CSMT,07:50,KYN,09:19,53.21,12,12
95114,KYN,08:01,CSMT,09:06,53.21,12,15
97029,CSMT,08:06,CLA,08:32,15.21,12,12
97031,DR,08:25,TNA,09:06,24.17,12,12
97028,TNA,08:47,DR,09:28,24.17,12,12
95116,KYN,08:55,CSMT,10:00,53.21,12,15
97033,CSMT,08:56,TNA,09:51,33.02,12,12
97035,CSMT,08:58,KYN,10:27,53.21,12,12
97037,CLA,08:58,KYN,10:02,38.0,12,12
95118,KYN,09:08,CSMT,10:13,53.21,12,15
97030,TNA,09:09,CSMT,10:04,33.02,12,12
97039,CSMT,09:18,KYN,10:47,53.21,12,12
97041,CSMT,09:21,CLA,09:47,15.21,12,12
97032,TNA,09:27,DR,10:08,24.17,12,12
97034,KYN,09:29,CSMT,10:58,53.21,12,12
95111,CSMT,09:32,KYN,10:37,53.21,15,15
97043,DR,09:53,TNA,10:34,24.17,12,12
97036,CLA,09:59,CSMT,10:25,15.21,12,12
97045,CSMT,10:12,TNA,11:07,33.02,12,12
95120,KYN,10:13,CSMT,11:18,53.21,12,15
97038,TNA,10:15,CSMT,11:10,33.02,12,12
95113,CSMT,10:18,KYN,11:23,53.21,15,15
97047,CSMT,10:32,CLA,10:58,15.21,12,12
97049,DR,10:35,TNA,11:16,24.17,12,12
95115,CSMT,10:51,KYN,11:56,53.21,12,15
97040,KYN,10:55,CSMT,12:24,53.21,12,12
95122,KYN,10:58,CSMT,12:03,53.21,15,15
97042,TNA,11:00,DR,11:41,24.17,12,12
97051,DR,11:57,KYN,13:12,44.36,12,12
97053,CSMT,12:22,TNA,13:17,33.02,12,12
97055,CLA,12:53,KYN,13:57,38.0,12,12
97057,CSMT,13:04,KYN,14:33,53.21,12,12
97044,TNA,13:15,CSMT,14:10,33.02,12,12
97046,TNA,13:28,CSMT,14:23,33.02,12,12
97048,KYN,13:29,CSMT,14:58,53.21,12,12
97059,CSMT,13:43,TNA,14:38,33.02,12,12
97050,TNA,13:50,DR,14:31,24.17,12,12
97052,KYN,14:09,DR,15:24,44.36,12,12
97054,KYN,14:10,CSMT,15:39,53.21,12,12
95117,CSMT,14:16,KYN,15:21,53.21,12,15
95119,CSMT,14:19,KYN,15:24,53.21,12,15
95124,KYN,14:31,CSMT,15:36,53.21,12,15
95121,CSMT,14:32,ABH,15:45,59.83,12,15
97061,DR,14:44,KYN,15:59,44.36,12,12
97056,TNA,14:48,CSMT,15:43,33.02,12,12
97058,KYN,14:58,DR,16:13,44.36,12,12
95123,CSMT,15:16,KYN,16:21,53.21,12,15
95125,CSMT,15:25,ABH,16:38,59.83,12,15
95126,KYN,15:32,CSMT,16:37,53.21,12,15
97063,DR,15:35,TNA,16:16,24.17,12,12
97060,KYN,15:42,DR,16:57,44.36,12,12
95127,CSMT,15:47,KYN,16:52,53.21,15,15
97065,CSMT,15:51,KYN,17:20,53.21,12,12
95129,CSMT,15:58,KYN,17:03,53.21,12,15
95128,ABH,16:12,CSMT,17:25,59.83,12,15
97062,KYN,16:19,DR,17:34,44.36,12,12
97064,KYN,16:23,CSMT,17:52,53.21,12,12
97066,TNA,16:27,CSMT,17:22,33.02,12,12
97067,DR,16:34,KYN,17:49,44.36,12,12
97068,KYN,16:35,DR,17:50,44.36,12,12
95131,CSMT,16:58,KYN,18:03,53.21,15,15
95130,KYN,17:05,CSMT,18:10,53.21,12,15
97070,ABH,17:08,CSMT,18:49,59.83,12,12
97069,DR,17:15,TNA,17:56,24.17,12,12
95132,KYN,17:16,CSMT,18:21,53.21,12,15
97071,CSMT,17:34,TNA,18:29,33.02,12,12
95134,KYN,17:38,CSMT,18:43,53.21,12,15
97073,CSMT,17:43,TNA,18:38,33.02,12,12
97075,DR,17:54,TNA,18:35,24.17,12,12
97072,KYN,18:06,CSMT,19:35,53.21,12,12
97077,CSMT,18:07,TNA,19:02,33.02,12,12
97079,DR,18:11,TNA,18:52,24.17,12,12
97074,TNA,18:21,CSMT,19:16,33.02,12,12
95136,KYN,18:28,CSMT,19:33,53.21,12,15
95133,CSMT,18:34,KYN,19:39,53.21,12,15
97081,CSMT,18:37,KYN,20:06,53.21,12,12
97076,TNA,18:47,CSMT,19:42,33.02,12,12
97078,TNA,18:58,CSMT,19:53,33.02,12,12
97080,TNA,19:03,DR,19:44,24.17,12,12
97083,CSMT,19:04,ABH,20:45,59.83,12,12
97085,CSMT,19:10,KYN,20:39,53.21,12,12
97082,TNA,19:17,CSMT,20:12,33.02,12,12
97084,TNA,19:29,CSMT,20:24,33.02,12,12
97087,CSMT,19:42,KYN,21:11,53.21,12,12
95135,CSMT,19:51,KYN,20:56,53.21,15,15
95138,KYN,19:52,CSMT,20:57,53.21,12,15
97089,CSMT,19:59,TNA,20:54,33.02,12,12
97091,DR,20:01,TNA,20:42,24.17,12,12
97093,CSMT,20:03,TNA,20:58,33.02,12,12
97095,CSMT,20:13,CLA,20:39,15.21,12,12
97086,KYN,20:16,DR,21:31,44.36,12,12
95137,CSMT,20:35,KYN,21:40,53.21,12,15
97097,CSMT,20:39,ABH,22:20,59.83,12,12
97088,TNA,20:51,DR,21:32,24.17,12,12
97090,KYN,20:57,DR,22:12,44.36,12,12
97099,CLA,20:57,KYN,22:01,38.0,12,12
97092,ABH,20:59,CSMT,22:40,59.83,12,12
97094,TNA,21:03,DR,21:44,24.17,12,12
97096,TNA,21:08,DR,21:49,24.17,12,12
95140,KYN,21:19,CSMT,22:24,53.21,15,15
95139,CSMT,21:23,KYN,22:28,53.21,12,15
97098,DR,21:42,CSMT,21:57,8.85,12,12
97100,DR,21:55,CSMT,22:10,8.85,12,12
97102,DR,21:58,CSMT,22:13,8.85,12,12
97104,KYN,22:06,CSMT,23:35,53.21,12,12
97106,DR,22:17,CSMT,22:32,8.85,12,12
95142,KYN,22:19,CSMT,23:24,53.21,12,15
97101,CSMT,22:23,TNA,23:18,33.02,12,12
97108,DR,22:32,CSMT,22:47,8.85,12,12
97103,CSMT,22:33,TNA,23:28,33.02,12,12
97105,CSMT,22:41,CLA,23:07,15.21,12,12
97110,ABH,22:50,CSMT,24:31,59.83,12,12
95141,CSMT,22:55,KYN,24:00,53.21,12,15
95143,CSMT,23:08,ABH,24:21,59.83,12,15
97107,CSMT,23:56,CLA,24:22,15.21,12,12
95145,CSMT,24:55,KYN,26:00,53.21,12,15
