date,fajr,eid,dhuhr,jumuah,asr,maghrib,isha,taraweeh
2027-03-01,05:45,,13:00,,16:15,17:48,19:30,20:00
2027-03-02,05:45,,13:00,,16:15,17:50,19:30,20:00
2027-03-03,05:40,,13:00,,16:15,17:52,19:30,20:00
2027-03-04,05:40,,13:00,,16:15,17:53,19:30,20:00
2027-03-05,05:35,,,12:45,16:15,17:55,19:45,20:15
2027-03-06,05:35,,13:00,,16:30,17:57,19:45,20:15
2027-03-07,05:30,,13:00,,16:30,17:59,19:45,20:15
2027-03-08,05:30,,13:00,,16:30,18:00,19:45,20:15
2027-03-09,05:25,08:00,13:00,,16:30,18:02,19:45,
2027-03-10,05:25,08:00,13:00,,16:30,18:04,19:45,
