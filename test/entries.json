{"moves":[[{"date":"2027-03-03","name":"taraweeh"},[{"from":"2027-03-03T20:00:00.000Z","to":"2027-03-03T20:05:00.000Z","entered":"2027-01-08T03:27:32.792034Z","is_given":false,"from_clock":{"shown":"2027-03-03T20:00:00","is_repeat":false},"to_clock":{"shown":"2027-03-03T20:05:00","is_repeat":false}}]],[{"date":"2027-03-03","name":"asr"},[{"from":"2027-03-03T16:15:00.000Z","to":"2027-03-03T16:30:00.000Z","entered":"2027-01-08T03:27:32.794686Z","is_given":true,"from_clock":{"shown":"2027-03-03T16:15:00","is_repeat":false},"to_clock":{"shown":"2027-03-03T16:30:00","is_repeat":false}}]]],"funerals":{"2027-03-03":[{"name":"funeral-1","start":"2027-03-03T14:00:00.000Z","is_canceled":true,"clock":{"shown":"2027-03-03T14:00:00","is_repeat":false}},{"name":"funeral-2","start":"2027-03-03T19:50:00.000Z","is_canceled":false,"after":"isha","clock":{"shown":"2027-03-03T19:50:00","is_repeat":false}}]},"ramadans":[{"first_day":"2027-02-08","eid":"2027-03-09"}],"kept_seasons":[[{"date":"2027-02-07","name":"taraweeh"},"ramadan_evenings"]]}