{"moves":[[{"date":"2027-03-29","name":"asr"},[{"from":"2027-03-29T17:30:00.000Z","to":"2027-03-29T18:45:00.000Z","entered":"2027-01-08T02:31:45.380764Z","is_given":true}]],[{"date":"2027-03-29","name":"isha"},[{"from":"2027-03-29T21:00:00.000Z","to":"2027-03-29T21:15:00.000Z","entered":"2027-01-08T02:31:45.383330Z","is_given":true}]]],"funerals":{"2027-03-29":[{"name":"funeral-1","start":"2027-03-29T14:00:00.000Z","is_canceled":false},{"name":"funeral-2","start":"2027-03-29T21:35:00.000Z","is_canceled":false,"after":"isha"},{"name":"funeral-3","start":"2027-03-30T00:10:00.000Z","is_canceled":false}],"2027-03-28":[{"name":"funeral-1","start":"2027-03-28T01:30:00.000Z","is_canceled":false}]},"ramadans":[],"kept_seasons":[]}