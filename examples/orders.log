{"time":"2027-01-06T09:00:00Z","type":"paid","order":1,"amount":20}
{"time":"2027-01-06T09:05:00Z","type":"paid","order":2,"amount":149.5}
{"time":"2027-01-06T09:10:00Z","type":"paid","order":3,"amount":8}
{"time":"2027-01-06T09:12:00Z","type":"cancelled","order":3}
{"time":"2027-01-06T10:02:00Z","type":"paid","order":4,"amount":60}
{"time":"2027-01-06T09:59:00Z","type":"shipped","order":1}
{"time":"2027-01-06T10:30:00Z","type":"healthcheck"}
