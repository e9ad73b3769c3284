{"ts":"2027-01-06T09:00:00Z","event":"login","user":{"name":"ann"},"ok":false,"country":"NO"}
{"ts":"2027-01-06T09:00:05Z","event":"login","user":{"name":"bob"},"ok":false,"country":"PE"}
{"ts":"2027-01-06T09:00:20Z","event":"login","user":{"name":"ann"},"ok":false,"country":"NO"}
{"ts":"2027-01-06T09:00:30Z","event":"login","user":{"name":"bob"},"ok":false,"country":"PE"}
{"ts":"2027-01-06T09:02:00Z","event":"password.reset","user":{"name":"bob"}}
{"ts":"2027-01-06T09:03:00Z","event":"login","user":{"name":"ann"},"ok":true}
{"ts":"2027-01-06T09:04:00Z","event":"login","user":{"name":"bob"},"ok":true,"country":"CL"}
