{"directory":{"skills":[[1,{"name":"Graphs","target":2}],[2,{"name":"SQL","target":2}]],"candidates":[[4,{"name":"Ada","email":""}],[5,{"name":"Bo","email":""}]],"interviewers":[[6,{"name":"Ines","email":""}]],"last_id":8},"catalog":{"families":[[1,"Family 1"],[2,"Family 2"],[3,"Family 3"]],"entries":[[1,{"question":{"id":1,"family":1,"title":"Question 1","wording":"New","skills":[1],"difficulty":5,"minutes":20},"trained":[6],"earlier":[{"wording":"Wording 1","replaced_at":"2027-03-03T00:00:00.000Z"}],"retirement":{"reason":"leaked","at":"2027-03-04T00:00:00.000Z","note":""}}],[2,{"question":{"id":2,"family":2,"title":"Question 2","wording":"Wording 2","skills":[2],"difficulty":5,"minutes":20},"trained":[6],"earlier":[]}],[3,{"question":{"id":3,"family":3,"title":"Question 3","wording":"Wording 3","skills":[1],"difficulty":5,"minutes":20},"trained":[6],"earlier":[]}]]},"schedule":{"sessions":[{"id":1,"starts":"2027-03-02T00:00:00.000Z","brief":{"candidate":4,"interviewer":6,"skills":[1],"band":"medium","minutes":60},"questions":[{"id":1,"family":1,"title":"Question 1","wording":"Wording 1","skills":[1],"difficulty":5,"minutes":20}],"status":"held"},{"id":2,"starts":"2027-03-08T00:00:00.000Z","brief":{"candidate":4,"interviewer":6,"skills":[1],"band":"medium","minutes":60},"questions":[{"id":3,"family":3,"title":"Question 3","wording":"Wording 3","skills":[1],"difficulty":5,"minutes":20}],"status":"canceled"},{"id":3,"starts":"2027-03-09T00:00:00.000Z","brief":{"candidate":5,"interviewer":6,"skills":[1],"band":"medium","minutes":60},"questions":[{"id":3,"family":3,"title":"Question 3","wording":"Wording 3","skills":[1],"difficulty":5,"minutes":20},{"id":2,"family":2,"title":"Question 2","wording":"Wording 2","skills":[2],"difficulty":5,"minutes":20}],"status":"booked"}]}}
