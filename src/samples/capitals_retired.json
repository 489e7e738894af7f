{"roads":{"stops":[{"step":{"words":"Gig","distance":"longer"},"status":"ahead"},{"step":{"words":"Kitabı oku","distance":"minutes","kind":"learn"},"toward":0,"status":"ahead"},{"step":{"words":"Διάβασε","distance":"minutes","kind":"learn"},"toward":0,"status":"ahead"}]},"log":[{"date":"2027-01-04","event":"hope","stop":0,"step":{"words":"Gig","distance":"longer"}},{"date":"2027-01-04","event":"nearer","stop":1,"step":{"words":"Kitabı oku","distance":"minutes","kind":"learn"}},{"date":"2027-01-05","event":{"report":"stall"},"stop":1,"step":{"words":"Kitabı oku","distance":"minutes","kind":"learn"}},{"date":"2027-01-06","event":{"report":"stall"},"stop":1,"step":{"words":"Kitabı oku","distance":"minutes","kind":"learn"}},{"date":"2027-01-06","event":"nearer","stop":2,"step":{"words":"Διάβασε","distance":"minutes","kind":"learn"}},{"date":"2027-01-07","event":{"report":"stall"},"stop":2,"step":{"words":"Διάβασε","distance":"minutes","kind":"learn"}},{"date":"2027-01-08","event":{"report":"stall"},"stop":2,"step":{"words":"Διάβασε","distance":"minutes","kind":"learn"}}],"worn_out":["kitabıoku","διάβασε"]}