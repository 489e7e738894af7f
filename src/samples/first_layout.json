{"roads":{"stops":[{"step":{"words":"Run a half","distance":"longer"},"status":"ahead"},{"step":{"words":"Run 5k","distance":"hour","kind":"practice"},"toward":0,"status":"ahead"},{"step":{"words":"Buy shoes","distance":"minutes","kind":"arrange"},"toward":1,"status":"reached"},{"step":{"words":"Jog","distance":"minutes"},"toward":1,"status":"dropped"},{"step":{"words":"Walk","distance":"minutes","kind":"practice"},"toward":1,"status":"ahead"}]},"log":[{"date":"2027-01-04","event":"hope","stop":0,"step":{"words":"Run a marathon","distance":"longer"}},{"date":"2027-01-04","event":"nearer","stop":1,"step":{"words":"Run 5k","distance":"hour","kind":"practice"}},{"date":"2027-01-05","event":{"report":"stall"},"stop":1,"step":{"words":"Run 5k","distance":"hour","kind":"practice"}},{"date":"2027-01-06","event":{"report":"stall"},"stop":1,"step":{"words":"Run 5k","distance":"hour","kind":"practice"}},{"date":"2027-01-06","event":"nearer","stop":2,"step":{"words":"Buy shoes","distance":"minutes","kind":"arrange"}},{"date":"2027-01-07","event":{"report":"partway"},"stop":2,"step":{"words":"Buy shoes","distance":"minutes","kind":"arrange"}},{"date":"2027-01-08","event":{"report":"ride"},"stop":2,"step":{"words":"Buy shoes","distance":"minutes","kind":"arrange"}},{"date":"2027-01-08","event":"nearer","stop":3,"step":{"words":"Jog","distance":"minutes"}},{"date":"2027-01-08","event":"dropped","stop":3,"step":{"words":"Jog","distance":"minutes"}},{"date":"2027-01-08","event":"detour","stop":4,"step":{"words":"Walk","distance":"minutes","kind":"practice"}},{"date":"2027-01-08","event":"reworded","stop":0,"step":{"words":"Run a half","distance":"longer"}}],"sign":{"stop":4,"written":"2027-01-08"},"worn_out":["run5k"]}