{"roads":{"stops":[{"step":{"words":"Bike","distance":"longer"},"status":"ahead"},{"step":{"words":"Save $50","distance":"minutes","kind":"arrange"},"toward":0,"status":"ahead"}]},"log":[{"date":"2027-01-04","event":"hope","stop":0,"step":{"words":"Bike","distance":"longer"}},{"date":"2027-01-04","event":"nearer","stop":1,"step":{"words":"Save $.50","distance":"minutes","kind":"arrange"}},{"date":"2027-01-05","event":{"report":"stall"},"stop":1,"step":{"words":"Save $.50","distance":"minutes","kind":"arrange"}},{"date":"2027-01-05","event":"reworded","stop":1,"step":{"words":"Save $50","distance":"minutes","kind":"arrange"}}],"sign":{"stop":1,"written":"2027-01-05"},"worn_out":[]}