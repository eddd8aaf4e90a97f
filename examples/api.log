2027-01-06T10:00:01Z request 1
2027-01-06T10:00:04Z request 2 failed
  at orders.save
2027-01-06T10:00:02Z request 2
