2027-01-06 10:00:02 connected
2027-01-06 10:00:05 disk full
2027-01-06 11:00:07 retrying
2027-01-06 11:00:08 saved
