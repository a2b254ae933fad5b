# Days, hours in local time, and who is at the desk. The names are those in TOKENS.
mon-fri 08:00-12:30 ann bo
mon-thu 13:30-17:30 ann bo
fri     13:30-16:00 bo

closed 2027-03-26              # a whole day
closed 2027-02-03 13:30-14:30  # a staff meeting
