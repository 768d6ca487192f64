course,limit,controls
A,45:00:00,31 32
