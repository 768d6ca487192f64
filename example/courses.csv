course,limit,controls
Long,1:00:00,31 32 33 31 34 100
Short,0:45:00,35 33 36 100
