runner,course,start,finish,punches
Ann,A,10:00:00,10:11:00,31@9:05:00 32@10:09:00
Bo,A,10:00:00,10:12:00,31@9:02:10 32@9:15:00 31@10:04:00 32@10:10:00
