runner,course,start,finish,punches
Ann Berg,Long,10:00:00,10:52:10,31 32 33 31 34 100
Bo Lind,Long,10:02:00,10:49:35,31 32 36 33 32 31 34 100
Cai Wong,Long,10:04:00,10:56:10,31 33 32 33 31 34 100
Dev Rao,Long,10:06:00,11:08:30,31 32 33 31 34 100
Eva Novák,Long,10:08:00,10:52:00,31 32 33 34 100
Finn Moe,Long,10:10:00,11:01:15,31 33 32 31 34 100
Gus Hall,Short,10:01:00,10:33:20,35 33 36 100
Hana Ito,Short,10:03:00,,35 33
