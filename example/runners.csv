runner,course,start,finish,punches
Ann Berg,Long,10:00:00,10:52:10,31@10:07:30 32@10:16:10 33@10:27:00 31@10:35:20 34@10:45:00 100@10:51:40
Bo Lind,Long,10:02:00,10:49:35,31@10:08:10 32@10:15:40 36@10:19:05 33@10:27:15 32@10:30:20 31@10:34:30 34@10:43:10 100@10:49:05
Cai Wong,Long,10:04:00,10:56:10,31@10:10:10 33@10:16:00 32@10:22:30 33@10:31:05 31@10:39:00 34@10:49:20 100@10:55:45
Dev Rao,Long,10:06:00,11:08:30,31@10:15:20 32@10:26:00 33@10:38:45 31@10:48:30 34@11:00:10 100@11:07:50
Eva Novák,Long,10:08:00,10:52:00,31@10:15:00 32@10:23:20 33@10:33:10 34@10:45:15 100@10:51:25
Finn Moe,Long,10:10:00,11:01:15,31@10:17:45 33@10:26:30 32@10:35:10 31@10:44:00 34@10:54:05 100@11:00:40
Gus Hall,Short,10:01:00,10:33:20,35@10:08:15 33@10:16:40 36 100@10:32:55
Hana Ito,Short,10:03:00,,35 33
