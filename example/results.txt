Long: 6 controls, time limit 1:00:00

Place  Runner       Time   Penalty    Total
    1  Bo Lind   0:47:35            0:47:35
   =2  Ann Berg  0:52:10            0:52:10
   =2  Cai Wong  0:52:10            0:52:10
    4  Dev Rao   1:02:30  +0:06:00  1:08:30

Not placed
  Eva Novák mispunched (0:44:00)
    missing: 31 (4th)
  Finn Moe mispunched (0:51:15)
    out of order: 33 (3rd)


Short: 4 controls, time limit 0:45:00

Place  Runner       Time  Penalty    Total
    1  Gus Hall  0:32:20           0:32:20

Not placed
  Hana Ito did not finish
    missing: 36 (3rd), 100 (4th)
