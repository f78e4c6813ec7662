From        Load   Sun  Grid  Battery afterward (Wh)
12:00 CUT     60   300     0  1140 #######          charging from the sun
12:30 CUT     60   300     0  1380 ########         charging from the sun
13:00 CUT     60   280     0  1600 ##########       charging from the sun
13:30 CUT     60   260     0  1800 ###########      charging from the sun
14:00 CUT     60   220     0  1960 ############     charging from the sun
14:30        410   200   510  2260 ##############   topping up
15:00        410   160   550  2560 ################ topping up
15:30       1310   120  1190  2560 ################ idle
16:00        560    90   470  2560 ################ idle
16:30        560    60   500  2560 ################ idle
17:00 CUT    135    30     0  2455 ###############  discharging
17:30 CUT    135    10     0  2330 ##############   discharging
18:00 CUT    180     0     0  2150 #############    discharging
18:30 CUT    880     0     0  1270 #######          discharging
19:00 CUT    405     0     0   865 #####            discharging
19:30 CUT    105     0     0   760 ####             discharging
20:00 CUT    105     0     0   655 ####             discharging
20:30 CUT    105     0     0   550 ###              discharging
21:00        485     0   785   850 #####            topping up
21:30        485     0   785  1150 #######          topping up
22:00 CUT     60     0     0  1090 ######           discharging
22:30 CUT     60     0     0  1030 ######           discharging
23:00 CUT     60     0     0   970 ######           discharging
23:30 CUT     60     0     0   910 #####            discharging

Fridge           12:00-24:00
Homework lights  18:00-21:00
Dinner           18:30-19:30
Laundry          15:30-17:00 (moved: the energy is kept for essential loads)
Television       17:00-19:00 21:00-22:00 (shortened: the energy is kept for essential loads)
Geyser           (dropped: it needs more power than the battery can give)
Pool pump        14:30-17:00 21:00-22:00
