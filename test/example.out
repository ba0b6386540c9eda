Grazing days from 2027-01-07 for 600 cattle, 900 sheep, 700 goats

Areas                                    Grass (north is up)
    AAAAAAAAAAAAAAAABBBBBBBBBBBB             :++++++++::::::::...~~~~~~~~
   AAAAAAAAAAAAAAAAAABBBBBBBBBBBBB          ::++++++~~~~~~::::::~~~~~~~~~~~
  AAAAAAAAAAAAAAAAAAABBBBBBBBBBBBBB        :::++++++~~~~~~~::::~~~~~~~~~~~~~
  AAAAAAAAAAAAAAAAAAAABBBBBBBBBBBBBB       ::::++++++~~~~~~::::~~~~~~~~~~~~~~
 AAAAAAAAAAAAAAAAAAAAABBBBBBBBBBBBBBB     :::::::++:::::::::::::~~~~~~~~~~~~~:
 CCCCAAAAAAAAAAAAAEEEEEEBBBBBBBBBBBBBB    ::::::::::::::::::::::::~~~~~~~~~~:::
CCCCCCCCCCCCCCEEEEEEEEEEEEBBBBBBBBBEEE   :::::::::::::::::::::+++++++~~~~~:::::
CCCCCCCCDDCCCCCEEEEEEEEEEEEEEEEEEEEEEE   .:::::++++:::::::::+++++####+++++:::::
CCCCCDDDDDDCCCCEEEEEEEEEEEEEEEEEEEEEE    ..:::++###++::::::++++########++++:::
CCCCCCDDDDDDCCCCEEEEEEEEEEEEEEEEEEEE     ..:::+####++::::::+++##########++++:
CCCCCCDDDCCCCCCCEEEEEEEEEEEEEEEEEEEE     ..::::+++++:::::::++++#########+++::
  CCCCCCCCCCCCCCCEEEEEEEEEEEEEEEEEE        ..:::::::::::::::+++++#####+++++:
    CCCCCCCCCCCCCEEEEEEEEEEEEEEEEE           ...:..::::::::::++++++++++++::
      CCCCCCCCCCCCEEEEE                        ..:.:.::::::::::+
kg/ha:  . under 348   : 348 up   + 696 up   # 1,044 up   ~ hidden

   Area          Cells  Clear  Hidden  Age  kg/ha     Days  Seen  Open
A  North Plain     782    627     155   14    622       49    39  yes
B  East Hills      664    145     519   14      -  unknown     -  yes
C  Dry Wells       737    737       0    9    470       35    35  to 2027-01-31
D  Calf Pasture    144    144       0    9    997       14    14  reserved
E  River Flats   1,086  1,086       0   14    860       94    94  reserved

Suggested: North Plain, for about 49 days.

Days takes hidden ground to be like the rest. Seen counts clear ground alone.
An area that's under 60% clear is unknown. A cell is 100 m across.
Age is how many days old an area's oldest reading is.
The herd eats 4950 kg a day, and takes 50% of the grass.
Greenness fits 8 grass measurements to about 57 kg/ha.
Line 10 of grass.csv is left out, as it has no clear reading within 10 days.
