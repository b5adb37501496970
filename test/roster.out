Roster for 2026-09-29
  Jörg  90 h in 174 days    watching  Build a drawer
  Lena  68.5 h in 184 days  alone     Cut the shelves
Supervisors needed: 1 of 1
Open places: none
