Lena on 2026-09-28
  skill        level       watched  supervised  alone  needs
  marking out  alone       0 h      16 h        6 h
  ripping      alone       0 h      16 h        0 h
  planing      supervised  4.5 h    7.5 h       0 h    4.5 h supervised
  dovetails    supervised  2 h      8 h         0 h    mastery of planing

  machine    level       for      briefing
  table saw  alone       ripping  lapses on 2027-03-07
  planer     supervised  planing  lapses on 2027-09-07

Jörg on 2026-09-28
  skill        level       watched  supervised  alone  needs
  marking out  alone       0 h      16 h        0 h
  ripping      supervised  0 h      16 h        0 h    8 h supervised (mishap on 2026-09-16)
  planing      watching    4.5 h    0 h         0 h    briefing on planer; 12 h supervised
  dovetails    watching    0 h      0 h         0 h    2 h watching, 8 h supervised; mastery of ripping, planing

  machine    level       for      briefing
  table saw  supervised  ripping  lapses on 2027-03-17
  planer     watching    planing  needed
