Jobs for 2026-09-29

Cut the shelves (marking out, ripping)
  Lena  alone
  Jörg  supervised  ripping needs 8 h supervised (mishap on 2026-09-16)

Build a drawer (planing, dovetails)
  Lena  supervised  planing needs 4.5 h supervised
                    dovetails needs mastery of planing
  Jörg  watching    planing needs briefing on planer; 12 h supervised
                    dovetails needs 2 h watching, 8 h supervised; mastery of ripping, planing
