Lena, exam on 2027-06-14: not ready, 184 workshop days left
  ripping             14 h hands-on
  planing             4.5 h supervised, then 18 h hands-on
  dovetails           32 h hands-on
  table saw           a briefing that is current at the exam
  week of 2026-09-21  the report

Jörg, exam on 2027-06-14: not ready, 174 workshop days left
  marking out         4 h hands-on
  ripping             8 h supervised (mishap on 2026-09-16), then 6 h hands-on
  planing             12 h supervised, then 18 h hands-on
  dovetails           2 h watching, 8 h supervised, then 32 h hands-on
  table saw           a briefing that is current at the exam
  planer              a briefing that is current at the exam
  week of 2026-09-14  the master's signature
  week of 2026-09-21  the report
