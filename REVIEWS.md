# Reviews

## 2027-01-07, at a5f722f: no bug found

### What was tried
- **12,000 generated workshops**, of up to 11 apprentices, through the built command. `status`,
  `exam` and `roster` agreed with a separate model that searches every roster. They had corrections,
  mishaps, briefings on a mishap's day, month ends, school, absence, `--on` and `for`.
- **500 days of 30 apprentices and up to 30 jobs**, a quarter with many ties, each with 7 numbers of
  supervisors. None panicked, every name was kept or the file refused, and more supervisors never
  placed fewer. The slowest took 0.05 s. With 3.5 years of reports and 600 mishaps, one took 1.4 s.
- **Odd files:** repeated, misspelled and null fields, a byte order mark, CRLF, Latin-1, a line cut
  short, two lines run together, a journal pasted twice, names in other scripts, the years 0 and
  9999, and the largest numbers. Each was read correctly or refused. Pipes, a link, a full disk and
  other time zones behaved too.
- **The library**, from another project: jobs built in code, with `for` and with repeated names,
  too few supervisors, and a past day.

### For the owner to decide
None of these breaks a written rule, but each could hurt. They were seen with example/ and
`--as-of 2026-09-28`, and the most serious come first.
1. **A mishap that leaves out `machine` cancels no briefing.** Add a skill "grooving" on the table
   saw that needs no hours, and a ripping mishap for Lena with no `machine`. She may groove alone on
   that saw the next day. With the field she only watches. You settled this rule, but the field is
   easy to forget. Should it be required when the skill uses a machine?
2. **A journal that has lost its last lines is accepted.** Keep only the first 9, and Jörg's mishap
   is gone, so he may cut the shelves alone. An empty journal gives an empty roster. Nothing in the
   file shows that lines are missing.
3. **An exam can't be moved by adding a line.** A second enrollment is refused. After a failed or
   postponed exam the apprentice drops off the roster without a word, even from a job that names
   them, until the first line is edited. With `--as-of 2027-06-20` the roster is empty.
4. **An absence can't be shortened by adding a line.** Lena is absent through 2026-10-09, and a second
   line says through 2026-09-28. She's still absent on the 29th. Those days also excuse her reports.
5. **What a mishap costs depends on when you sign.** Give Lena a ripping mishap on 2026-09-14, the
   day that her first report is signed. Below the signature it leaves her supervised. Above it, she
   only watches, and needs 16 hours to recover rather than 8.
6. **A mishap that is typed in twice costs two stages.** Lena falls from alone to watching, and
   `jobs` shows just one mishap.
7. **The open questions about `for`** are as NOTES.md describes them. A job for someone who's absent
   is open to all, and the roster doesn't say that it was meant for them. Two jobs for one person,
   or too few supervisors for the named, give no roster for anyone.

## 2027-01-07, second review, at 13ad6a4: no bug found

### What was tried
All of it went through the built command. The library wasn't called from another project again.
- **Who gets which job on a large day.** For 1,000 days of 21 to 45 apprentices and up to 40 jobs,
  with many ties and some names, a separate search started from what `jobs` and `exam` print. It gave
  the same 909 rosters, row for row, and the same 91 refusals.
- **Doing what `exam` asks.** For 2,000 apprentices with up to six mishaps each, signing just the
  listed hours made them ready. With 0.01 h less of supervised or hands-on work, it never did. With
  less watching it sometimes did, but only because supervised hours may stand in for watching.
- **Changing one thing.** None of 12,000 lines added at the end changed a skill's signed hours, and
  no added mishap raised a level. `--as-of` gave the same `exam` as leaving out the later lines, and
  the order of the plan's skills changed no level.
- **Following the roster** every day for a training year, in six small workshops. See point 1.
- **Odd input:** other ways to write hours and dates, fields that belong to another event, an event
  quoted in a note, a 5 MB note, UTF-16, a tail of zero bytes, a skill that requires itself, and
  `-` or a folder for a file. Each was read correctly or refused.
- **Size.** A 27 MB journal, of 120 apprentices over 30 years, took about a second at most. So did
  1,000 skills, and 2,000 jobs. With 30 exams in the year 9999 and school each week, it took 10 s.

### For the owner to decide
These are in addition to the seven above. None breaks a written rule, and the most serious come
first. They start from example/, with `--as-of 2026-09-28` unless another day is given.
1. **The roster can keep everyone off a machine until the exam.** Take out Jörg's school block, keep
   the briefings current, and offer "Plane the boards" (planing) and "Cut dovetails" (2 places) each
   day, with one supervisor. One to one at the planer would leave the other without a job, so both
   cut dovetails on all 185 days, long after that's worth nothing to them. Planing stays open, and
   neither ever masters it. `for` gets around this, but the roster doesn't say that it's needed.
2. **Hours that can't have been allowed make up for a mishap.** Sign Jörg's second report, and move
   his new briefing from 2026-09-17 to the 28th. He may rip alone the next day, on 8 hours from a day
   when he could only watch. So he may if he was absent on the 17th. You settled that all signed
   hours count. Would you want a warning?
3. **A second report for a week silently drops the first.** Lena hands in 8 hours of planing for the
   week of 2026-09-21, and then a report with only Saturday's dovetails. Once the week is signed the
   planing is gone, and with it her clearance to plane alone. If the week was signed first, the
   Saturday is refused.
4. **Changing the plan judges old mishaps anew.** Sign Jörg's second report, and he rips alone again.
   Now raise marking out's `supervised_hours` to 13, and sign one more hour of it for him. He needs 8
   more hours of supervised ripping, since his mishap now counts as a fall to watching.
5. **A machine can't be retired or renamed in the plan alone.** If no skill uses the planer, the plan
   is refused. If it's taken out or renamed, the journal is refused at its first briefing. That
   pushes you to edit old lines, and an edit is never noticed: change Lena's signed 7.5 hours of
   planing to 12, and she planes alone.
6. **The roster doesn't say that a briefing has lapsed.** With `--as-of 2027-03-08`, two supervisors
   and just the shelves, with 2 places, Lena has "no job" beside an open place. She only lacks a new
   briefing on the saw, which `jobs` does show.
7. **`--as-of` hides a mishap whose year is mistyped.** Date Jörg's in 2027, and he may cut the
   shelves alone. Without `--as-of`, that journal is refused.
