# Reviews

## 2027-01-07, at a5f722f: no bug found

### What was tried
- **12,000 generated workshops**, of up to 11 apprentices, through the built command. `status`,
  `exam` and `roster` agreed with a separate model that searches every roster. They had corrections,
  mishaps, briefings on a mishap's day, month ends, school, absence, `--on` and `for`.
- **500 days of 30 apprentices and up to 30 jobs**, a quarter with many ties, each with 7 numbers of
  supervisors. None panicked, every name was kept or the file refused, and more supervisors never
  placed fewer. The slowest took 0.05 s. With 3.5 years of reports and 600 mishaps, one took 1.4 s.
- **Odd files:** repeated, misspelled and null fields, a byte order mark, CRLF, Latin-1, a line cut
  short, two lines run together, a journal pasted twice, names in other scripts, the years 0 and
  9999, and the largest numbers. Each was read correctly or refused. Pipes, a link, a full disk and
  other time zones behaved too.
- **The library**, from another project: jobs built in code, with `for` and with repeated names,
  too few supervisors, and a past day.

### For the owner to decide
None of these breaks a written rule, but each could hurt. They were seen with example/ and
`--as-of 2026-09-28`, and the most serious come first.
1. **A mishap that leaves out `machine` cancels no briefing.** Add a skill "grooving" on the table
   saw that needs no hours, and a ripping mishap for Lena with no `machine`. She may groove alone on
   that saw the next day. With the field she only watches. You settled this rule, but the field is
   easy to forget. Should it be required when the skill uses a machine?
2. **A journal that has lost its last lines is accepted.** Keep only the first 9, and Jörg's mishap
   is gone, so he may cut the shelves alone. An empty journal gives an empty roster. Nothing in the
   file shows that lines are missing.
3. **An exam can't be moved by adding a line.** A second enrollment is refused. After a failed or
   postponed exam the apprentice drops off the roster without a word, even from a job that names
   them, until the first line is edited. With `--as-of 2027-06-20` the roster is empty.
4. **An absence can't be shortened by adding a line.** Lena is absent through 2026-10-09, and a second
   line says through 2026-09-28. She's still absent on the 29th. Those days also excuse her reports.
5. **What a mishap costs depends on when you sign.** Give Lena a ripping mishap on 2026-09-14, the
   day that her first report is signed. Below the signature it leaves her supervised. Above it, she
   only watches, and needs 16 hours to recover rather than 8.
6. **A mishap that is typed in twice costs two stages.** Lena falls from alone to watching, and
   `jobs` shows just one mishap.
7. **The open questions about `for`** are as NOTES.md describes them. A job for someone who's absent
   is open to all, and the roster doesn't say that it was meant for them. Two jobs for one person,
   or too few supervisors for the named, give no roster for anyone.
