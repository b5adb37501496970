{"date": "2026-09-07", "apprentice": "Lena", "event": "enrollment", "exam": "2027-06-14"}
{"date": "2026-09-07", "apprentice": "Lena", "event": "briefing", "machine": "table saw"}
{"date": "2026-09-07", "apprentice": "Jörg", "event": "enrollment", "exam": "2027-06-14"}
{"date": "2026-09-07", "apprentice": "Jörg", "event": "briefing", "machine": "table saw"}
{"date": "2026-09-07", "apprentice": "Lena", "event": "briefing", "machine": "planer"}
{"date": "2026-09-11", "apprentice": "Lena", "event": "report", "week": "2026-09-07", "entries": [{"day": "2026-09-07", "skill": "marking out", "mode": "supervised", "hours": 8}, {"day": "2026-09-08", "skill": "marking out", "mode": "supervised", "hours": 8}, {"day": "2026-09-09", "skill": "ripping", "mode": "supervised", "hours": 8}, {"day": "2026-09-10", "skill": "ripping", "mode": "supervised", "hours": 8}, {"day": "2026-09-11", "skill": "planing", "mode": "watching", "hours": 4.5}]}
{"date": "2026-09-14", "apprentice": "Lena", "event": "signature", "week": "2026-09-07"}
{"date": "2026-09-11", "apprentice": "Jörg", "event": "report", "week": "2026-09-07", "entries": [{"day": "2026-09-07", "skill": "marking out", "mode": "supervised", "hours": 8}, {"day": "2026-09-08", "skill": "marking out", "mode": "supervised", "hours": 8}, {"day": "2026-09-09", "skill": "ripping", "mode": "supervised", "hours": 8}, {"day": "2026-09-10", "skill": "ripping", "mode": "supervised", "hours": 8}, {"day": "2026-09-11", "skill": "planing", "mode": "watching", "hours": 4.5}]}
{"date": "2026-09-14", "apprentice": "Jörg", "event": "signature", "week": "2026-09-07"}
{"date": "2026-09-16", "apprentice": "Jörg", "event": "mishap", "skill": "ripping", "machine": "table saw", "note": "kickback, no riving knife"}
{"date": "2026-09-17", "apprentice": "Jörg", "event": "briefing", "machine": "table saw"}
{"date": "2026-09-18", "apprentice": "Lena", "event": "report", "week": "2026-09-14", "entries": [{"day": "2026-09-14", "skill": "planing", "mode": "supervised", "hours": 7.5}, {"day": "2026-09-15", "skill": "dovetails", "mode": "watching", "hours": 2}, {"day": "2026-09-16", "skill": "dovetails", "mode": "supervised", "hours": 8}, {"day": "2026-09-17", "skill": "marking out", "mode": "alone", "hours": 6}]}
{"date": "2026-09-18", "apprentice": "Jörg", "event": "report", "week": "2026-09-14", "entries": [{"day": "2026-09-17", "skill": "ripping", "mode": "supervised", "hours": 8}]}
{"date": "2026-09-21", "apprentice": "Lena", "event": "signature", "week": "2026-09-14"}
{"date": "2026-09-21", "apprentice": "Jörg", "event": "school", "from": "2026-10-05", "through": "2026-10-16"}
