import ./fixtures { day, entry }

test "hours count once their report is signed, each for its own skill" {
  var book = ReportBook.new()
  book.hand_in(day(0), [
    entry(0, "sawing", :watching, 1.5),
    entry(0, "gluing", :supervised, 6),
    entry(6, "sawing", :alone, 2),
  ])
  expect book.tally("sawing") == Tally {}

  book.sign(day(4))
  expect book.tally("sawing") == Tally { watching: 1.5, alone: 2 }
  expect book.tally("gluing") == Tally { supervised: 6 }
  expect book.tally("sawing", after: day(0)) == Tally { alone: 2 }
}

test "a corrected report replaces the draft, and a signed one is final" {
  var book = ReportBook.new()
  expect book.sign(day(0)) fails :not_handed_in(day(0))
  book.hand_in(day(0), [entry(0, "sawing", :watching, 8)])
  book.hand_in(day(3), [entry(0, "gluing", :watching, 8)])
  book.sign(day(0))

  expect book.sign(day(1)) fails :already_signed(day(0))
  expect book.hand_in(day(6), []) fails :already_signed(day(0))
  expect book.tally("sawing") == Tally {}
  expect book.tally("gluing") == Tally { watching: 8 }
}

test "a report can't hold another week's day" {
  stray = each(-1, 7)
  var book = ReportBook.new()
  expect book.hand_in(day(0), [entry(stray, "sawing", :alone, 1)]) fails :outside_week(
    day(stray),
    day(0),
  )
}

test "a day's hours are shared between its skills" {
  var book = ReportBook.new()
  sawing = entry(1, "sawing", :alone, 12)
  book.hand_in(day(0), [sawing, entry(1, "gluing", :alone, 12), entry(2, "gluing", :alone, 1)])
  expect book.hand_in(day(0), [sawing, entry(1, "gluing", :alone, 12.01)]) fails :day_too_long(
    day(1)
  )
}
