const needed = Practice { watching: 2, supervised: 4 }

expect needed.remaining_after(Tally {}) == needed
expect needed.remaining_after(Tally { watching: 1.99 }).stage() == :watching
expect needed.remaining_after(Tally { watching: 2 }).stage() == :supervised
expect needed.remaining_after(Tally { watching: 2, supervised: 3.99 }).stage() == :supervised
expect needed.remaining_after(Tally { watching: 2, supervised: 4 }).stage() == :alone

test "no amount of watching or working alone replaces supervised work" {
  expect needed.remaining_after(Tally { watching: 99, alone: 99 }) == Practice { supervised: 4 }
}

test "a supervised hour stands in for watching, and is then used up" {
  expect needed.remaining_after(Tally { supervised: 1 }) == Practice { watching: 1, supervised: 4 }
  expect needed.remaining_after(Tally { supervised: 4 }) == Practice { supervised: 2 }
  expect needed.remaining_after(Tally { supervised: 6 }) == Practice {}
}
