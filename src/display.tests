test hours_of {
  0                         => "0 h"
  5                         => "0.05 h"
  50                        => "0.5 h"
  10_000                    => "100 h"
  123_456                   => "1234.56 h"
  i128(Int.max_value()) * 2 => "184467440737095516.14 h"
}

test "hours are written as the library's decimals are, without trailing zeros" (
  amount: plan.PlannedHours,
) {
  expect hours(amount) == "{amount.text().without_trailing_zeros()} h"
}
