// How urgently an apprentice needs practice, which decides who chooses first.
import ../exam { MissingPractice, Outlook }

// The hours that the exam still needs, and the days that are left for them. The hours are in
// hundredths, since a plan's may add up to more than `Hours` can hold.
pub data Need { hundredths: i128, workshop_days: Size }

internal fn of(outlook: Outlook) -> Need {
  Need {
    hundredths: outlook.missing_practice.sum(all_hundredths),
    workshop_days: outlook.workshop_days,
  }
}

// Compares the hours per day exactly. With no days left, they're all due on one.
internal fn is_above(need: Need, other: Need) -> Bool {
  need.hundredths * max(other.workshop_days, 1) > other.hundredths * max(need.workshop_days, 1)
}

internal fn all_hundredths(left: MissingPractice) -> i128 {
  i128(left.practice.watching.units) + left.practice.supervised.units + left.hands_on.units
}
