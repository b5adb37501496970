// How signed hours lead from watching to supervised work to working alone.

pub module

import ./plan { Hours }
import ./reports { Level, Tally }

// Hours to be done: first by watching, and then under supervision.
pub data Practice { watching: Hours = 0, supervised: Hours = 0 }
  where watching >= 0 and supervised >= 0

// Returns the part of `needed` that is still to do. Supervised hours may stand in for watching, but
// then don't count as supervised too. Hours worked alone earn no stage, or working without
// clearance would earn it.
pub fn Practice.remaining_after(self, done: Tally) -> Practice {
  claim (result.watching == 0) == (done.watching + done.supervised >= @watching)
  claim (result.watching == 0 and result.supervised == 0) == is_enough(done, self)

  // What's missing is enough, and no smaller number of hours would be.
  claim done.supervised + result.supervised >= @supervised
  claim result.watching + result.supervised
    == max(max(@watching + @supervised - done.watching, @supervised) - done.supervised, 0)

  unwatched = max(@watching - done.watching, 0)
  stand_ins = min(done.supervised, unwatched)
  Practice {
    watching: unwatched - stand_ins,
    supervised: max(@supervised - (done.supervised - stand_ins), 0),
  }
}

pub spec fn is_enough(done: Tally, needed: Practice) -> Bool {
  done.supervised >= needed.supervised
    and done.watching + done.supervised >= needed.watching + needed.supervised
}

// Practice that makes up both this and `other`.
pub fn Practice.covering(self, other: Practice) -> Practice {
  Practice {
    watching: max(@watching, other.watching),
    supervised: max(@supervised, other.supervised),
  }
}

// The stage of someone who still has this practice to do.
pub fn Practice.stage(self) -> Level {
  if @watching > 0 { :watching } else if @supervised > 0 { :supervised } else { :alone }
}

pub fn stricter(a: Level, b: Level) -> Level {
  if Int(a) <= Int(b) { a } else { b }
}
