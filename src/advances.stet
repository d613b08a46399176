// Sets the final award against what the commission has already paid.
import ./money { Money }

// At most one of these is above zero.
pub data Balance {
  repayment: Money,  // The production owes this to the commission.
  still_due: Money,  // The commission owes this to the production.
}

pub fn balance(final_award: Money, advanced: Money) -> Balance {
  // The production ends up with exactly its award, and money moves only one way.
  claim advanced - result.repayment + result.still_due == final_award
  claim result.repayment == 0 or result.still_due == 0

  // It never gives back more than it got.
  claim result.repayment <= advanced

  if advanced > final_award {
    Balance { repayment: advanced - final_award, still_due: 0 }
  } else {
    Balance { repayment: 0, still_due: final_award - advanced }
  }
}

expect balance(100, 130) == Balance { repayment: 30, still_due: 0 }
expect balance(100, 40) == Balance { repayment: 0, still_due: 60 }
expect balance(100, 100) == Balance { repayment: 0, still_due: 0 }
expect balance(0, 130) == Balance { repayment: 130, still_due: 0 }
