// What becomes of a fused controller's cycles, in the terms that crews and squads are proved in.
// None of this is in a built program.

import ./routine { longest_step }

pub spec data Log {
  runs: Int = 0,
  spent: Int = 0,            // the cycles of all the steps that it has done
  has_waited: Bool = false,  // whether its last run ended in a wait
}

pub spec data Account {
  log: Log,
  balance: Int,  // the cycles that it has been given and not spent, or else has overspent
  needs: Int,    // the lead of the step that it's at
}

// Between ticks, a controller can't afford its next step, and owes for no more than its last.
pub spec fn Account.is_settled(self) -> Bool { -longest_step < @balance < @needs }

// It has run once more, on exactly these cycles. All of them are spent or carried over, unless it
// waited, which loses the rest.
pub spec fn Account.has_run(self, before: Account, cycles: Int) -> Bool {
  left = before.balance + cycles - (@log.spent - before.log.spent)
  @log.runs == before.log.runs + 1
    and @is_settled()
    and if @log.has_waited { left >= 0 and @balance == 0 } else { @balance == left }
}
