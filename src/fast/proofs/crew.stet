// How a crew's packed steps and times stand for a routine's steps and cycles.

part of crew

spec fn is_timetable(starts: [i16], steps: [Step]) -> Bool {
  starts.size == steps.size + 1
    and steps.size <= 256
    and (every at, start in starts { 0 <= start <= at * routine.longest_step })
    and every at, step in steps { starts[at + 1] == starts[at] + step.cycles }
}

// It's due at the step's lead, and each way out of it keeps the cycles that are left.
spec fn Op.packs(self, step: Step, at: Int, starts: [i16]) -> Bool {
  0 <= at < starts.size - 1
    and @next < starts.size - 1
    and @target < starts.size - 1
    and @due == starts[at] + step.lead
    and @end == starts[at + 1]
    and @next_shift == starts[@next] - @end
    and @target_shift == starts[@target] - @end
    and @table == max(step.table - 1, 0) * 256
    and if @kind < waits {
      not step.waits()
        and (@kind & looks_up != 0) == (step.table != 0)
        and (@kind & may_leap != 0 or @next == at + 1)
    } else {
      step.head is not none and (@kind != waits or step.waits())
    }
}

spec fn Place.balance(self, starts: [i16]) -> Int {
  require @at < starts.size

  @deadline - starts[@at]
}

spec fn Member.account(self) -> Account {
  Account { log: @log, balance: @place.balance(@starts), needs: @steps[@place.at].lead }
}
