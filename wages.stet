// Turns a contract's pay rules and a month's clock times into a payslip that a worker can check.

import time { Date, YearMonth }
import ./core/compiler
import ./core/earnings { TooLarge }
import ./core/payslips { Payslip, StartsTooLate, Timesheet }
import ./core/shifts { BadShift }
import ./core/terms { Terms }

// A compiled contract. It never changes, so any number of callers can share one.
pub type Contract { terms: Terms }

// Compiles a contract's text, or says which line is wrong and why.
export fn compile(source: Str) -> Contract fails compiler.BadContract {
  Contract { terms: compiler.compile(source) }
}

// Returns the date from which the month's timesheet has to be complete. That's the day before the
// 1st, or with weekly overtime, the start of the 1st's week if that's earlier.
export fn Contract.needed_from(self, month: YearMonth) -> Date {
  payslips.needed_from(@terms, month)
}

// Works out one worker's pay for one month.
export fn Contract.payslip(self, sheet: Timesheet) -> Payslip
    fails BadShift | StartsTooLate | TooLarge {
  payslips.make(@terms, sheet)
}
