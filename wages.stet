// Turns a contract's pay rules and a month's clock times into a payslip that a worker can check.

import ./core/clock

pub type ClockTime = clock.ClockTime
