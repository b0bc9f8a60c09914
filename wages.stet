// Turns a contract's pay rules and a month's clock times into a payslip that a worker can check.

import ./core/compiler
import ./core/terms { Terms }

// A compiled contract. It never changes, so any number of callers can share one.
pub type Contract { terms: Terms }

// Compiles a contract's text, or says which line is wrong and why.
export fn compile(source: Str) -> Contract fails compiler.BadContract {
  Contract { terms: compiler.compile(source) }
}
