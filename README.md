# wages

Turns a contract's pay rules and a month's clock times into a payslip that a worker can check.
It's a Stet library for a payroll service in Go.
