# wages

Turns a contract's pay rules and a month's clock times into a payslip that a worker can check. It
labels every worked stretch as ordinary, daily overtime, weekly overtime or rest day, and returns
itemized pay with the clause behind each line.

It's a Stet library for a payroll service in Go. It sees no names, reads no files and moves no money.
Its results are codes and numbers, so the service chooses the language.

## Try it
Build the Go package, which needs Go 1.24 and no cgo, and run the small caller in hosts/go:

    stet release --lib go wages.stet -o dist/go
    cd hosts/go
    go run . sample/contract.txt sample/january.json
    go test .

That prints [this payslip](hosts/go/sample/payslip.txt).

## Write a contract
Each line is one clause: its number, a colon, a space and a rule. A line that begins with # is a
comment. These are all the rules, and a contract needs the first three. The currency comes before
any amount.

    1: wages are in AED with 2 decimals
    2.1: pay 12.50 an hour
    2.2: a missing clock-out makes the day up to 8:00
    3.1: overtime after 8:00 a day pays 125%
    3.2: overtime after 45:00 a week from saturday pays 125%
    4.1: rest day friday, saturday pays 150%
    4.2: night from 22:00 to 04:00 adds 25%
    5.1: allowance housing is 400.00 a month
    5.2: allowance meals is 15.00 a day present
    5.3: allowance attendance is 100.00 a month without absence
    6.1: deductions take at most 10% of gross pay
    6.2: may deduct advance, damage
    6.3: never deduct recruitment, visa

The names of allowances and deductions are yours to choose. A deduction that no clause allows is
never taken. [NOTES.md](NOTES.md) has the finer rules, and the questions for the owner.

## Call it from Go
In your go.mod, require `stet/wages` and replace it with the built folder, as hosts/go/go.mod does.

```go
contract, err := wages.Compile(source) // Goroutines can share it.
if err != nil {
	return err // A wages.BadContract has the line and the mistake.
}
defer contract.Close()

day := wages.TimeDate{Year: 2027, Month: 1, Day: 4}
slip, err := contract.Payslip(wages.Timesheet{
	Month:        wages.TimeYearMonth{Year: 2027, Month: 1},
	CompleteFrom: wages.TimeDate{Year: 2026, Month: 12, Day: 26},
	Shifts: []wages.Shift{{
		ClockIn:  wages.ClockTime{Date: day, Hour: 6},
		ClockOut: &wages.ClockTime{Date: day, Hour: 16}, // Or nil, if it's missing.
	}},
	Deductions: []wages.Request{{Category: "advance", Amount: 2000}},
})
if err != nil {
	return err
}
fmt.Println(slip.Gross, slip.Deducted, slip.Net) // 54625 2000 52625
```

- Amounts are in the currency's smallest unit, and times are on the site's own clock.
- Pass every shift from the date that `contract.NeededFrom(month)` returns, and any earlier one that
  was clocked out on or after it. The month's first week and first night may begin in the month
  before. Only shifts that began in the month are paid.
- Pass the next month's first shift too if you have it. Without it, an estimate on the last night can
  run into that shift, and both months would pay for those minutes.
- Show `slip.Flags` to the office. The pay may change once they're settled.
- `Payslip` fails with a `BadShift`, `StartsTooLate` or `TooLarge`, and with `ErrInvalidArgument` for
  a value such as 30 February or a negative deduction.

## What's proved
For every compiled contract and timesheet for which a payslip is returned:

- **Each minute is paid once.** Every clocked minute of a shift that began in the month is in
  exactly one stretch, which has one base category. Each category's lines pay exactly its
  stretches' minutes. Every stretch is from one of those shifts, and is within its clock times unless
  it's marked as estimated.
- **The ordinary rate has limits.** The payslip's ordinary minutes never pass the daily limit for
  one workday or the weekly limit for one week, and none is on a rest day.
- **The lines can be checked.** Each has the contract's rate and that rate's clause, and its amount is
  what its own numbers come to. The lines add up to the gross, and the net is that less the deductions.
- **Deductions never pass the cap,** or what was asked for. Nothing is taken under a category that's
  forbidden or that no clause allows.
- **A missing clock-out is flagged,** for each of the month's shifts that has one. A day with a
  clock-in counts as present, and is never an absence.

The claims are on `make` in core/payslips.stet. They share with the code its way of counting a clock
time in minutes and of looking up a rest day, and the model below tests those.

## What's only tested
- Against a separate minute-by-minute model, on random contracts and months: that overtime begins no
  earlier than it should, which premium category wins, which minutes are night, how the days before
  the 1st count toward its week, and how long an estimate is.
- By examples: reading a contract's text, which timesheets are refused, which other days are absences,
  how often an allowance is paid, and the ruling and clause that are shown for a deduction.
- The Go that's generated from the Stet source, and the caller. The proofs are about the source.

Overflow is checked on every call, and gives an error. Nothing can check that the caller passed every shift.
