# wages

This library turns a contract's pay rules and a month's clock times into a payslip that a worker can
check. It labels every worked stretch as ordinary, daily overtime, weekly overtime, rest day or holiday
work, pays holidays and leave, and returns itemized pay with the clause behind each line.

It's written in Stet, for a wage office's payroll service in Go. It sees no names, reads no files and
moves no money. Its results are codes and numbers, so the service chooses the language.

It's [proved](#whats-proved) that a payslip pays each worked minute under one base category, keeps
deductions within the cap and the allowed categories, and flags a missing clock-out without making its
workday an absence. The Go code is [only tested](#whats-only-tested). Before you pay anybody, read the
[limits that can cost somebody money](#limits-that-can-cost-somebody-money).

## Get a payslip
You need Go 1.24, and no cgo. From this folder, build the Go package and start a module that uses it:

    stet release --lib go wages.stet -o dist/go
    mkdir dist/example
    cd dist/example
    go mod init example
    go mod edit -require stet/wages@v0.0.0 -replace stet/wages=../go

Save this program there as main.go. It pays one ten-hour shift, and deducts an advance.

```go
package main

import (
	"fmt"
	"log"

	"stet/wages"
)

const source = `1: wages are in AED with 2 decimals
2: pay 12.00 an hour
3: a missing clock-out makes the day up to 8:00
4: overtime after 8:00 a day pays 125%
5: deductions take at most 10% of gross pay
6: may deduct advance`

func main() {
	contract, err := wages.Compile(source) // Goroutines can share it.
	if err != nil {
		log.Fatal(err) // A wages.BadContract has the line and the mistake.
	}
	defer contract.Close()

	day := wages.TimeDate{Year: 2027, Month: 1, Day: 4}
	slip, err := contract.Payslip(wages.Timesheet{
		Month:        wages.TimeYearMonth{Year: 2027, Month: 1},
		CompleteFrom: wages.TimeDate{Year: 2026, Month: 12, Day: 31}, // No shift since is left out.
		Shifts: []wages.Shift{{
			ClockIn:  wages.ClockTime{Date: day, Hour: 6},
			ClockOut: &wages.ClockTime{Date: day, Hour: 16}, // Or nil, if it's missing.
		}},
		Deductions: []wages.Request{{Category: "advance", Amount: 2000}},
	})
	if err != nil {
		log.Fatal(err)
	}
	for _, line := range slip.Earnings {
		fmt.Printf("%d by clause %s: %s\n", line.Amount, line.Clause.Reference, line.Clause.Text)
	}
	fmt.Printf("gross %d, deducted %d, net %d\n", slip.Gross, slip.Deducted, slip.Net)
}
```

Then `go run .` prints the pay in fils. The cap lets only 12.60 of the 20.00 be deducted.

```text
9600 by clause 2: pay 12.00 an hour
3000 by clause 4: overtime after 8:00 a day pays 125%
gross 12600, deducted 1260, net 11340
```

The small caller in hosts/go reads a worker's record and prints a whole payslip. In that folder,
`go test .` runs its tests, and `go run . sample/contract.txt sample/january.json` prints
[this one](hosts/go/sample/payslip.txt). Other samples have
[holidays and leave](hosts/go/sample/leave/payslip.txt), and
[a worker who joins in mid-month](hosts/go/sample/joiner/payslip.txt).

### What to pass
- Amounts are in the currency's smallest unit, and times are on the site's own clock.
- Pass every shift from the date that `contract.NeededFrom(month)` returns, and any earlier one that
  was clocked out on or after it. The month's first week and first night may begin in the month
  before. Only the shifts of the month's workdays are paid.
- A month's timesheet runs until the workday begins on the next 1st. If that's at 12:00, January
  needs every shift that was clocked in before 12:00 on 1 February.
- Pass the next month's first shift too if you have it. Without it, an estimate on the last night can
  run into that shift. Both months would pay for those minutes, and the week that they share could
  pass its limit. Neither payslip is refused, and both flag the estimate for the office to settle.
- In `Holidays`, pass every public holiday from `NeededFrom` to the month's last date, or to the date on
  which its last shift ends if that's later. A shift with no clock-out may last a day. Holidays before
  the 1st change the first week's count, and those after the month's end price its last night. More do
  no harm, so it's simplest to give every worker and every month the same calendar.
- In `Employment`, pass the worker's `FirstDate` and `LastDate`, or leave either nil. Excusing the other
  dates isn't the same, since a holiday that's only excused is still paid. A new worker's timesheet
  still has to be complete from `NeededFrom`, even if it has no shifts that early.
- In `Leave`, pass each kind once, with its `Dates` and the days `UsedBefore` this month. That's the
  `After` in last month's `slip.LeaveUsed`, until you decide that the count restarts. It can restart
  only on a 1st, since a timesheet has one count for each kind. A date that's repeated in a list counts
  once.
- The library can't tell a missing `UsedBefore` or `Amount` from 0. So refuse a record that lacks one as
  you read it, as hosts/go/main.go does. It names a key that's left out or null, even for leave with no
  dates, and accepts a written 0.

`Payslip` fails with a `BadShift`, `BadLeave`, `StartsTooLate`, `TooLarge` or `BadEmployment`, and with
`ErrInvalidArgument` for a value such as 30 February, a negative deduction, or a count of days used
that's negative or over 2^56.

### What to show
A worker needs more than the earnings, deductions and stretches to check a payslip.

- Show the dates in `slip.Employment`, which are those that were given, under the heading.
- Show `slip.DaysOff` and `slip.LeaveUsed` with `slip.DayOff`, which is the clause that gives a day off
  its length, or nil.
- Show `slip.Workday` and `slip.FirstWeek` above the hours, unless they're nil. `FirstWeek` is there if
  the contract has weekly overtime and the 1st's week began earlier. It has that week's first date, the
  ordinary minutes of its workdays before the 1st, estimates included, and the weekly clause.
- Name the `Workday` of each stretch that's on another date, whether or not the contract has a workday
  clause. The times alone don't show which day and week it counts toward.
- Show `slip.Flags` to the office. The pay may change once they're settled.

## Limits that can cost somebody money
- A clock-in just before the workday begins can lose a holiday's pay, or have it paid as both work and a
  day off, since the whole shift belongs to the workday before.
- Holiday work doesn't count toward the weekly limit, since only ordinary minutes do. So a holiday can
  take away that week's overtime.
- A part day of leave uses a whole day. That can lower the month's pay, by moving a later day into a
  step that pays less.
- Leave is paid and used on dates that one long shift runs through, since work that runs on from an
  earlier workday never shortens a day off.
- A shift of up to 24 hours isn't flagged as long, even if the next morning's swipe closed it. A longer
  one is flagged, but both are paid as clocked.
- If a shift was longer than the contract's day and its clock-out is missing, the next day can be an
  absence.
- Leave that's dated in the wrong month is ignored without a word, so the date that was meant can be an
  absence.
- Unpaid leave keeps the attendance allowance, even for a whole month.

## Write a contract
Each line is one clause: its number, a colon, a space and a rule. The number's first visible character
has to be a letter or a digit of any script, `(` or `§`. Two clauses may share a number. Only # begins
a comment, so a contract with a line that's struck out by another mark, such as // or --, is refused.

The number is all that comes before the line's first colon and space. It has three words at most, and
any # in it is followed at once by a digit of any script, as in `Annex 2 (b)` or `Clause #9`. Otherwise
the contract is refused, since a mistyped colon may have left a rule or a comment there. Give each
comment a line of its own.

**A letter or `(deleted)` doesn't strike a line out.** `x 9: may deduct fine` and
`(deleted) 9: may deduct fine` are in force, since a number may begin that way. So is a line that
begins with a letter that looks like a dash, such as 一. Remove the line, or begin it with #.

These are all the rules, and a contract needs the first three. The currency comes before any amount.

    1: wages are in AED with 2 decimals
    2.1: pay 12.50 an hour
    2.2: a missing clock-out makes the day up to 8:00
    2.3: the workday begins at 04:00
    3.1: overtime after 8:00 a day pays 125%
    3.2: overtime after 45:00 a week from saturday pays 125%
    4.1: rest day friday, saturday pays 150%
    4.2: night from 22:00 to 04:00 adds 25%
    5.1: allowance housing is 400.00 a month
    5.2: allowance meals is 15.00 a day present
    5.3: allowance attendance is 100.00 a month without absence
    6.1: deductions take at most 10% of gross pay
    6.2: may deduct advance, damage
    6.3: never deduct recruitment, visa
    7.1: a day off counts as 8:00
    7.2: work on a public holiday pays 200%
    7.3: leave annual pays 100%
    7.4: leave sick pays 100% for 15 days then 50% for 30 days

The names of allowances, deductions and leave are yours to choose. A deduction that no clause allows
is never taken. [NOTES.md](NOTES.md) has the finer rules.

A date's workday runs from the contract's time on that date until that time on the next, or from
midnight to midnight without the clause. A whole shift belongs to the workday that has its clock-in,
and a clock-in at exactly that time is in the new one. Overtime, estimates, flags, the dates present,
absent and excused, and the month that pays all go by the workday. The rest-day and holiday rates
and the night premium go by the clock. The payslip carries the clause, as `Workday`.

- Choose a time when nobody is at work, such as 12:00 for a night crew. Otherwise a break can split
  one day's work between two workdays.
- Changing the time between months can leave a shift on that 1st in both months, or in neither.

There are no monthly salaries or shorter Ramadan hours, and a contract can't change within a month.
For a clock-out with no clock-in, the office has to supply one.

### Holidays and leave
Clauses like 7.2 to 7.4 need one like 7.1, anywhere in the contract. Its length is 0:01 to 24:00, and
holiday work pays at least 100%. A kind of leave has any number of steps, and each pays 0% to 100% for
1 to 366 days. Only the last may omit its days, and then it never ends. If it ends, later days make one
more step, at 0%.

A day off is a workday of the month that's dated on a holiday or on leave, but not on a rest day,
nor outside the worker's first and last dates.

- It has 7.1's length, less the minutes of that workday's shifts, estimates included. If that leaves
  none, it isn't a day off.
- A holiday pays those minutes at 100%, under 7.1, and uses no leave. Any other day off uses one whole
  day of its kind, however short it is, in date order, and pays that step's percentage.
- Time off is part of the gross pay, but it isn't work. It counts toward no overtime, and earns no night
  premium or day present.
- A date that's listed as a holiday or leave is never an absence, even if it's unpaid. Being excused too
  changes nothing. Without 7.2, a holiday is just an excused date.

### First and last dates
A timesheet may give the first date of employment, the last, both or neither. Each names a workday, and
is included. Either may lie outside the month.

- A workday outside those dates isn't an absence. A holiday or leave that's dated on one isn't a day
  off, and uses no leave, though the leave is still checked.
- **Such a workday earns nothing unless it has a shift.** That shift is paid like any other, with its
  day present. The payslip that pays it has a `FlagOutsideEmployment` with its clock-in, after any other
  flag of that shift, even if its estimate has no minutes. A shift that only runs on past the last date
  isn't flagged for that.
- Holiday work still goes by the clock, so a last night can run into a holiday after the last date.
- If the dates take in any of the month, monthly allowances are paid in full, the one for a month
  without absence too if it's earned.
- A month that's wholly outside the dates gets a payslip if any of its workdays has a shift, even one
  with no clock-out. It pays those shifts and their daily allowances, and takes deductions as usual. It
  lists both kinds of monthly allowance, but pays neither. So ask for that month too, if `OtherMonths`
  on a worker's first or last payslip has one of its shifts.
- A timesheet is refused if its last date is before its first, or else if its month is wholly outside
  the dates and has no shift. Any other refusal comes first.

## What's proved
The claims are in wages.stet, on `Compile`, `NeededFrom` and `Payslip`. None of those can panic, short
of running out of memory. core/promises.stet, core/months.stet and the files in core/ that end in
_claims spell the claims out.

**A compiled contract is its text.** Each line that isn't blank or a comment gives one clause, and there
are no others. Every amount, rate, time, day and name in a rule is what its clause's words say. No
contract compiles if a clause's number begins with a mark such as //, or if it has holidays or leave
without the length of a day off.

That covers the words after a line's first colon and space. The limits on the words and any # before
them are only tested, and three words pass for a number whatever they say. So
`never deduct fine: may deduct fine` allows the fine.

**A valid timesheet gets a payslip, and no other does.** It's valid if:

- It's complete from `NeededFrom`.
- Each clock-out is after its clock-in, by at most 31 days, and no shift begins with or during another.
- Each kind of leave is in the contract and is given once, and no date of the month is under two kinds.
- Its first and last dates are in order, and one of the month's workdays is within them or has a shift.
  A refusal of them gives the right reason.

A valid one can still fail with `TooLarge`, but only under a contract with a rate over 1,000%, or, in
the smallest unit, hourly pay over 10^9 or allowances that add up to over 10^15.

These hold on every payslip, whenever the workday begins and wherever the first and last dates lie:

- **Each minute is paid once.** The stretches have every clocked or estimated minute of the shifts that
  began in the month's workdays, and no others. Each minute is in one stretch, which has one base
  category. Each category's lines pay exactly its stretches' minutes.
- **Each minute has the right label.** It has the best paid category that covers it, and is ordinary
  only if none does. So overtime begins neither early nor late, counting the week's days before the
  1st, and no work on a rest day is ordinary. If the contract has a rate for holidays, work on a listed
  one is paid at least that. The night minutes are exactly those in the contract's window.
- **The payslip alone shows where weekly overtime begins.** Add up a week's ordinary minutes, starting
  from those in `FirstWeek` if it began last month. They never pass the weekly limit, and weekly
  overtime comes only once they reach it. `FirstWeek` and `Workday` are as described above.
- **The lines can be checked.** Each has the contract's rate and that rate's clause, and its amount is
  what its own numbers come to. The lines add up to the gross, and the net is that less the deductions.
- **The days off are those that are owed.** The payslip lists just the days that are described above,
  each with its kind, step, minutes and percentage, and counts the leave that they use. Holidays off have
  one line, and so does each step that's used, which pays exactly those days' minutes.
- **A date is paid off at most once,** and only for what its workday's shifts left short of a day.
- **No step of leave pays more days than its clause gives,** counting those that the timesheet says
  were already used.
- **A holiday or a date of leave is never an absence.**
- **Nobody is absent, off or charged a day of leave before their first date or after their last.** The
  payslip carries the dates that were given.
- **Each allowance is listed once,** and paid as often as the attendance earns it, but no monthly one is
  paid for a month that's wholly outside the dates. The days present and absent are exactly those that
  NOTES.md describes.
- **Deductions never pass the cap,** or what was asked for. Nothing is taken under a category that's
  forbidden or that no clause allows. The cap, rulings and clauses shown are the ones applied, and an
  allowed request is only cut if it doesn't fit in what the earlier ones left.
- **A missing clock-out is flagged.** So is a shift of over 24 hours. That covers the workdays from
  `NeededFrom` to the month's last, and any earlier shift that's clocked as running into the 1st's
  workday.
- **Work outside the first and last dates is flagged.** Each of the month's shifts on such a workday has
  one flag for that, which follows any other that it has. Nothing else is flagged.
- **A workday with a missing clock-out is never an absence.** Nor does it make another day one, if the
  shift really fitted in the contract's day.
- **A missing clock-out is paid by an estimate,** if its workday is in the month. That makes the workday
  up to the contract's length, and adds nothing to a day that's already full. It stops sooner only at
  the next clock-in, or the end of the year 9999.

These hold for two months' payslips under one contract:

- **No minute is paid in both,** if the earlier timesheet has the later month's first shift. For
  clocked minutes, it's also enough that the later timesheet has the earlier month's shifts that were
  clocked out on or after its 1st.
- **A week that they share keeps to one weekly limit,** if they have the same clocked and estimated
  minutes for its days before the 1st, and agree on which of those fall on a holiday. The later one's
  `FirstWeek` then has just the ordinary minutes that the earlier one paid in that week.

The claims and the code share a few helpers, so the proofs could miss a mistake in one. Those count a
clock time in minutes, which the model below tests, and recognize a comment or an invisible character.
Both also rely on Stet's calendar, on what it counts as a letter or a digit, and on how it splits a text
into lines and words.

## What's only tested
- Random contracts show that a well-formed one is accepted, and that a repeated clause or a mistyped
  colon is refused, even with a comment or another clause after it (tests/contracts.tests). Examples
  cover the other refusals, and the line and mistake that each names.
- The same file tests that any visible letter or digit of Unicode can begin a clause's number, apart
  from the Arabic tatweel (ـ, U+0640), which is typed as a dash. It also tests that only a digit can
  follow a # in a number, that an odd line break can't hide a clause, and that an invisible character
  can't make one of a comment.
- Random months show that settling a doubtful shift can't change a payslip that didn't flag it. They
  also show that the shifts and holidays under "What to pass" are enough: more can't change the pay, and
  with them two months agree on the days that they share (tests/months.tests).
- A separate minute-by-minute model checks which of two missing clock-outs on one day gets the minutes,
  that each category is rounded on a single line, the order of the lines, and the list of other months'
  shifts, on random contracts and months (tests/model.tests).
- Examples show which shift, kind or date a refused timesheet's error names, that `TooLarge` comes before
  `BadEmployment`, and that dates which take in the whole month give the same payslip as none. Random
  months show that the dates never change the stretches or the other flags (tests/employment.tests).
- Clock times are written and read back as text, such as `2027-01-05 06:00` (core/clock.tests).
- The proofs are about the Stet source. The tests in hosts/go cover the Go that's generated from it, the
  memory that compiling takes, and the caller, which reads the records and prints the payslip. They read
  each stretch's workday back from the printed payslips of random months. test/hosts.sh runs them, and
  the program on this page.

Overflow is checked on every call, and gives `TooLarge`. Nothing can check that the caller passed every
shift and holiday, or the true count of leave used.
