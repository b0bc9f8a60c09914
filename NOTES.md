# Notes

## Open questions about the spec
None.

## Rules that must always hold
1. Every minute I worked is paid once, in its workday's month and under one base category. That holds
   whenever my workday begins, and wherever my first and last dates lie, so long as they're in order.
   Daily and weekly overtime never count the same minute twice.
2. I'm never paid the ordinary rate beyond the workday's or the week's limit, on my rest day, or for
   work on a public holiday that my contract has a rate for.
3. My deductions never add up to more than the cap.
4. Nothing is taken from me under a category that my contract forbids or doesn't allow.
5. If my clock-out is missing, the payslip says so, and I'm not marked absent for its workday, nor
   for the next if the contract's day would have run into it.
6. I can check my payslip: each amount follows from the numbers and the clause on its line, and
   the lines add up to the totals.
7. The rules that I'm paid by are those of my contract's text, with none left out. A line that I struck
   out with a mark such as // or -- is never in force.
8. If my timesheet is valid, I get a payslip.
9. I can tell from the printed payslip alone which workday each stretch belongs to, and where each
   week's overtime begins.
10. I'm paid off for a date at most once, and only for what my work left short of a day.
11. A holiday or leave never makes me absent.
12. No step of leave pays more days than its clause gives, counting those already used.
13. Before my first date or after my last, I'm never marked absent, given a day off or charged a day of
    leave. If I'm paid for such a workday, my payslip flags it.

## Other rules
### Contracts
- A contract is refused if overtime or a rest day pays under 100%, if two clauses settle the same thing,
  or if it allows deductions without a cap.
- A step of leave is written with `days` even if it has one, as in `for 1 days`.
- A contract's lines end with LF or CR LF. Any other line break within a line is refused, even in a
  comment.
- A digit is a decimal one, so a clause's number can't begin with a sign such as Ⅳ or ①.
- Any of Unicode's spaces separates the words of a clause's number, and a word counts only if some of
  it is visible.
- Names of allowances, deductions and kinds of leave have only lower-case letters, digits and
  underscores, and a timesheet has to match them exactly.

### Timesheets
- `NeededFrom` is the day before the 1st, or the start of the 1st's week if that's earlier.
- Leave is checked after the shifts, and its kinds before its dates. An unknown kind is refused even if
  it has no dates, and a date under two kinds even if it's a rest day or a holiday.

### Hours and attendance
- Every minute of a workday counts toward its daily limit.
- When categories pay the same, holiday work comes first, then the rest day, then daily overtime, and
  then weekly.
- Night is not a base category. Its premium is a share of the ordinary rate, added on top.
- Breaks are unpaid only if the worker clocks out for them.
- An estimate runs from the clock-in. It counts toward overtime, and is flagged even if it has no
  minutes.
- A workday from the first date to the last is an absence if it has no clock-in, no earlier work runs
  past its beginning, and its date isn't a rest day, excused, a holiday or on leave. For this, a shift
  with no clock-out lasts the contract's whole day, or until the next clock-in, even if it's paid for
  less. Only a workday with a clock-in is present, and earns a daily allowance.
- Nothing comes before 1 January 0000. So its workday also has that date's earlier hours, and a week
  that began earlier is shown as from that date.

### Pay and deductions
- Each line of pay is rounded once, to the nearest unit, with a half going to the worker.
- The line for holidays off comes before those for leave, wherever its clause is in the contract.
- The cap is a share of the month's gross pay, time off and allowances included, and is rounded down.
- Deductions are taken in the order asked, as far as they fit. The rest is shown and not taken, and
  carrying it to another month is up to the Go service.

### The Go caller
- It refuses a record with an unknown or repeated key, or with anything after it.
- It prints control characters and direction marks in a name, a category or a clause as spaces.
