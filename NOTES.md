# Notes

## Open questions about the spec
None.

## Rules that must always hold
1. Every minute I worked is paid once, in its workday's month and under one base category. That holds
   whenever my workday begins, and wherever my first and last dates lie, so long as they're in order.
   Daily and weekly overtime never count the same minute twice.
2. I'm never paid the ordinary rate beyond the workday's or the week's limit, on my rest day, or for
   work on a public holiday that my contract has a rate for.
3. My deductions never add up to more than the cap.
4. Nothing is taken from me under a category that my contract forbids or doesn't allow.
5. If my clock-out is missing, the payslip says so, and I'm not marked absent for its workday, nor
   for the next if the contract's day would have run into it.
6. I can check my payslip: each amount follows from the numbers and the clause on its line, and
   the lines add up to the totals.
7. The rules that I'm paid by are those of my contract's text, with none left out.
8. If my timesheet is valid, I get a payslip.
9. A line that I struck out with a mark such as // or -- is never in force.
10. I can tell from this payslip alone where each week's overtime begins.
11. I'm paid off for a date at most once, and only for what my work left short of a day.
12. A holiday or leave never makes me absent.
13. No step of leave pays more days than its clause gives, counting those already used.
14. I'm never marked absent, given a day off or charged a day of leave before my first date or after
    my last.
15. A timesheet with neither date gets the payslip that it got before there were such dates.
16. I can tell from the printed payslip alone which workday each stretch belongs to.
17. If I'm paid for a workday outside my first and last dates, my payslip flags it.

## Other rules
- Every minute of a workday counts toward its daily limit. Only ordinary minutes count toward the
  weekly limit.
- When categories pay the same, holiday work comes first, then the rest day, then daily overtime, and
  then weekly.
- Night is not a base category. Its premium is a share of the ordinary rate, added on top.
- A contract is refused if overtime, a rest day or holiday work pays under 100%, if two clauses settle
  the same thing, or if it allows deductions without a cap.
- A step of leave is written with `days` even if it has one, as in `for 1 days`.
- A contract's lines end with LF or CR LF. Any other line break within a line is refused, even in a
  comment.
- A clause's number is whatever comes before its first colon and space. A digit is a decimal one, so
  a number can't begin with a sign such as Ⅳ or ①. Nor can it begin with the Arabic tatweel (ـ,
  U+0640), which Unicode counts as a letter, but is typed as a dash.
- Any of Unicode's spaces separates the words of a clause's number, and a word counts only if some of
  it is visible.
- Each line of pay is rounded once, to the nearest unit, with a half going to the worker.
- The line for holidays off comes before those for leave, wherever its clause is in the contract. Two
  steps that pay the same still have a line each.
- The cap is a share of the month's gross pay, time off and allowances included, and is rounded down.
- Deductions are taken in the order asked, as far as they fit. The rest is shown and not taken, and
  carrying it to another month is up to the Go service.
- Breaks are unpaid only if the worker clocks out for them.
- An estimate runs from the clock-in until its workday's shifts come to the contract's length, or
  until the next clock-in. It counts toward overtime, and is flagged even if it has no minutes.
- A timesheet has to be complete from the day before the 1st, or from the start of the 1st's week if
  that's earlier. Shifts in those days are flagged too, since they can change this month's pay, and
  so is an earlier one that's clocked as running into the 1st's workday.
- A shift of over 24 hours is paid as clocked, and flagged.
- A timesheet is refused if two shifts overlap or have the same clock-in, if a clock-out isn't after
  its clock-in, or if a shift is longer than 31 days.
- Leave is checked after the shifts, and its kinds before its dates. An unknown kind is refused even if
  it has no dates, and a date under two kinds even if it's a rest day, a holiday, or outside the first
  and last dates.
- The first and last dates are checked after everything else, even the size of the pay.
- A workday from the first date to the last is an absence if it has no clock-in, no earlier work runs
  past its beginning, and its date isn't a rest day, excused, a holiday or on leave. For this, a shift
  with no clock-out lasts the contract's whole day, or until the next clock-in, even if it's paid for
  less. Only a workday with a clock-in is present, and earns a daily allowance.
- Work that runs on from an earlier workday doesn't shorten a day off, however long its shift is.
- Nothing comes before 1 January 0000. So its workday also has that date's earlier hours, and a week
  that began earlier is shown as from that date.
- A monthly allowance is paid in full, however little of the month was worked, so long as one of its
  workdays is within the first and last dates.
- Names of allowances, deductions and kinds of leave have only lower-case letters, digits and
  underscores, and a timesheet has to match them exactly.
- The Go caller refuses a record with an unknown or repeated key, or with anything after it. It prints
  control characters and direction marks in a name, a category or a clause as spaces.
- The Go caller refuses a record in which a `UsedBefore` or a deduction's `Amount` is left out or null,
  even for leave with no dates, and names the key. A written 0 is accepted.
