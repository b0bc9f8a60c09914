# Reviews

## 2027-01-08, at 6ce6ffc
**No bug found.** The gaps below follow from rules that README.md or NOTES.md already gives, but each
could cost somebody money.

### What was tried
All of it went through the Go package, from `stet build`.
- 4,000 random contracts and months, from the years 2 to 9998, against a newly written minute-by-minute
  model, with tied rates, missing clock-outs, holidays, leave, deductions, and first and last dates.
  All agreed: 3,052 were paid, and 948 refused for their dates.
- Struck-out, run-together and repeated clauses, odd characters, malformed times and records, the
  calendar's first and last minutes, and pay at the edge of 64 bits.
- A month of one-minute shifts in three orders, 200,000 old shifts, 100,000 deductions, and 20,000
  allowances or categories. The slowest took 1.1 s.
- 16 goroutines on one contract while it's closed, under the race detector.

### For the owner to decide
Worst first. The contract is hosts/go/sample/joiner/contract.txt, and the month is January 2027 unless
given.

1. **Worked hours can be on no payslip.** The last date is 31 December, and that night is clocked as
   18:00 to 00:00 and 01:00 to 06:00. December has no flag, and says that the second shift "belongs on
   another month's payslip". January is refused, since the dates take in none of it. So five hours,
   worth 99.00, are never paid. Moving the last date to 1 January pays 614.00, with a whole month's
   housing and attendance. A joiner can lose a shift too: with the workday beginning at 12:00, a first
   date of 1 February, and 06:00 to 14:00 that day, February pays no hours and January is refused.
   The ticket asks for the refusal, but SPEC.md and rule 1 of NOTES.md pay every worked minute. Should
   such a month pay its work, or its neighbor flag the shift?
2. **A mistyped line can lose a rule, or reverse one, without warning.** All before the first colon and
   space is the clause's number. With a 10% cap, `9. never deduct fine # was: may deduct fine` compiles,
   and a fine of 10.00 is taken. So it is with `9 # removed: may deduct fine`. With
   `3.1:overtime after 8:00 a day pays 125%  6: never deduct visa` in place of 3.1, twelve hours pay
   144.00 and not 156.00. Rule 7 leaves no rule out. Should a number with a # or a rule in it be refused?
3. **Work outside the dates is paid with no flag** (the open question in NOTES.md). With a last date of
   the 1st, 06:00 to 14:00 on the 20th earns 96.00 and a meal: gross 611.00. The ticket says that such
   a workday earns nothing, which would give 500.00.
4. **A missing clock-out can make the next day an absence.** Employed on the 4th and 5th, 15:00 on the
   4th to 03:00 gives no absence. Without its clock-out, the 5th is absent, and the 100.00 for
   attendance is lost until the flag is settled. It takes a shift that's longer than the contract's day.
5. **A shift of exactly 24 hours isn't flagged.** If the next morning's swipe closes a forgotten shift,
   06:00 on the 4th to 06:00 on the 5th pays 354.00 for its hours, with no flag.
6. **Leave is paid and used on dates that one shift runs right through.** 06:00 on the 4th to 14:00 on
   the 7th, with annual leave on the 5th and 6th, pays all 80 hours and 16:00 of leave, and uses two
   days. The shift is flagged.

Earlier tickets let these stand, and they still happen:
- `x 9: may deduct fine` and `(deleted) 9: may deduct fine` take a fine. So does that line after the
  letter ー, which looks like a dash.
- If December isn't given a clock-in at 02:00 on 1 January, its open shift from 22:00 has 02:00 to 06:00
  paid in both months. Both flag it.
- 06:00 to 14:00 on 1 February is paid twice if only January's workday begins at 12:00, and never if
  only February's does.
- Working 7:59 on a date of leave uses a whole day of it, which pays 0.20.

## 2027-01-08, a second review, at 226c129
**One bug, in the printed payslip.** No amount broke a documented rule. The contract is again
hosts/go/sample/joiner/contract.txt, the month is January 2027, and a "day" is 06:00 to 14:00.

### The bug
**Without a workday clause, the printed payslip doesn't show where weekly overtime begins, if a night
runs into a new week.**
- Input: one shift from 22:00 on Friday the 8th to 06:00, and a day's work on the 10th to the 14th.
- Right answer: the payslip shows that Saturday's 6:00 belong to Friday's workday, and so to the week
  before. Rule 10 of NOTES.md says "I can tell from this payslip alone where each week's overtime
  begins." With `2.3: the workday begins at 00:00`, which pays the same, it does show that.
- What the Go caller printed: 46:00 ordinary dated from Saturday the 9th to the 14th, and no overtime,
  under a clause of 45:00 a week from Saturday. Nothing says why, so an hour looks underpaid. Clock that
  night as two shifts that meet at midnight, and every row of hours before the 14th is the same, but
  now the last hour is weekly overtime: gross 1114.00 against 1096.00, with one more meal.
- The other way round: after a day's work on the 2nd to the 7th, that night prints a new week's first six
  hours as weekly overtime.

The pay and the library's stretches are right. NOTES.md has the caller name workdays under a workday
clause, but rule 10 isn't limited to such contracts, and none of the three samples has that clause.

### What was tried
All of it went through the Go package from `stet release`, which the first review didn't use.
- 1,000 random contracts, each over a whole year. Every month had just the shifts and holidays that
  README.md asks for, through JSON, with the leave count carried on. No minute was lost or paid twice,
  every week and step of leave kept to its limit, and passing the whole year changed only `OtherMonths`.
- The 83,497 printed lines of hourly pay from those, worked out again from their text, in currencies of
  0 to 4 decimals. All agreed, and a 32-bit build printed the same.
- Adding one holiday, shift or date of leave, to see whether the pay falls. It can, as in 1 to 3 below.
- Overwriting a timesheet after the call, keeping payslips after `Close`, a nil contract, and 90,000
  contracts that were never closed. No payslip changed, and nothing panicked or leaked.
- Two contracts cut short within each line, one given twice, other encodings, and fields left out.

### For the owner to decide
Worst first. None is flagged on the payslip.

1. **Clocking in five minutes early can lose a holiday's pay.** Employed on the 4th and 5th, with a
   holiday on the 4th, 00:00 to 08:00 on the 5th gives gross 719.00. From 23:55 on the 4th it gives
   625.50, with 0:05 of holiday work and no day off. It can overpay too: with the workday beginning at
   06:00, 05:59 to 14:00 on that holiday is paid as holiday work and as a whole day off. README.md says
   to begin the workday when nobody is at work, but warns only of breaks.
2. **A holiday's work takes away the week's overtime.** With 7.2 at 100%, a day's work on the 2nd to the
   7th gives 1075.00, but 1066.00 if the 4th is a holiday. At 200% the 3:00 of overtime go too, though
   the gross rises. Should holiday work count toward the weekly limit?
3. **Recording an hour of sick leave can lower the pay.** Add README.md's clause 7.4, with 14 days used,
   and work 06:00 to 13:00 on the 4th. Sick leave on the 5th gives 595.00, and on both dates 559.00.
4. **The Go caller takes a missing number for 0.** With that 7.4, sick leave on the 4th and 5th pays
   192.00 if `UsedBefore` is left out or null, where a true count of 45 pays nothing. A deduction with
   no `Amount` is shown as 0.00 asked. Should such a record be refused, as a misspelled key is?
5. **Last year's date, an easy slip in January, makes an absence.** Employed on the 4th and 5th, with a
   day's work on the 4th, annual leave on 2026-01-05 loses the day's pay and the attendance allowance,
   and that date is nowhere on the payslip. A clock-in on that date with no clock-out loses them too,
   and is only listed as another month's.
6. **A whole month of unpaid leave earns the attendance allowance.** With `leave unpaid pays 0%` on
   every date, and no work, the gross is 500.00.
