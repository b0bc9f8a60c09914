# Reviews

## 2027-01-08, at 6ce6ffc
**No bug found.** The gaps below follow from rules that README.md or NOTES.md already gives, but each
could cost somebody money.

### What was tried
All of it went through the Go package, from `stet build`.
- 4,000 random contracts and months, from the years 2 to 9998, against a newly written minute-by-minute
  model, with tied rates, missing clock-outs, holidays, leave, deductions, and first and last dates.
  All agreed: 3,052 were paid, and 948 refused for their dates.
- Struck-out, run-together and repeated clauses, odd characters, malformed times and records, the
  calendar's first and last minutes, and pay at the edge of 64 bits.
- A month of one-minute shifts in three orders, 200,000 old shifts, 100,000 deductions, and 20,000
  allowances or categories. The slowest took 1.1 s.
- 16 goroutines on one contract while it's closed, under the race detector.

### For the owner to decide
Worst first. The contract is hosts/go/sample/joiner/contract.txt, and the month is January 2027 unless
given.

1. **Worked hours can be on no payslip.** The last date is 31 December, and that night is clocked as
   18:00 to 00:00 and 01:00 to 06:00. December has no flag, and says that the second shift "belongs on
   another month's payslip". January is refused, since the dates take in none of it. So five hours,
   worth 99.00, are never paid. Moving the last date to 1 January pays 614.00, with a whole month's
   housing and attendance. A joiner can lose a shift too: with the workday beginning at 12:00, a first
   date of 1 February, and 06:00 to 14:00 that day, February pays no hours and January is refused.
   The ticket asks for the refusal, but SPEC.md and rule 1 of NOTES.md pay every worked minute. Should
   such a month pay its work, or its neighbor flag the shift?
2. **A mistyped line can lose a rule, or reverse one, without warning.** All before the first colon and
   space is the clause's number. With a 10% cap, `9. never deduct fine # was: may deduct fine` compiles,
   and a fine of 10.00 is taken. So it is with `9 # removed: may deduct fine`. With
   `3.1:overtime after 8:00 a day pays 125%  6: never deduct visa` in place of 3.1, twelve hours pay
   144.00 and not 156.00. Rule 7 leaves no rule out. Should a number with a # or a rule in it be refused?
3. **Work outside the dates is paid with no flag** (the open question in NOTES.md). With a last date of
   the 1st, 06:00 to 14:00 on the 20th earns 96.00 and a meal: gross 611.00. The ticket says that such
   a workday earns nothing, which would give 500.00.
4. **A missing clock-out can make the next day an absence.** Employed on the 4th and 5th, 15:00 on the
   4th to 03:00 gives no absence. Without its clock-out, the 5th is absent, and the 100.00 for
   attendance is lost until the flag is settled. It takes a shift that's longer than the contract's day.
5. **A shift of exactly 24 hours isn't flagged.** If the next morning's swipe closes a forgotten shift,
   06:00 on the 4th to 06:00 on the 5th pays 354.00 for its hours, with no flag.
6. **Leave is paid and used on dates that one shift runs right through.** 06:00 on the 4th to 14:00 on
   the 7th, with annual leave on the 5th and 6th, pays all 80 hours and 16:00 of leave, and uses two
   days. The shift is flagged.

Earlier tickets let these stand, and they still happen:
- `x 9: may deduct fine` and `(deleted) 9: may deduct fine` take a fine. So does that line after the
  letter ー, which looks like a dash.
- If December isn't given a clock-in at 02:00 on 1 January, its open shift from 22:00 has 02:00 to 06:00
  paid in both months. Both flag it.
- 06:00 to 14:00 on 1 February is paid twice if only January's workday begins at 12:00, and never if
  only February's does.
- Working 7:59 on a date of leave uses a whole day of it, which pays 0.20.
