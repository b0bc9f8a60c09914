Payslip of Maria Santos for 2027-01, in AED

Earnings
  ordinary              101:00 x 12.00 x 100%    1212.00  [2.1: pay 12.00 an hour]
  weekly overtime       3:00 x 12.00 x 125%        45.00  [3.2: overtime after 45:00 a week from saturday pays 125%]
  holiday off           16:00 x 12.00 x 100%      192.00  [7.1: a day off counts as 8:00]
  annual leave          88:00 x 12.00 x 100%     1056.00  [7.3: leave annual pays 100%]
  meals allowance       13 x 15.00                195.00  [5.1: allowance meals is 15.00 a day present]
  attendance allowance  1 x 100.00                100.00  [5.2: allowance attendance is 100.00 a month without absence]
  gross pay                                      2800.00

Deductions
  The cap is 10% of 2800.00, which is 280.00.  [6.1: deductions take at most 10% of gross pay]
  advance  500.00 asked, held to the cap     280.00  [6.2: may deduct advance]
  total                                      280.00

Net pay: 2520.00

Days off
  A day off counts as 8:00, less that workday's shifts.  [7.1: a day off counts as 8:00]
  2027-01-04  holiday off    8:00  100%
  2027-01-16  annual leave   8:00  100%
  2027-01-17  annual leave   8:00  100%
  2027-01-18  annual leave   8:00  100%
  2027-01-19  holiday off    8:00  100%
  2027-01-20  annual leave   8:00  100%
  2027-01-21  annual leave   8:00  100%
  2027-01-23  annual leave   8:00  100%
  2027-01-24  annual leave   8:00  100%
  2027-01-25  annual leave   8:00  100%
  2027-01-26  annual leave   8:00  100%
  2027-01-27  annual leave   8:00  100%
  2027-01-28  annual leave   8:00  100%
  Days of annual leave used: 0 before this month, 11 after it.

Hours
  The week from 2026-12-26 has 0:00 ordinary already counted before the 1st.  [3.2: overtime after 45:00 a week from saturday pays 125%]
  2027-01-02 06:00 to 14:00   8:00  ordinary
  2027-01-03 06:00 to 14:00   8:00  ordinary
  2027-01-05 06:00 to 14:00   8:00  ordinary
  2027-01-06 06:00 to 14:00   8:00  ordinary
  2027-01-07 06:00 to 14:00   8:00  ordinary
  2027-01-09 06:00 to 14:00   8:00  ordinary
  2027-01-10 06:00 to 14:00   8:00  ordinary
  2027-01-11 06:00 to 14:00   8:00  ordinary
  2027-01-12 06:00 to 14:00   8:00  ordinary
  2027-01-13 06:00 to 14:00   8:00  ordinary
  2027-01-14 06:00 to 11:00   5:00  ordinary
  2027-01-14 11:00 to 14:00   3:00  weekly overtime
  2027-01-30 06:00 to 14:00   8:00  ordinary
  2027-01-31 06:00 to 14:00   8:00  ordinary
