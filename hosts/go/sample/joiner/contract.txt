# A made-up contract, for a worker who joins in mid-month.
1: wages are in AED with 2 decimals
2.1: pay 12.00 an hour
2.2: a missing clock-out makes the day up to 8:00
3.1: overtime after 8:00 a day pays 125%
3.2: overtime after 45:00 a week from saturday pays 125%
4.1: rest day friday pays 150%
4.2: night from 22:00 to 04:00 adds 25%
5.1: allowance housing is 400.00 a month
5.2: allowance meals is 15.00 a day present
5.3: allowance attendance is 100.00 a month without absence
7.1: a day off counts as 8:00
7.2: work on a public holiday pays 200%
7.3: leave annual pays 100%
