// A contract's pay rules, once they're compiled. Each rule keeps the clause that it came from.

import ./clock { MinuteOfDay, Weekday }

// An amount in the currency's smallest unit, such as fils.
pub type Money = Int where it >= 0

// A percentage with two decimal places.
pub type Percentage = Decimal(2)
pub type Percent = Percentage where it >= 0
pub type Share = Percentage where 0 <= it <= 100

// 100%, in the `units` of a Percent.
pub const whole_in_units = 10_000

// No currency in ISO 4217 has more than four decimal places.
pub type Decimals = Int where 0 <= it <= 4
pub data Currency { code: Text, decimals: Decimals }

// One rule of a contract, with its number and its own words.
pub data Clause { reference: Text, text: Text }

// A percentage of the hourly pay, and the clause that grants it.
pub data Rate { percent: Percent, clause: Clause }

pub data HourlyPay { amount: Money, clause: Clause }
pub data DailyOvertime { after_minutes: Size, rate: Rate }
pub data WeeklyOvertime { after_minutes: Size, first_day: Weekday, rate: Rate }
pub data RestDays { weekdays: List<Weekday>, rate: Rate }

// The window runs through midnight if `until` is before `from`.
pub data Night { from: MinuteOfDay, until: MinuteOfDay, rate: Rate } where from != until

// The length that a day is made up to while a clock-out is missing.
pub type DayLength = Int where 1 <= it <= clock.minutes_per_day
pub data Estimate { day_minutes: DayLength, clause: Clause }

// A date's workday runs from this time on that date until the same time on the next.
pub data Workday { begins: MinuteOfDay, clause: Clause }

// The length of a holiday or a day of leave on which nothing was worked.
pub data FullDayOff { minutes: DayLength, clause: Clause }

// Some days of leave, at a share of the hourly pay.
pub type StepDays = Int where 1 <= it <= 366
pub data Step { percent: Share, days: StepDays }

// `steps` has those that end. All later days make one more step, which pays `thereafter`.
pub data LeaveKind { name: Text, steps: List<Step>, thereafter: Share, clause: Clause }

// What an allowance is paid for.
pub type Per = month | day_present | month_without_absence
pub data Allowance { name: Text, amount: Money, per: Per, clause: Clause }

// The share of gross pay that all deductions together may take.
pub data DeductionLimit { percent: Share, clause: Clause }

// A category of deduction that a clause allows or forbids. All that it lists share one copy of it.
pub data Listed { category: Text, clause: Frozen<Clause> }

pub data Terms {
  currency: Currency,
  hourly: HourlyPay,
  estimate: Estimate,
  workday: Workday?,
  daily: DailyOvertime?,
  weekly: WeeklyOvertime?,
  rest: RestDays?,
  night: Night?,
  day_off: FullDayOff?,
  holiday: Rate?,
  leave: List<LeaveKind>,
  allowances: List<Allowance>,
  deduction_limit: DeductionLimit?,
  allowed: List<Listed>,
  forbidden: List<Listed>,
}

// Without a clause, the workday begins at midnight.
pub fn Terms.workday_begins(self) -> MinuteOfDay { @workday?.begins else 0 }

pub fn Terms.leave_named(self, name: Str) -> read LeaveKind? {
  claim (result is not none) == any kind in @leave { kind.name == name }
  claim if result is some(kind) { kind.name == name and @leave.has(kind) }

  @leave.first_where(kind => kind.name == name)
}
