// Lemmas that carry what's known of a timesheet's spans over to its payslip.

part of payslips

// The stretches have just the minutes of the spans that count toward the month.
spec fn divide_counted_spans(labeled: [Stretch], period: Period, spans: [Span]) -> Bool {
  (every stretch in labeled {
    any span in spans { period.counts(span) and stretches.is_part_of(stretch, span) }
  })
    and every day: Int, minute: Int {
      stretches.has_minute(labeled, day, minute)
        == (period.counted_from <= day <= period.last and shifts.has_minute(spans, day, minute))
    }
}

proof fn spans_are_worked(terms: Terms, sheet: Timesheet, spans: [Span], flagged: [Flag]) {
  require shifts.are_spans_of(terms, spans, sheet.shifts)
  require flags.match_spans(terms, sheet, flagged, spans)
  claim every day: Int, minute: Int {
    if promises.is_counted(terms, sheet.month, day) {
      shifts.has_minute(spans, day, minute)
        == promises.is_worked(terms, sheet, flagged, day, minute)
    }
  }
}

proof fn stretches_match_shifts(
  terms: Terms,
  sheet: Timesheet,
  slip: Payslip,
  spans: [Span],
  labeled: [Stretch],
) {
  spec period = Period(terms, sheet.month)

  require shifts.are_in_order(spans), shifts.are_spans_of(terms, spans, sheet.shifts)
  require divide_counted_spans(labeled, period, spans), stretches.are_apart(slip.stretches)
  require slip.stretches == stretches.starting_from(labeled, period.first)

  claim promises.has_each_minute_once(terms, sheet, slip)
  claim promises.has_only_its_shifts(terms, sheet, slip)
  claim promises.stops_at_clock_ins(terms, sheet, slip)

  prove every stretch in slip.stretches {
    any span in spans { stretches.is_part_of(stretch, span) and period.pays(span) }
  }

  prove every span in spans {
    if period.pays(span) {
      every minute in span.start..span.end {
        stretches.has_minute(labeled, span.workday, minute)
          and any stretch in slip.stretches { stretches.covers(stretch, minute) }
      }
    }
  }
}

proof fn attendance_matches_shifts(
  terms: Terms,
  sheet: Timesheet,
  spans: [Span],
  excused: [Date],
  days: Attendance,
) {
  require shifts.are_in_order(spans), shifts.are_spans_of(terms, spans, sheet.shifts)
  require attendance.follows_spans(days, terms, sheet.month, sheet.employment, spans, excused)
  require every date: Date { excused.has(date) == promises.is_excused(sheet, date) }
  claim promises.records_attendance(terms, sheet, days)
}

proof fn overtime_is_shown(terms: Terms, sheet: Timesheet, slip: Payslip, labeled: [Stretch]) {
  require promises.labels_counted_days(terms, sheet, slip, labeled), slip.month == sheet.month
  claim promises.shows_where_overtime_begins(terms, slip)

  first = sheet.month.first_day().day_number()
  prove every stretch in slip.stretches {
    every minute in stretch.start.number()..stretch.end.number() {
      promises.agrees_with_shown_count(terms, slip, stretch, minute)
    }
  } by {
    stretches.count_resumes(terms, sheet.holidays, labeled, first, stretch, minute)
    week = stretches.week_start(terms, stretch.workday.day_number())
    prove week >= first or week == stretches.week_start(terms, first)
    if week >= first {
      stretches.earlier_days_are_not_in_week(terms, labeled, week, first)
    }
  }
}

proof fn holidays_have_their_rate(
  terms: Terms,
  sheet: Timesheet,
  slip: Payslip,
  labeled: [Stretch],
) {
  require promises.labels_counted_days(terms, sheet, slip, labeled)
  claim promises.pays_holidays_their_rate(terms, sheet, slip)

  prove every stretch in slip.stretches {
    stretch.minutes == 0
      or stretches.is_right_at(terms, sheet.holidays, labeled, stretch, stretch.start.number())
  }
}

// `make` can prove these itself, but only by a long search.
proof fn absences_and_days_off_are_fair(terms: Terms, sheet: Timesheet, slip: Payslip) {
  require promises.records_attendance(terms, sheet, slip.attendance)
  require promises.lists_days_off(terms, sheet, slip)
  claim promises.counts_clock_ins_as_present(terms, sheet, slip)
  claim promises.excuses_holidays_and_leave(sheet, slip)
  claim promises.keeps_within_employment(sheet, slip)
}

proof fn steps_are_kept(terms: Terms, sheet: Timesheet, slip: Payslip) {
  require leave.has_valid_kinds(terms, sheet.leave)
  require time_off.follow_steps(terms, sheet.leave, slip.days_off)
  claim promises.keeps_to_steps(terms, sheet, slip)

  prove every entry in sheet.leave, step: Int {
    time_off.fits_in_step(terms, entry, slip.days_off, step)
  } by {
    time_off.step_fills_up(terms, sheet.leave, entry, slip.days_off, step)
  }
}

pub proof fn no_absence_is_added(
  terms: Terms,
  clocked: Timesheet,
  full: Attendance,
  forgotten: Timesheet,
  days: Attendance,
) {
  require promises.only_lacks_clock_outs(terms, forgotten, clocked)
  require shifts.are_possible(clocked.shifts), promises.records_attendance(terms, clocked, full)
  require promises.records_attendance(terms, forgotten, days)
  claim every date in days.absent { full.absent.has(date) }

  prove every at in 0..clocked.shifts.size, minute: Int {
    if promises.may_run_past(terms, clocked, clocked.shifts[at], minute) {
      promises.may_run_past(terms, forgotten, forgotten.shifts[at], minute)
    }
  }
}
