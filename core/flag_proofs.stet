// Ties the flags to a timesheet's spans, and carries that over to its shifts.

part of flags

// Each flag reports a span that's relevant to the month, and each such span has all its flags.
pub spec fn match_spans(terms: Terms, sheet: Timesheet, flags: [Flag], spans: [Span]) -> Bool {
  (every flag in flags {
    any span in spans {
      is_relevant_span(terms, sheet.month, span) and reports(terms, sheet, flag, span)
    }
  })
    and every span in spans {
      if is_relevant_span(terms, sheet.month, span) { has_its_flags(terms, sheet, flags, span) }
    }
}

spec fn is_relevant_span(terms: Terms, month: YearMonth, span: Span) -> Bool {
  opening = start_of(terms, month.first_day().day_number())
  promises.is_counted(terms, month, span.workday)
    or (not span.is_estimated and span.start < opening < span.end)
}

spec fn reports(terms: Terms, sheet: Timesheet, flag: Flag, span: Span) -> Bool {
  at = flagged_at(flag)
  at == ClockTime.from_number(span.start)
    and at.number() == span.start
    and workday_of(terms, at) == span.workday
    and match flag {
      :missing_clock_out(_, minutes, clause) =>
        span.is_estimated and minutes == span.end - span.start and clause == terms.estimate.clause
      :longer_than_a_day(_, minutes) =>
        not span.is_estimated and minutes == span.end - span.start and minutes > 1440
      :outside_employment(_) => is_paid_outside_dates(sheet, span.workday)
    }
}

spec fn has_its_flags(terms: Terms, sheet: Timesheet, flags: [Flag], span: Span) -> Bool {
  has_clock_flag = any flag in flags { is_about_clock(flag) and reports(terms, sheet, flag, span) }

  has_dates_flag = flags.has(:outside_employment(ClockTime.from_number(span.start)))
  (has_clock_flag or not (span.is_estimated or span.end - span.start > 1440))
    and (has_dates_flag or not is_paid_outside_dates(sheet, span.workday))
}

// On each day that counts, the flags have as many estimated minutes as the spans.
spec fn have_estimates_of(terms: Terms, month: YearMonth, flags: [Flag], spans: [Span]) -> Bool {
  every day: Int {
    if promises.is_counted(terms, month, day) {
      estimated_on(terms, flags, day) == shifts.estimated_on(spans, day)
    }
  }
}

proof fn flags_match_shifts(terms: Terms, sheet: Timesheet, flags: [Flag], spans: [Span]) {
  require shifts.are_spans_of(terms, spans, sheet.shifts), match_spans(terms, sheet, flags, spans)
  claim cover_doubtful_shifts(terms, sheet, flags)
  claim cover_work_outside_dates(terms, sheet, flags)
  claim are_justified(terms, sheet, flags)
}

proof fn estimates_are_fair(terms: Terms, sheet: Timesheet, flags: [Flag], spans: [Span]) {
  require shifts.are_resolved(terms, spans, sheet.shifts), match_spans(terms, sheet, flags, spans)
  require have_estimates_of(terms, sheet.month, flags, spans)
  claim have_fair_estimates(terms, sheet, flags)
}
