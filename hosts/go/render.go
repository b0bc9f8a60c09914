package main

import (
	"fmt"
	"strings"
	"text/tabwriter"
	"unicode"

	"stet/wages"
)

// The library returns codes and numbers, so a translation replaces only the words in this file.
var categoryNames = map[wages.Category]string{
	wages.CategoryOrdinary:       "ordinary",
	wages.CategoryDailyOvertime:  "daily overtime",
	wages.CategoryWeeklyOvertime: "weekly overtime",
	wages.CategoryRestDay:        "rest day",
	wages.CategoryHoliday:        "holiday work",
}

var rulingNames = map[wages.Ruling]string{
	wages.RulingAllowed:       "allowed",
	wages.RulingCapped:        "held to the cap",
	wages.RulingForbidden:     "forbidden",
	wages.RulingNotInContract: "not in the contract",
}

// A page is a payslip that's being written. Tabs separate its columns.
type page struct {
	table    *tabwriter.Writer
	currency wages.Currency
}

func render(worker string, slip wages.Payslip) string {
	var text strings.Builder
	p := page{tabwriter.NewWriter(&text, 0, 0, 2, ' ', 0), slip.Currency}
	p.line("Payslip of %s for %s, in %s", worker, slip.Month, slip.Currency.Code)
	p.employment(slip)
	p.flags(slip)
	p.earnings(slip)
	p.deductions(slip)
	p.line("\nNet pay: %s", p.money(slip.Net))
	p.daysOff(slip)
	p.hours(slip)
	p.table.Flush()
	return text.String()
}

func (p page) employment(slip wages.Payslip) {
	if first := slip.Employment.FirstDate; first != nil {
		p.line("First date of employment: %s", first)
	}
	if last := slip.Employment.LastDate; last != nil {
		p.line("Last date of employment: %s", last)
	}
}

func (p page) flags(slip wages.Payslip) {
	if len(slip.Flags) > 0 {
		p.line("\nPlease settle these with the wage office")
	}
	for _, flag := range slip.Flags {
		switch flag := flag.(type) {
		case wages.FlagMissingClockOut:
			p.line("  The shift from %s has no clock-out, and is counted as %s for now.  %s",
				flag.ClockIn, length(flag.EstimatedMinutes), cite(flag.Clause))
		case wages.FlagLongerThanADay:
			p.line("  The shift from %s is clocked as %s long.", flag.ClockIn, length(flag.Minutes))
		case wages.FlagOutsideEmployment:
			p.line("  The shift from %s is paid, but its workday is outside the dates of employment.", flag.ClockIn)
		default:
			panic(fmt.Sprintf("no wording for %T", flag))
		}
	}
}

func (p page) earnings(slip wages.Payslip) {
	p.line("\nEarnings")
	for _, earning := range slip.Earnings {
		name, working := p.explain(earning.Basis)
		p.line("  %s\t%s\t%9s\t%s", name, working, p.money(earning.Amount), cite(earning.Clause))
	}
	p.line("  gross pay\t\t%9s", p.money(slip.Gross))
}

// explain returns what a line pays for, and the sum that gives its amount.
func (p page) explain(basis wages.Basis) (name, working string) {
	timed := func(t wages.PaidTime) string {
		return fmt.Sprintf("%s x %s x %s", length(t.Minutes), p.money(t.HourlyPay), percent(t.Percent))
	}
	switch basis := basis.(type) {
	case wages.BasisBase:
		return categoryNames[basis.Category], timed(basis.Time)
	case wages.BasisNightPremium:
		return "night premium", timed(basis.Time)
	case wages.BasisTimeOff:
		return timeOffName(basis.Kind), timed(basis.Time)
	case wages.BasisAllowance:
		return basis.Name + " allowance", fmt.Sprintf("%d x %s", basis.Times, p.money(basis.Rate))
	}
	panic(fmt.Sprintf("no wording for %T", basis))
}

func timeOffName(kind wages.TimeOff) string {
	switch kind := kind.(type) {
	case wages.TimeOffHoliday:
		return "holiday off"
	case wages.TimeOffLeave:
		return kind.Name + " leave"
	}
	panic(fmt.Sprintf("no wording for %T", kind))
}

func (p page) deductions(slip wages.Payslip) {
	if len(slip.Deductions) == 0 {
		return
	}
	p.line("\nDeductions")
	if slip.Cap != nil {
		p.line("  The cap is %s of %s, which is %s.  %s",
			percent(slip.Cap.Percent), p.money(slip.Gross), p.money(slip.Cap.Amount), cite(slip.Cap.Clause))
	}
	for _, d := range slip.Deductions {
		clause := "[no clause]"
		if d.Clause != nil {
			clause = cite(*d.Clause)
		}
		p.line("  %s\t%s asked, %s\t%9s\t%s",
			d.Request.Category, p.money(d.Request.Amount), rulingNames[d.Ruling], p.money(d.Taken), clause)
	}
	p.line("  total\t\t%9s", p.money(slip.Deducted))
}

func (p page) daysOff(slip wages.Payslip) {
	if slip.DayOff == nil {
		return
	}
	p.line("\nDays off")
	p.line("  A day off counts as %s, less that workday's shifts.  %s",
		length(slip.DayOff.Minutes), cite(slip.DayOff.Clause))
	for _, day := range slip.DaysOff {
		p.line("  %s\t%s\t%5s\t%4s", day.Date, timeOffName(day.Kind), length(day.Minutes), percent(day.Percent))
	}
	for _, used := range slip.LeaveUsed {
		p.line("  Days of %s leave used: %d before this month, %d after it.", used.Kind, used.Before, used.After)
	}
}

func (p page) hours(slip wages.Payslip) {
	p.line("\nHours")
	if day := slip.Workday; day != nil {
		p.line("  Each workday begins at %02d:%02d.  %s", day.Begins/60, day.Begins%60, cite(day.Clause))
	}
	if week := slip.FirstWeek; week != nil {
		p.line("  The week from %s has %s ordinary already counted before the 1st.  %s",
			week.FirstDate, length(week.OrdinaryMinutes), cite(week.Clause))
	}
	for _, s := range slip.Stretches {
		label := categoryNames[s.Category]
		if s.IsNight {
			label += ", night"
		}
		if s.IsEstimated {
			label += ", estimated"
		}
		// The times alone don't show which day and week a stretch counts toward.
		if s.Workday != s.Start.Date {
			label += ", workday of " + s.Workday.String()
		}
		p.line("  %s to %02d:%02d\t%5s\t%s", s.Start, s.End.Hour, s.End.Minute, length(s.Minutes), label)
	}
	for _, date := range slip.Attendance.Absent {
		p.line("  Absent on %s.", date)
	}
	for _, clockIn := range slip.OtherMonths {
		p.line("  The shift from %s belongs on another month's payslip.", clockIn)
	}
}

// line lets only the format lay the page out, so that a name or a category can't forge a line.
func (p page) line(format string, values ...any) {
	for at, value := range values {
		if text, ok := value.(string); ok {
			values[at] = strings.Map(blankControl, text)
		}
	}
	fmt.Fprintf(p.table, format+"\n", values...)
}

func blankControl(c rune) rune {
	if unicode.In(c, unicode.Cc, unicode.Zl, unicode.Zp, unicode.Bidi_Control) {
		return ' '
	}
	return c
}

func (p page) money(amount wages.Int) string {
	decimals := int(p.currency.Decimals)
	digits := fmt.Sprintf("%0*d", decimals+1, amount)
	if decimals == 0 {
		return digits
	}
	return digits[:len(digits)-decimals] + "." + digits[len(digits)-decimals:]
}

func length(minutes wages.Int) string { return fmt.Sprintf("%d:%02d", minutes/60, minutes%60) }

func percent(p wages.Percentage) string { return strings.TrimSuffix(p.String(), ".00") + "%" }

func cite(clause wages.Clause) string { return fmt.Sprintf("[%s: %s]", clause.Reference, clause.Text) }
