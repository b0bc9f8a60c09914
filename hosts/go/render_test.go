// Tests of the printed payslip.

package main

import (
	"cmp"
	"fmt"
	"math/rand/v2"
	"regexp"
	"slices"
	"strings"
	"testing"
	"unicode"

	"stet/wages"
)

func TestHolidayWorkAndStepsOfLeaveArePrinted(t *testing.T) {
	sheet := timesheet(1)
	sheet.Shifts = []wages.Shift{shift(11, 6, 9)}
	sheet.Holidays = dates(11, 11)
	sheet.Leave = []wages.Leave{{Kind: "sick", Dates: dates(10, 12), UsedBefore: 44}, {Kind: "annual", UsedBefore: 2}}
	slip, err := sampleContract(t, leaveSample).Payslip(sheet)
	must(t, err)
	text := regexp.MustCompile(" +").ReplaceAllString(render("", slip), " ")
	for _, want := range []string{
		"holiday work 3:00 x 12.00 x 200% 72.00 [7.2: ",
		"holiday off 5:00 x 12.00 x 100% 60.00 [7.1: ",
		"sick leave 8:00 x 12.00 x 50% 48.00 [7.4: ",
		"sick leave 8:00 x 12.00 x 0% 0.00 [7.4: ",
		"2027-01-10 sick leave 8:00 50%\n 2027-01-11 holiday off 5:00 100%\n 2027-01-12 sick leave 8:00 0%\n",
		"Days of sick leave used: 44 before this month, 46 after it.\n",
		"Days of annual leave used: 2 before this month, 2 after it.\n",
		"2027-01-11 06:00 to 09:00 3:00 holiday work\n",
	} {
		if !strings.Contains(text, "\n "+want) {
			t.Errorf("%q isn't in:\n%s", want, text)
		}
	}
}

func TestGivenDatesArePrintedUnderTheHeading(t *testing.T) {
	contract, sheet := sample(t)
	plain, err := contract.Payslip(sheet)
	must(t, err)
	heading, rest, _ := strings.Cut(render("", plain), "\n")

	first, last := &wages.TimeDate{Year: 2020, Month: 3, Day: 1}, &wages.TimeDate{Year: 2030, Month: 12, Day: 31}
	const firstLine, lastLine = "First date of employment: 2020-03-01\n", "Last date of employment: 2030-12-31\n"
	for want, given := range map[string]wages.Employment{
		firstLine:            {FirstDate: first},
		lastLine:             {LastDate: last},
		firstLine + lastLine: {FirstDate: first, LastDate: last},
	} {
		sheet.Employment = given
		slip, err := contract.Payslip(sheet)
		must(t, err)
		if got := render("", slip); got != heading+"\n"+want+rest {
			t.Errorf("want just %q added, got:\n%s", want, got)
		}
	}
}

func TestWorkOutsideTheDatesIsAmongTheThingsToSettle(t *testing.T) {
	sheet := timesheet(1)
	sheet.Employment.LastDate = &minute(-1).Date
	sheet.Shifts = []wages.Shift{shift(0, 18, 24), {ClockIn: *minute(60)}}
	slip, err := sampleContract(t, joinerSample).Payslip(sheet)
	must(t, err)
	text := regexp.MustCompile(" +").ReplaceAllString(render("", slip), " ")
	for _, want := range []string{
		"Please settle these with the wage office\n The shift from 2027-01-01 01:00 has no clock-out",
		" The shift from 2027-01-01 01:00 is paid, but its workday is outside the dates of employment.\n\nEarnings",
		" housing allowance 0 x 400.00 0.00 [5.1: ",
		" attendance allowance 0 x 100.00 0.00 [5.3: ",
		" gross pay 168.00\n",
	} {
		if !strings.Contains(text, "\n"+want) {
			t.Errorf("%q isn't in:\n%s", want, text)
		}
	}
}

// checkHours adds a line to the sample contract, and checks how the printed hours begin.
func checkHours(t *testing.T, extra string, sheet wages.Timesheet, want ...string) {
	t.Helper()
	slip, err := sampleContract(t, usualSample, extra).Payslip(sheet)
	must(t, err)
	_, hours, _ := strings.Cut(render("", slip), "\nHours\n")
	if !strings.HasPrefix(hours, "  "+strings.Join(want, "\n  ")+"\n") {
		t.Errorf("the hours are:\n%s", hours)
	}
}

func TestWorkdayIsPrintedAboveTheHours(t *testing.T) {
	const firstOfMay = 121
	sheet := timesheet(5)
	sheet.Shifts = []wages.Shift{shift(firstOfMay, 18, 24), shift(firstOfMay+1, 1, 4)}
	checkHours(t, "2.3: the workday begins at 12:00", sheet,
		"Each workday begins at 12:00.  [2.3: the workday begins at 12:00]",
		"2027-05-01 18:00 to 22:00   4:00  ordinary",
		"2027-05-01 22:00 to 00:00   2:00  ordinary, night",
		"2027-05-02 01:00 to 03:00   2:00  ordinary, night, workday of 2027-05-01",
		"2027-05-02 03:00 to 04:00   1:00  daily overtime, night, workday of 2027-05-01")
}

func TestFirstWeekIsPrintedAboveTheHours(t *testing.T) {
	sheet := timesheet(2)
	for day := 30; day <= 35; day++ {
		sheet.Shifts = append(sheet.Shifts, shift(day, 13, 22))
	}
	checkHours(t, "", sheet,
		"The week from 2027-01-30 has 16:00 ordinary already counted before the 1st.  "+
			"[3.2: overtime after 45:00 a week from saturday pays 125%]",
		"2027-02-01 13:00 to 21:00   8:00  ordinary")
}

func TestWorkdayIsNamedWithoutAClause(t *testing.T) {
	check := func(night []wages.Shift, gross int, want ...string) {
		t.Helper()
		sheet := timesheet(1)
		sheet.Shifts = night
		for day := 10; day <= 14; day++ {
			sheet.Shifts = append(sheet.Shifts, shift(day, 6, 14))
		}
		slip, err := sampleContract(t, joinerSample).Payslip(sheet)
		must(t, err)
		named := regexp.MustCompile(`\S.*workday of.*`).FindAllString(render("", slip), -1)
		if slip.Gross != gross || !slices.Equal(named, want) {
			t.Errorf("the gross is %d, and these rows name a workday: %q", slip.Gross, named)
		}
	}
	check([]wages.Shift{shift(8, 22, 30)}, 109_600,
		"2027-01-09 00:00 to 04:00   4:00  ordinary, night, workday of 2027-01-08",
		"2027-01-09 04:00 to 06:00   2:00  ordinary, workday of 2027-01-08")
	check([]wages.Shift{shift(8, 22, 24), shift(9, 0, 6)}, 111_400)
}

// A worker takes a row for its own date's workday, unless it names another.
func TestEachStretchsWorkdayCanBeReadBack(t *testing.T) {
	row := regexp.MustCompile(`(?m)^  (\S+) \d\d:\d\d to .*?(?:, workday of (\S+))?$`)
	for seed := range uint64(200) {
		rng := rand.New(rand.NewPCG(seed, 0))
		clause := ""
		if rng.IntN(2) == 0 {
			clause = fmt.Sprintf("2.3: the workday begins at %d:00", rng.IntN(24))
		}
		sheet := timesheet(1)
		for end := 0; end < 32*24*60; {
			start := end + rng.IntN(24*60)
			end = start + 1 + rng.IntN(50*60)
			drawn := wages.Shift{ClockIn: *minute(start)}
			if rng.IntN(6) > 0 {
				drawn.ClockOut = minute(end)
			}
			sheet.Shifts = append(sheet.Shifts, drawn)
		}
		slip, err := sampleContract(t, joinerSample, clause).Payslip(sheet)
		must(t, err)

		rows := row.FindAllStringSubmatch(render("", slip), -1)
		if len(rows) != len(slip.Stretches) {
			t.Fatalf("seed %d: %d stretches have %d rows", seed, len(slip.Stretches), len(rows))
		}
		for at, stretch := range slip.Stretches {
			text, date, named := rows[at][0], rows[at][1], rows[at][2]
			if cmp.Or(named, date) != stretch.Workday.String() || named == date {
				t.Fatalf("seed %d: a stretch of %s is printed as %q", seed, stretch.Workday, text)
			}
		}
	}
}

func TestEveryCodeHasWording(t *testing.T) {
	if len(categoryNames) != len(wages.CategoryCases()) || len(rulingNames) != len(wages.RulingCases()) {
		t.Error("a category or a ruling has no name")
	}

	// This panics on a flag, a basis or a kind of time off that it doesn't know.
	slip := wages.Payslip{Flags: wages.FlagCases()}
	for _, basis := range wages.BasisCases() {
		if _, needsKind := basis.(wages.BasisTimeOff); !needsKind {
			slip.Earnings = append(slip.Earnings, wages.Earning{Basis: basis})
		}
	}
	for _, kind := range wages.TimeOffCases() {
		slip.Earnings = append(slip.Earnings, wages.Earning{Basis: wages.BasisTimeOff{Kind: kind}})
	}
	render("", slip)
}

func TestCategoryCannotForgeALine(t *testing.T) {
	contract, sheet := sample(t)
	sheet.Deductions[3].Category = "uniform\n\nNet pay: 9000.00\n"
	slip, err := contract.Payslip(sheet)
	must(t, err)
	if text := render("", slip); strings.Count(text, "\nNet pay:") != 1 {
		t.Errorf("the payslip has two nets:\n%s", text)
	}
}

func TestOutsideTextCannotChangeTheLayout(t *testing.T) {
	renderWith := func(text string) string {
		clause := wages.Clause{Reference: text, Text: text}
		return render(text, wages.Payslip{
			Workday:    &wages.Workday{Clause: clause},
			FirstWeek:  &wages.FirstWeek{Clause: clause},
			DayOff:     &wages.FullDayOff{Clause: clause},
			DaysOff:    []wages.DayOff{{Kind: wages.TimeOffLeave{Name: text}}},
			LeaveUsed:  []wages.LeaveUsed{{Kind: text}},
			Flags:      []wages.Flag{wages.FlagMissingClockOut{Clause: clause}},
			Earnings:   []wages.Earning{{Basis: wages.BasisAllowance{Name: text}, Clause: clause}},
			Cap:        &wages.Cap{Clause: clause},
			Deductions: []wages.Deduction{{Request: wages.Request{Category: text}, Clause: &clause}},
		})
	}
	for c := range rune(0x10000) {
		if unicode.In(c, unicode.Cc, unicode.Zl, unicode.Zp, unicode.Bidi_Control) &&
			renderWith("a"+string(c)+"b") != renderWith("a b") {
			t.Errorf("%U isn't printed as a space", c)
		}
	}

	// This name has a zero-width joiner, which is part of its spelling.
	if name := "आचार्\u200dय"; !strings.Contains(renderWith(name), name) {
		t.Errorf("%s was changed", name)
	}
}

func TestMoneyHasItsCurrencysDecimals(t *testing.T) {
	for decimals, want := range map[int]string{0: "75", 2: "0.75", 3: "0.075"} {
		if got := (page{currency: wages.Currency{Decimals: decimals}}).money(75); got != want {
			t.Errorf("got %s, want %s", got, want)
		}
	}
}
