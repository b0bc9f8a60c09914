package main

import (
	"cmp"
	"encoding"
	"errors"
	"fmt"
	"math/rand/v2"
	"os"
	"path/filepath"
	"reflect"
	"regexp"
	"runtime"
	"slices"
	"strings"
	"sync"
	"testing"
	"time"
	"unicode"

	"stet/wages"
)

// Each of these folders has a contract.txt, a january.json and the payslip.txt that they give.
const (
	usualSample  = "sample"
	leaveSample  = "sample/leave"
	joinerSample = "sample/joiner"
)

// sampleSource returns the text of a sample's contract, with any extra lines at its end.
func sampleSource(t testing.TB, folder string, extra ...string) string {
	t.Helper()
	return readFile(t, folder+"/contract.txt") + strings.Join(extra, "\n")
}

// sampleContract compiles that text, and closes the contract when the test ends.
func sampleContract(t testing.TB, folder string, extra ...string) *wages.Contract {
	t.Helper()
	contract, err := wages.Compile(sampleSource(t, folder, extra...))
	must(t, err)
	t.Cleanup(func() { contract.Close() })
	return contract
}

// sample returns the usual sample's contract and timesheet.
func sample(t testing.TB) (*wages.Contract, wages.Timesheet) {
	t.Helper()
	month, err := loadRecord(usualSample + "/january.json")
	must(t, err)
	return sampleContract(t, usualSample), month.Timesheet
}

func readFile(t testing.TB, path string) string {
	t.Helper()
	text, err := os.ReadFile(path)
	must(t, err)
	return string(text)
}

func must(t testing.TB, err error) {
	t.Helper()
	if err != nil {
		t.Fatal(err)
	}
}

// minute returns the time that's n minutes into 2027.
func minute(n int) *wages.ClockTime {
	at := time.Date(2027, 1, 1, 0, n, 0, 0, time.UTC)
	date := wages.TimeDate{Year: at.Year(), Month: int(at.Month()), Day: at.Day()}
	return &wages.ClockTime{Date: date, Hour: at.Hour(), Minute: at.Minute()}
}

func TestSamplePayslip(t *testing.T) {
	for _, folder := range []string{usualSample, leaveSample, joinerSample} {
		got, err := run(folder+"/contract.txt", folder+"/january.json")
		must(t, err)
		if got != readFile(t, folder+"/payslip.txt") {
			t.Errorf("the payslip isn't %s/payslip.txt:\n%s", folder, got)
		}
	}
}

// dates counts its days from 1 January 2027, which is 1.
func dates(first, last int) (all []wages.TimeDate) {
	for day := first; day <= last; day++ {
		all = append(all, minute((day-1)*24*60).Date)
	}
	return all
}

func TestHolidayWorkAndStepsOfLeaveArePrinted(t *testing.T) {
	sheet := timesheet(1)
	sheet.Shifts = []wages.Shift{shift(11, 6, 9)}
	sheet.Holidays = dates(11, 11)
	sheet.Leave = []wages.Leave{{Kind: "sick", Dates: dates(10, 12), UsedBefore: 44}, {Kind: "annual", UsedBefore: 2}}
	slip, err := sampleContract(t, leaveSample).Payslip(sheet)
	must(t, err)
	text := regexp.MustCompile(" +").ReplaceAllString(render("", slip), " ")
	for _, want := range []string{
		"holiday work 3:00 x 12.00 x 200% 72.00 [7.2: ",
		"holiday off 5:00 x 12.00 x 100% 60.00 [7.1: ",
		"sick leave 8:00 x 12.00 x 50% 48.00 [7.4: ",
		"sick leave 8:00 x 12.00 x 0% 0.00 [7.4: ",
		"2027-01-10 sick leave 8:00 50%\n 2027-01-11 holiday off 5:00 100%\n 2027-01-12 sick leave 8:00 0%\n",
		"Days of sick leave used: 44 before this month, 46 after it.\n",
		"Days of annual leave used: 2 before this month, 2 after it.\n",
		"2027-01-11 06:00 to 09:00 3:00 holiday work\n",
	} {
		if !strings.Contains(text, "\n "+want) {
			t.Errorf("%q isn't in:\n%s", want, text)
		}
	}
}

func TestGivenDatesArePrintedUnderTheHeading(t *testing.T) {
	contract, sheet := sample(t)
	plain, err := contract.Payslip(sheet)
	must(t, err)
	heading, rest, _ := strings.Cut(render("", plain), "\n")

	first, last := &wages.TimeDate{Year: 2020, Month: 3, Day: 1}, &wages.TimeDate{Year: 2030, Month: 12, Day: 31}
	const firstLine, lastLine = "First date of employment: 2020-03-01\n", "Last date of employment: 2030-12-31\n"
	for want, given := range map[string]wages.Employment{
		firstLine:            {FirstDate: first},
		lastLine:             {LastDate: last},
		firstLine + lastLine: {FirstDate: first, LastDate: last},
	} {
		sheet.Employment = given
		slip, err := contract.Payslip(sheet)
		must(t, err)
		if got := render("", slip); got != heading+"\n"+want+rest {
			t.Errorf("want just %q added, got:\n%s", want, got)
		}
	}
}

// checkHours adds a line to the sample contract, and checks how the printed hours begin.
func checkHours(t *testing.T, extra string, sheet wages.Timesheet, want ...string) {
	t.Helper()
	slip, err := sampleContract(t, usualSample, extra).Payslip(sheet)
	must(t, err)
	_, hours, _ := strings.Cut(render("", slip), "\nHours\n")
	if !strings.HasPrefix(hours, "  "+strings.Join(want, "\n  ")+"\n") {
		t.Errorf("the hours are:\n%s", hours)
	}
}

// timesheet returns an empty one for a month of 2027.
func timesheet(month int) wages.Timesheet {
	return wages.Timesheet{
		Month:        wages.TimeYearMonth{Year: 2027, Month: month},
		CompleteFrom: wages.TimeDate{Year: 2026, Month: 12, Day: 26},
	}
}

// shift counts its day from 1 January 2027, which is 1, and its hours from that day's start.
func shift(day, from, until int) wages.Shift {
	start := (day - 1) * 24
	return wages.Shift{ClockIn: *minute((start + from) * 60), ClockOut: minute((start + until) * 60)}
}

func TestWorkdayIsPrintedAboveTheHours(t *testing.T) {
	const firstOfMay = 121
	sheet := timesheet(5)
	sheet.Shifts = []wages.Shift{shift(firstOfMay, 18, 24), shift(firstOfMay+1, 1, 4)}
	checkHours(t, "2.3: the workday begins at 12:00", sheet,
		"Each workday begins at 12:00.  [2.3: the workday begins at 12:00]",
		"2027-05-01 18:00 to 22:00   4:00  ordinary",
		"2027-05-01 22:00 to 00:00   2:00  ordinary, night",
		"2027-05-02 01:00 to 03:00   2:00  ordinary, night, workday of 2027-05-01",
		"2027-05-02 03:00 to 04:00   1:00  daily overtime, night, workday of 2027-05-01")
}

func TestWorkdayIsNamedWithoutAClause(t *testing.T) {
	check := func(night []wages.Shift, gross int, want ...string) {
		t.Helper()
		sheet := timesheet(1)
		sheet.Shifts = night
		for day := 10; day <= 14; day++ {
			sheet.Shifts = append(sheet.Shifts, shift(day, 6, 14))
		}
		slip, err := sampleContract(t, joinerSample).Payslip(sheet)
		must(t, err)
		named := regexp.MustCompile(`\S.*workday of.*`).FindAllString(render("", slip), -1)
		if slip.Gross != gross || !slices.Equal(named, want) {
			t.Errorf("the gross is %d, and these rows name a workday: %q", slip.Gross, named)
		}
	}
	check([]wages.Shift{shift(8, 22, 30)}, 109_600,
		"2027-01-09 00:00 to 04:00   4:00  ordinary, night, workday of 2027-01-08",
		"2027-01-09 04:00 to 06:00   2:00  ordinary, workday of 2027-01-08")
	check([]wages.Shift{shift(8, 22, 24), shift(9, 0, 6)}, 111_400)
}

// A worker takes a row for its own date's workday, unless it names another.
func TestEachStretchsWorkdayCanBeReadBack(t *testing.T) {
	row := regexp.MustCompile(`(?m)^  (\S+) \d\d:\d\d to .*?(?:, workday of (\S+))?$`)
	for seed := range uint64(200) {
		rng := rand.New(rand.NewPCG(seed, 0))
		clause := ""
		if rng.IntN(2) == 0 {
			clause = fmt.Sprintf("2.3: the workday begins at %d:00", rng.IntN(24))
		}
		sheet := timesheet(1)
		for end := 0; end < 32*24*60; {
			start := end + rng.IntN(24*60)
			end = start + 1 + rng.IntN(50*60)
			drawn := wages.Shift{ClockIn: *minute(start)}
			if rng.IntN(6) > 0 {
				drawn.ClockOut = minute(end)
			}
			sheet.Shifts = append(sheet.Shifts, drawn)
		}
		slip, err := sampleContract(t, joinerSample, clause).Payslip(sheet)
		must(t, err)

		rows := row.FindAllStringSubmatch(render("", slip), -1)
		if len(rows) != len(slip.Stretches) {
			t.Fatalf("seed %d: %d stretches have %d rows", seed, len(slip.Stretches), len(rows))
		}
		for at, stretch := range slip.Stretches {
			text, date, named := rows[at][0], rows[at][1], rows[at][2]
			if cmp.Or(named, date) != stretch.Workday.String() || named == date {
				t.Fatalf("seed %d: a stretch of %s is printed as %q", seed, stretch.Workday, text)
			}
		}
	}
}

func TestWorkOutsideTheDatesIsAmongTheThingsToSettle(t *testing.T) {
	sheet := timesheet(1)
	sheet.Employment.LastDate = &minute(-1).Date
	sheet.Shifts = []wages.Shift{shift(0, 18, 24), {ClockIn: *minute(60)}}
	slip, err := sampleContract(t, joinerSample).Payslip(sheet)
	must(t, err)
	text := regexp.MustCompile(" +").ReplaceAllString(render("", slip), " ")
	for _, want := range []string{
		"Please settle these with the wage office\n The shift from 2027-01-01 01:00 has no clock-out",
		" The shift from 2027-01-01 01:00 is paid, but its workday is outside the dates of employment.\n\nEarnings",
		" housing allowance 0 x 400.00 0.00 [5.1: ",
		" attendance allowance 0 x 100.00 0.00 [5.3: ",
		" gross pay 168.00\n",
	} {
		if !strings.Contains(text, "\n"+want) {
			t.Errorf("%q isn't in:\n%s", want, text)
		}
	}
}

func TestFirstWeekIsPrintedAboveTheHours(t *testing.T) {
	sheet := timesheet(2)
	for day := 30; day <= 35; day++ {
		sheet.Shifts = append(sheet.Shifts, shift(day, 13, 22))
	}
	checkHours(t, "", sheet,
		"The week from 2027-01-30 has 16:00 ordinary already counted before the 1st.  "+
			"[3.2: overtime after 45:00 a week from saturday pays 125%]",
		"2027-02-01 13:00 to 21:00   8:00  ordinary")
}

func TestBadContractNamesItsLine(t *testing.T) {
	_, err := wages.Compile("1: wages are in AED with 2 decimals\n2: pay 12.505 an hour")
	var bad wages.BadContract
	if !errors.As(err, &bad) || *bad.Line != 2 || bad.Mistake != wages.MistakeBadAmount {
		t.Errorf("got %v", err)
	}
}

// checkCompileCost compiles the sample contract with a head and a thousand numbered items after it.
// It counts the bytes allocated, which unlike the time don't depend on the machine.
func checkCompileCost(t *testing.T, head, item string) {
	t.Helper()
	source := sampleSource(t, usualSample, head)
	for n := range 1000 {
		source += strings.ReplaceAll(item, "N", fmt.Sprint(n))
	}

	var before, after runtime.MemStats
	runtime.ReadMemStats(&before)
	contract, err := wages.Compile(source)
	runtime.ReadMemStats(&after)
	must(t, err)
	contract.Close()
	if used := int(after.TotalAlloc - before.TotalAlloc); used > 200*len(source) {
		t.Errorf("%q: %d bytes of contract took %d to compile", head+item, len(source), used)
	}
}

func TestLongContractIsCheapToCompile(t *testing.T) {
	checkCompileCost(t, "7: never deduct fee", ", fee_N")
	checkCompileCost(t, "7: may deduct fee", ", fee_N")
	checkCompileCost(t, "", "7.N: never deduct fee_N\n")
	checkCompileCost(t, "", "7.N: may deduct fee_N\n")
	checkCompileCost(t, "", "7.N: allowance extra_N is 1.00 a month\n")
	checkCompileCost(t, "7: a day off counts as 8:00\n", "7.N: leave kind_N pays 50%\n")
	checkCompileCost(t, "7: a day off counts as 8:00\n8: leave sick pays 50% for 1 days", " then 50% for 1 days")
	checkCompileCost(t, "", "# Comment N\n")
}

func TestShiftEnteredTwiceIsRefused(t *testing.T) {
	contract, sheet := sample(t)
	sheet.Shifts = append(sheet.Shifts, sheet.Shifts[2])
	_, err := contract.Payslip(sheet)
	var overlap wages.BadShiftOverlap
	if !errors.As(err, &overlap) || overlap.First.String() != "2027-01-02 06:00" {
		t.Errorf("got %v", err)
	}
}

func TestTimesheetHasToCoverTheFirstWeek(t *testing.T) {
	contract, sheet := sample(t)
	needed, err := contract.NeededFrom(sheet.Month)
	must(t, err)
	sheet.CompleteFrom = minute(0).Date
	_, err = contract.Payslip(sheet)
	var late wages.StartsTooLate
	if !errors.As(err, &late) || late.NeededFrom != needed || needed.String() != "2026-12-26" {
		t.Errorf("got %v and %v", err, needed)
	}
}

func TestBadLeaveNamesItsKind(t *testing.T) {
	contract, sheet := sample(t)
	for kind, shown := range map[string]string{"Sick": `Sick`, "sick\nleave": `"sick\x0aleave"`} {
		sheet.Leave = []wages.Leave{{Kind: kind}}
		_, err := contract.Payslip(sheet)
		var unknown wages.BadLeaveUnknownKind
		if !errors.As(err, &unknown) || unknown.Kind != kind || !strings.HasSuffix(err.Error(), " "+shown) {
			t.Errorf("got %v", err)
		}
	}
}

func TestBadEmploymentSaysWhich(t *testing.T) {
	contract, sheet := sample(t)
	sheet.Shifts = nil
	sheet.Employment.FirstDate = &wages.TimeDate{Year: 2027, Month: 2, Day: 1}
	_, err := contract.Payslip(sheet)
	if !errors.Is(err, wages.BadEmploymentOutsideMonth) || !strings.HasSuffix(err.Error(), "none of the month") {
		t.Errorf("got %v", err)
	}

	sheet.Employment.LastDate = &wages.TimeDate{Year: 2027, Month: 1, Day: 31}
	_, err = contract.Payslip(sheet)
	if !errors.Is(err, wages.BadEmploymentLastBeforeFirst) || !strings.HasSuffix(err.Error(), "before the first") {
		t.Errorf("got %v", err)
	}
}

func TestImpossibleValuesAreRejected(t *testing.T) {
	for name, spoil := range map[string]func(*wages.Timesheet){
		"negative deduction": func(s *wages.Timesheet) { s.Deductions[0].Amount = -1 },
		"no clock-in":        func(s *wages.Timesheet) { s.Shifts[0].ClockIn = wages.ClockTime{} },
		"hour 24":            func(s *wages.Timesheet) { s.Shifts[0].ClockOut.Hour = 24 },
		"negative leave":     func(s *wages.Timesheet) { s.Leave = []wages.Leave{{UsedBefore: -1}} },
		"no date":            func(s *wages.Timesheet) { s.Holidays = []wages.TimeDate{{}} },
		"empty last date":    func(s *wages.Timesheet) { s.Employment.LastDate = &wages.TimeDate{} },
		"30 February":        func(s *wages.Timesheet) { s.Excused[0].Month, s.Excused[0].Day = 2, 30 },
	} {
		contract, sheet := sample(t)
		spoil(&sheet)
		if _, err := contract.Payslip(sheet); !errors.Is(err, wages.ErrInvalidArgument) {
			t.Errorf("%s: got %v", name, err)
		}
	}
}

func loadText(t *testing.T, text string) (record, error) {
	t.Helper()
	path := filepath.Join(t.TempDir(), "record.json")
	must(t, os.WriteFile(path, []byte(text), 0o600))
	return loadRecord(path)
}

func checkRefused(t *testing.T, text string) {
	t.Helper()
	if _, err := loadText(t, text); err == nil {
		t.Errorf("%s was accepted", text)
	}
}

func TestBadRecordIsRefused(t *testing.T) {
	checkRefused(t, `{"Timesheet": {"Shifts": [{"Clock_out": ""}]}}`)
	checkRefused(t, `{} {}`)
	checkRefused(t, `{}} {"Worker": "Another"}`)

	// The "}, {" between two shifts was left out.
	checkRefused(t, `{"Timesheet": {"Shifts": [{
		"ClockIn": "2027-01-04 06:00", "ClockOut": "2027-01-04 14:00",
		"ClockIn": "2027-01-05 06:00", "ClockOut": "2027-01-05 14:00"}]}}`)
}

func TestNoPartOfARecordIsIgnored(t *testing.T) {
	text := readFile(t, usualSample+"/january.json")

	// Any field may be given twice, and the decoder matches names in either case.
	for _, at := range regexp.MustCompile(`"\w+":`).FindAllStringIndex(text, -1) {
		key := text[at[0]:at[1]]
		for _, again := range []string{key, strings.ToLower(key), strings.ToUpper(key)} {
			checkRefused(t, text[:at[0]]+again+" null, "+text[at[0]:])
		}
	}
	for extra := '!'; extra <= '~'; extra++ {
		checkRefused(t, text+string(extra))
	}
}

func checkRefusedFor(t *testing.T, key, text string) {
	t.Helper()
	if _, err := loadText(t, text); err == nil || !strings.Contains(err.Error(), key) {
		t.Errorf("%s wasn't refused for its %s: %v", text, key, err)
	}
}

// januaryWith returns a record that has no shifts, and one more member in its timesheet.
func januaryWith(member string) string {
	return `{"Timesheet": {"Month": "2027-01", "CompleteFrom": "2026-12-26", ` + member + `}}`
}

func TestLeaveNeedsTheDaysUsedBefore(t *testing.T) {
	sick := func(count string) string {
		return januaryWith(`"Leave": [{"Kind": "sick", "Dates": ["2027-01-04", "2027-01-05"]` + count + `}]`)
	}
	checkRefusedFor(t, "UsedBefore", sick(``))
	checkRefusedFor(t, "UsedBefore", sick(`, "UsedBefore": null`))

	contract := sampleContract(t, joinerSample, "7.4: leave sick pays 100% for 15 days then 50% for 30 days")
	for count, gross := range map[string]int{`, "UsedBefore": 0`: 59_200, `, "usedbefore": 45`: 40_000} {
		month, err := loadText(t, sick(count))
		must(t, err)
		slip, err := contract.Payslip(month.Timesheet)
		must(t, err)
		if slip.Gross != gross {
			t.Errorf("%s: got %d, want %d", count, slip.Gross, gross)
		}
	}
}

func TestDeductionNeedsItsAmount(t *testing.T) {
	asking := func(second string) string {
		return januaryWith(`"Deductions": [{"Category": "advance", "Amount": 100}, ` + second + `]`)
	}
	checkRefusedFor(t, "Amount", asking(`{"Category": "fine"}`))
	checkRefusedFor(t, "Amount", asking(`{"Category": "fine", "Amount": null}`))
	checkRefusedFor(t, "Amount", asking(`null`))

	_, err := loadText(t, asking(`{"Category": "fine", "Amount": 0}`))
	must(t, err)
}

// This finds the numbers from the record's type, so it covers one that the library adds later.
func TestNoNumberIsTakenForZero(t *testing.T) {
	text := skeleton(reflect.TypeFor[record]())
	_, err := loadText(t, text)
	must(t, err)

	numbers := regexp.MustCompile(`"(\w+)":0`).FindAllStringSubmatchIndex(text, -1)
	if len(numbers) == 0 {
		t.Fatalf("%s has no numbers", text)
	}
	tidy := strings.NewReplacer(",,", ",", "{,", "{", ",}", "}")
	for _, at := range numbers {
		before, key, after := text[:at[0]], text[at[2]:at[3]], text[at[1]:]
		checkRefusedFor(t, key, tidy.Replace(before+after))
		checkRefusedFor(t, key, fmt.Sprintf("%s%q:null%s", before, key, after))
	}
}

// skeleton returns JSON with every key of a type, one item in each list, and 0 for each number.
func skeleton(shape reflect.Type) string {
	isText := reflect.PointerTo(shape).Implements(reflect.TypeFor[encoding.TextUnmarshaler]())
	switch {
	case shape.Kind() == reflect.Struct && !isText:
		var members []string
		for _, field := range reflect.VisibleFields(shape) {
			members = append(members, fmt.Sprintf("%q:%s", field.Name, skeleton(field.Type)))
		}
		return "{" + strings.Join(members, ",") + "}"
	case shape.Kind() == reflect.Slice:
		return "[" + skeleton(shape.Elem()) + "]"
	case shape.ConvertibleTo(reflect.TypeFor[float64]()):
		return "0"
	}
	return "null"
}

func TestEveryCodeHasWording(t *testing.T) {
	if len(categoryNames) != len(wages.CategoryCases()) || len(rulingNames) != len(wages.RulingCases()) {
		t.Error("a category or a ruling has no name")
	}

	// This panics on a flag, a basis or a kind of time off that it doesn't know.
	slip := wages.Payslip{Flags: wages.FlagCases()}
	for _, basis := range wages.BasisCases() {
		if _, needsKind := basis.(wages.BasisTimeOff); !needsKind {
			slip.Earnings = append(slip.Earnings, wages.Earning{Basis: basis})
		}
	}
	for _, kind := range wages.TimeOffCases() {
		slip.Earnings = append(slip.Earnings, wages.Earning{Basis: wages.BasisTimeOff{Kind: kind}})
	}
	render("", slip)
}

func TestCategoryCannotForgeALine(t *testing.T) {
	contract, sheet := sample(t)
	sheet.Deductions[3].Category = "uniform\n\nNet pay: 9000.00\n"
	slip, err := contract.Payslip(sheet)
	must(t, err)
	if text := render("", slip); strings.Count(text, "\nNet pay:") != 1 {
		t.Errorf("the payslip has two nets:\n%s", text)
	}
}

func TestOutsideTextCannotChangeTheLayout(t *testing.T) {
	renderWith := func(text string) string {
		clause := wages.Clause{Reference: text, Text: text}
		return render(text, wages.Payslip{
			Workday:    &wages.Workday{Clause: clause},
			FirstWeek:  &wages.FirstWeek{Clause: clause},
			DayOff:     &wages.FullDayOff{Clause: clause},
			DaysOff:    []wages.DayOff{{Kind: wages.TimeOffLeave{Name: text}}},
			LeaveUsed:  []wages.LeaveUsed{{Kind: text}},
			Flags:      []wages.Flag{wages.FlagMissingClockOut{Clause: clause}},
			Earnings:   []wages.Earning{{Basis: wages.BasisAllowance{Name: text}, Clause: clause}},
			Cap:        &wages.Cap{Clause: clause},
			Deductions: []wages.Deduction{{Request: wages.Request{Category: text}, Clause: &clause}},
		})
	}
	for c := range rune(0x10000) {
		if unicode.In(c, unicode.Cc, unicode.Zl, unicode.Zp, unicode.Bidi_Control) &&
			renderWith("a"+string(c)+"b") != renderWith("a b") {
			t.Errorf("%U isn't printed as a space", c)
		}
	}

	// This name has a zero-width joiner, which is part of its spelling.
	if name := "आचार्\u200dय"; !strings.Contains(renderWith(name), name) {
		t.Errorf("%s was changed", name)
	}
}

func TestMoneyHasItsCurrencysDecimals(t *testing.T) {
	for decimals, want := range map[int]string{0: "75", 2: "0.75", 3: "0.075"} {
		if got := (page{currency: wages.Currency{Decimals: decimals}}).money(75); got != want {
			t.Errorf("got %s, want %s", got, want)
		}
	}
}

func TestGoroutinesShareAContract(t *testing.T) {
	contract, sheet := sample(t)
	var group sync.WaitGroup
	for shifts := range len(sheet.Shifts) {
		own := sheet
		own.Shifts = sheet.Shifts[:shifts]
		want, err := contract.Payslip(own)
		must(t, err)
		group.Add(1)
		go func() {
			defer group.Done()
			for range 50 {
				if got, err := contract.Payslip(own); err != nil || !reflect.DeepEqual(got, want) {
					t.Errorf("the payslip for %d shifts changed: %v", shifts, err)
				}
			}
		}()
	}
	group.Wait()
}

// No month can have more shifts than this one, which has one for each minute.
func TestFullestMonth(t *testing.T) {
	const minutes = 31 * 24 * 60
	contract, sheet := sample(t)
	sheet.Shifts = nil
	for n := minutes - 1; n >= 0; n-- {
		sheet.Shifts = append(sheet.Shifts, wages.Shift{ClockIn: *minute(n), ClockOut: minute(n + 1)})
	}
	slip, err := contract.Payslip(sheet)
	must(t, err)
	paid := 0
	for _, earning := range slip.Earnings {
		if base, ok := earning.Basis.(wages.BasisBase); ok {
			paid += base.Time.Minutes
		}
	}
	if paid != minutes || len(slip.Stretches) != minutes {
		t.Errorf("paid %d minutes in %d stretches", paid, len(slip.Stretches))
	}
}

// This has a shift for each minute from the 2nd to the 30th, and the holidays and leave of some centuries.
func TestLongListsOfHolidaysAndLeave(t *testing.T) {
	const minutes = 31 * 24 * 60
	sheet := timesheet(1)
	for n := 24 * 60; n < minutes-24*60; n++ {
		sheet.Shifts = append(sheet.Shifts, wages.Shift{ClockIn: *minute(n), ClockOut: minute(n + 1)})
	}
	sheet.Holidays = dates(-100_000, 30)
	sheet.Leave = []wages.Leave{{Kind: "annual", Dates: dates(-100_000, 30)}, {Kind: "sick", Dates: dates(31, 100_000)}}
	slip, err := sampleContract(t, leaveSample).Payslip(sheet)
	must(t, err)

	// That's 29 days of holiday work at 24.00, their nights, a day of sick leave and the allowances.
	if want := 29*24*2400 + 29*6*300 + 9600 + 29*1500 + 10_000; slip.Gross != want {
		t.Errorf("got %d, want %d", slip.Gross, want)
	}
}

func BenchmarkPayslip(b *testing.B) {
	contract, sheet := sample(b)
	for b.Loop() {
		_, err := contract.Payslip(sheet)
		must(b, err)
	}
}
