// The samples, dates and timesheets that the tests share.

package main

import (
	"os"
	"path/filepath"
	"strings"
	"testing"
	"time"

	"stet/wages"
)

// Each of these folders has a contract.txt, a january.json and the payslip.txt that they give.
const (
	usualSample  = "sample"
	leaveSample  = "sample/leave"
	joinerSample = "sample/joiner"
)

// sampleSource returns the text of a sample's contract, with any extra lines at its end.
func sampleSource(t testing.TB, folder string, extra ...string) string {
	t.Helper()
	return readFile(t, folder+"/contract.txt") + strings.Join(extra, "\n")
}

// sampleContract compiles that text, and closes the contract when the test ends.
func sampleContract(t testing.TB, folder string, extra ...string) *wages.Contract {
	t.Helper()
	contract, err := wages.Compile(sampleSource(t, folder, extra...))
	must(t, err)
	t.Cleanup(func() { contract.Close() })
	return contract
}

// sample returns the usual sample's contract and timesheet.
func sample(t testing.TB) (*wages.Contract, wages.Timesheet) {
	t.Helper()
	month, err := loadRecord(usualSample + "/january.json")
	must(t, err)
	return sampleContract(t, usualSample), month.Timesheet
}

func readFile(t testing.TB, path string) string {
	t.Helper()
	text, err := os.ReadFile(path)
	must(t, err)
	return string(text)
}

// writeFile returns the path of a new file, which is removed when the test ends.
func writeFile(t testing.TB, name, text string) string {
	t.Helper()
	path := filepath.Join(t.TempDir(), name)
	must(t, os.WriteFile(path, []byte(text), 0o600))
	return path
}

func must(t testing.TB, err error) {
	t.Helper()
	if err != nil {
		t.Fatal(err)
	}
}

// minute returns the time that's n minutes into 2027.
func minute(n int) *wages.ClockTime {
	at := time.Date(2027, 1, 1, 0, n, 0, 0, time.UTC)
	date := wages.TimeDate{Year: at.Year(), Month: int(at.Month()), Day: at.Day()}
	return &wages.ClockTime{Date: date, Hour: at.Hour(), Minute: at.Minute()}
}

// dates counts its days from 1 January 2027, which is 1.
func dates(first, last int) (all []wages.TimeDate) {
	for day := first; day <= last; day++ {
		all = append(all, minute((day-1)*24*60).Date)
	}
	return all
}

// shift counts its day from 1 January 2027, which is 1, and its hours from that day's start.
func shift(day, from, until int) wages.Shift {
	start := (day - 1) * 24
	return wages.Shift{ClockIn: *minute((start + from) * 60), ClockOut: minute((start + until) * 60)}
}

// timesheet returns an empty one for a month of 2027.
func timesheet(month int) wages.Timesheet {
	return wages.Timesheet{
		Month:        wages.TimeYearMonth{Year: 2027, Month: month},
		CompleteFrom: wages.TimeDate{Year: 2026, Month: 12, Day: 26},
	}
}
