// Tests of the largest inputs, and of what a call costs.

package main

import (
	"fmt"
	"runtime"
	"strings"
	"testing"

	"stet/wages"
)

// checkCompileCost compiles the sample contract with a head and a thousand numbered items after it.
// It counts the bytes allocated, which unlike the time don't depend on the machine.
func checkCompileCost(t *testing.T, head, item string) {
	t.Helper()
	source := sampleSource(t, usualSample, head)
	for n := range 1000 {
		source += strings.ReplaceAll(item, "N", fmt.Sprint(n))
	}

	var before, after runtime.MemStats
	runtime.ReadMemStats(&before)
	contract, err := wages.Compile(source)
	runtime.ReadMemStats(&after)
	must(t, err)
	contract.Close()
	if used := int(after.TotalAlloc - before.TotalAlloc); used > 200*len(source) {
		t.Errorf("%q: %d bytes of contract took %d to compile", head+item, len(source), used)
	}
}

func TestLongContractIsCheapToCompile(t *testing.T) {
	checkCompileCost(t, "7: never deduct fee", ", fee_N")
	checkCompileCost(t, "7: may deduct fee", ", fee_N")
	checkCompileCost(t, "", "7.N: never deduct fee_N\n")
	checkCompileCost(t, "", "7.N: may deduct fee_N\n")
	checkCompileCost(t, "", "7.N: allowance extra_N is 1.00 a month\n")
	checkCompileCost(t, "7: a day off counts as 8:00\n", "7.N: leave kind_N pays 50%\n")
	checkCompileCost(t, "7: a day off counts as 8:00\n8: leave sick pays 50% for 1 days", " then 50% for 1 days")
	checkCompileCost(t, "", "# Comment N\n")
}

// No month can have more shifts than this one, which has one for each minute.
func TestFullestMonth(t *testing.T) {
	const minutes = 31 * 24 * 60
	contract, sheet := sample(t)
	sheet.Shifts = nil
	for n := minutes - 1; n >= 0; n-- {
		sheet.Shifts = append(sheet.Shifts, wages.Shift{ClockIn: *minute(n), ClockOut: minute(n + 1)})
	}
	slip, err := contract.Payslip(sheet)
	must(t, err)
	paid := 0
	for _, earning := range slip.Earnings {
		if base, ok := earning.Basis.(wages.BasisBase); ok {
			paid += base.Time.Minutes
		}
	}
	if paid != minutes || len(slip.Stretches) != minutes {
		t.Errorf("paid %d minutes in %d stretches", paid, len(slip.Stretches))
	}
}

// This has a shift for each minute from the 2nd to the 30th, and the holidays and leave of some centuries.
func TestLongListsOfHolidaysAndLeave(t *testing.T) {
	const minutes = 31 * 24 * 60
	sheet := timesheet(1)
	for n := 24 * 60; n < minutes-24*60; n++ {
		sheet.Shifts = append(sheet.Shifts, wages.Shift{ClockIn: *minute(n), ClockOut: minute(n + 1)})
	}
	sheet.Holidays = dates(-100_000, 30)
	sheet.Leave = []wages.Leave{{Kind: "annual", Dates: dates(-100_000, 30)}, {Kind: "sick", Dates: dates(31, 100_000)}}
	slip, err := sampleContract(t, leaveSample).Payslip(sheet)
	must(t, err)

	// That's 29 days of holiday work at 24.00, their nights, a day of sick leave and the allowances.
	if want := 29*24*2400 + 29*6*300 + 9600 + 29*1500 + 10_000; slip.Gross != want {
		t.Errorf("got %d, want %d", slip.Gross, want)
	}
}

func BenchmarkPayslip(b *testing.B) {
	contract, sheet := sample(b)
	for b.Loop() {
		_, err := contract.Payslip(sheet)
		must(b, err)
	}
}
