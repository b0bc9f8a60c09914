// Tests of the library as Go sees it: its errors, and a contract that's shared.

package main

import (
	"errors"
	"reflect"
	"strings"
	"sync"
	"testing"

	"stet/wages"
)

func TestBadContractNamesItsLine(t *testing.T) {
	_, err := wages.Compile("1: wages are in AED with 2 decimals\n2: pay 12.505 an hour")
	var bad wages.BadContract
	if !errors.As(err, &bad) || *bad.Line != 2 || bad.Mistake != wages.MistakeBadAmount {
		t.Errorf("got %v", err)
	}
}

func TestShiftEnteredTwiceIsRefused(t *testing.T) {
	contract, sheet := sample(t)
	sheet.Shifts = append(sheet.Shifts, sheet.Shifts[2])
	_, err := contract.Payslip(sheet)
	var overlap wages.BadShiftOverlap
	if !errors.As(err, &overlap) || overlap.First.String() != "2027-01-02 06:00" {
		t.Errorf("got %v", err)
	}
}

func TestTimesheetHasToCoverTheFirstWeek(t *testing.T) {
	contract, sheet := sample(t)
	needed, err := contract.NeededFrom(sheet.Month)
	must(t, err)
	sheet.CompleteFrom = minute(0).Date
	_, err = contract.Payslip(sheet)
	var late wages.StartsTooLate
	if !errors.As(err, &late) || late.NeededFrom != needed || needed.String() != "2026-12-26" {
		t.Errorf("got %v and %v", err, needed)
	}
}

func TestBadLeaveNamesItsKind(t *testing.T) {
	contract, sheet := sample(t)
	for kind, shown := range map[string]string{"Sick": `Sick`, "sick\nleave": `"sick\x0aleave"`} {
		sheet.Leave = []wages.Leave{{Kind: kind}}
		_, err := contract.Payslip(sheet)
		var unknown wages.BadLeaveUnknownKind
		if !errors.As(err, &unknown) || unknown.Kind != kind || !strings.HasSuffix(err.Error(), " "+shown) {
			t.Errorf("got %v", err)
		}
	}
}

func TestBadEmploymentSaysWhich(t *testing.T) {
	contract, sheet := sample(t)
	sheet.Shifts = nil
	sheet.Employment.FirstDate = &wages.TimeDate{Year: 2027, Month: 2, Day: 1}
	_, err := contract.Payslip(sheet)
	if !errors.Is(err, wages.BadEmploymentOutsideMonth) || !strings.HasSuffix(err.Error(), "none of the month") {
		t.Errorf("got %v", err)
	}

	sheet.Employment.LastDate = &wages.TimeDate{Year: 2027, Month: 1, Day: 31}
	_, err = contract.Payslip(sheet)
	if !errors.Is(err, wages.BadEmploymentLastBeforeFirst) || !strings.HasSuffix(err.Error(), "before the first") {
		t.Errorf("got %v", err)
	}
}

func TestImpossibleValuesAreRejected(t *testing.T) {
	for name, spoil := range map[string]func(*wages.Timesheet){
		"negative deduction": func(s *wages.Timesheet) { s.Deductions[0].Amount = -1 },
		"no clock-in":        func(s *wages.Timesheet) { s.Shifts[0].ClockIn = wages.ClockTime{} },
		"hour 24":            func(s *wages.Timesheet) { s.Shifts[0].ClockOut.Hour = 24 },
		"negative leave":     func(s *wages.Timesheet) { s.Leave = []wages.Leave{{UsedBefore: -1}} },
		"no date":            func(s *wages.Timesheet) { s.Holidays = []wages.TimeDate{{}} },
		"empty last date":    func(s *wages.Timesheet) { s.Employment.LastDate = &wages.TimeDate{} },
		"30 February":        func(s *wages.Timesheet) { s.Excused[0].Month, s.Excused[0].Day = 2, 30 },
	} {
		contract, sheet := sample(t)
		spoil(&sheet)
		if _, err := contract.Payslip(sheet); !errors.Is(err, wages.ErrInvalidArgument) {
			t.Errorf("%s: got %v", name, err)
		}
	}
}

func TestGoroutinesShareAContract(t *testing.T) {
	contract, sheet := sample(t)
	var group sync.WaitGroup
	for shifts := range len(sheet.Shifts) {
		own := sheet
		own.Shifts = sheet.Shifts[:shifts]
		want, err := contract.Payslip(own)
		must(t, err)
		group.Add(1)
		go func() {
			defer group.Done()
			for range 50 {
				if got, err := contract.Payslip(own); err != nil || !reflect.DeepEqual(got, want) {
					t.Errorf("the payslip for %d shifts changed: %v", shifts, err)
				}
			}
		}()
	}
	group.Wait()
}
