// Tests of reading a worker's record.

package main

import (
	"encoding"
	"fmt"
	"reflect"
	"regexp"
	"strings"
	"testing"
)

func loadText(t *testing.T, text string) (record, error) {
	t.Helper()
	return loadRecord(writeFile(t, "record.json", text))
}

func checkRefused(t *testing.T, text string) {
	t.Helper()
	if _, err := loadText(t, text); err == nil {
		t.Errorf("%s was accepted", text)
	}
}

func TestBadRecordIsRefused(t *testing.T) {
	checkRefused(t, `{"Timesheet": {"Shifts": [{"Clock_out": ""}]}}`)
	checkRefused(t, `{} {}`)
	checkRefused(t, `{}} {"Worker": "Another"}`)

	// The "}, {" between two shifts was left out.
	checkRefused(t, `{"Timesheet": {"Shifts": [{
		"ClockIn": "2027-01-04 06:00", "ClockOut": "2027-01-04 14:00",
		"ClockIn": "2027-01-05 06:00", "ClockOut": "2027-01-05 14:00"}]}}`)
}

func TestNoPartOfARecordIsIgnored(t *testing.T) {
	text := readFile(t, usualSample+"/january.json")

	// Any field may be given twice, and the decoder matches names in either case.
	for _, at := range regexp.MustCompile(`"\w+":`).FindAllStringIndex(text, -1) {
		key := text[at[0]:at[1]]
		for _, again := range []string{key, strings.ToLower(key), strings.ToUpper(key)} {
			checkRefused(t, text[:at[0]]+again+" null, "+text[at[0]:])
		}
	}
	for extra := '!'; extra <= '~'; extra++ {
		checkRefused(t, text+string(extra))
	}
}

func checkRefusedFor(t *testing.T, key, text string) {
	t.Helper()
	if _, err := loadText(t, text); err == nil || !strings.Contains(err.Error(), key) {
		t.Errorf("%s wasn't refused for its %s: %v", text, key, err)
	}
}

// januaryWith returns a record that has no shifts, and one more member in its timesheet.
func januaryWith(member string) string {
	return `{"Timesheet": {"Month": "2027-01", "CompleteFrom": "2026-12-26", ` + member + `}}`
}

func TestLeaveNeedsTheDaysUsedBefore(t *testing.T) {
	sick := func(count string) string {
		return januaryWith(`"Leave": [{"Kind": "sick", "Dates": ["2027-01-04", "2027-01-05"]` + count + `}]`)
	}
	checkRefusedFor(t, "UsedBefore", sick(``))
	checkRefusedFor(t, "UsedBefore", sick(`, "UsedBefore": null`))

	contract := sampleContract(t, joinerSample, "7.4: leave sick pays 100% for 15 days then 50% for 30 days")
	for count, gross := range map[string]int{`, "UsedBefore": 0`: 59_200, `, "usedbefore": 45`: 40_000} {
		month, err := loadText(t, sick(count))
		must(t, err)
		slip, err := contract.Payslip(month.Timesheet)
		must(t, err)
		if slip.Gross != gross {
			t.Errorf("%s: got %d, want %d", count, slip.Gross, gross)
		}
	}
}

func TestDeductionNeedsItsAmount(t *testing.T) {
	asking := func(second string) string {
		return januaryWith(`"Deductions": [{"Category": "advance", "Amount": 100}, ` + second + `]`)
	}
	checkRefusedFor(t, "Amount", asking(`{"Category": "fine"}`))
	checkRefusedFor(t, "Amount", asking(`{"Category": "fine", "Amount": null}`))
	checkRefusedFor(t, "Amount", asking(`null`))

	_, err := loadText(t, asking(`{"Category": "fine", "Amount": 0}`))
	must(t, err)
}

// This finds the numbers from the record's type, so it covers one that the library adds later.
func TestNoNumberIsTakenForZero(t *testing.T) {
	text := skeleton(reflect.TypeFor[record]())
	_, err := loadText(t, text)
	must(t, err)

	numbers := regexp.MustCompile(`"(\w+)":0`).FindAllStringSubmatchIndex(text, -1)
	if len(numbers) == 0 {
		t.Fatalf("%s has no numbers", text)
	}
	tidy := strings.NewReplacer(",,", ",", "{,", "{", ",}", "}")
	for _, at := range numbers {
		before, key, after := text[:at[0]], text[at[2]:at[3]], text[at[1]:]
		checkRefusedFor(t, key, tidy.Replace(before+after))
		checkRefusedFor(t, key, fmt.Sprintf("%s%q:null%s", before, key, after))
	}
}

// skeleton returns JSON with every key of a type, one item in each list, and 0 for each number.
func skeleton(shape reflect.Type) string {
	isText := reflect.PointerTo(shape).Implements(reflect.TypeFor[encoding.TextUnmarshaler]())
	switch {
	case shape.Kind() == reflect.Struct && !isText:
		var members []string
		for _, field := range reflect.VisibleFields(shape) {
			members = append(members, fmt.Sprintf("%q:%s", field.Name, skeleton(field.Type)))
		}
		return "{" + strings.Join(members, ",") + "}"
	case shape.Kind() == reflect.Slice:
		return "[" + skeleton(shape.Elem()) + "]"
	case shape.ConvertibleTo(reflect.TypeFor[float64]()):
		return "0"
	}
	return "null"
}
