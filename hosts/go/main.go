// Command payslip prints one worker's payslip. It stands in for the payroll service, which keeps
// the worker's identity and all the wording to itself.
package main

import (
	"bytes"
	"encoding/json"
	"errors"
	"fmt"
	"io"
	"os"
	"slices"
	"strings"

	"stet/wages"
)

// A record is what the office keeps for one worker's month. Only its timesheet goes to the library.
type record struct {
	Worker    string
	Timesheet wages.Timesheet
}

func main() {
	if len(os.Args) != 3 {
		fmt.Fprintln(os.Stderr, "usage: payslip CONTRACT.txt RECORD.json")
		os.Exit(2)
	}
	text, err := run(os.Args[1], os.Args[2])
	if err == nil {
		_, err = fmt.Print(text)
	}
	if err != nil {
		fmt.Fprintln(os.Stderr, "payslip:", err)
		os.Exit(1)
	}
}

func run(contractPath, recordPath string) (string, error) {
	contract, err := loadContract(contractPath)
	if err != nil {
		return "", fmt.Errorf("%s: %w", contractPath, err)
	}
	defer contract.Close()

	month, err := loadRecord(recordPath)
	if err != nil {
		return "", fmt.Errorf("%s: %w", recordPath, err)
	}
	slip, err := contract.Payslip(month.Timesheet)
	if err != nil {
		return "", fmt.Errorf("%s: %w", recordPath, err)
	}
	return render(month.Worker, slip), nil
}

func loadContract(path string) (*wages.Contract, error) {
	source, err := os.ReadFile(path)
	if err != nil {
		return nil, err
	}
	return wages.Compile(string(source))
}

func loadRecord(path string) (record, error) {
	source, err := os.ReadFile(path)
	if err != nil {
		return record{}, err
	}

	// A misspelled "ClockOut" mustn't pass for a missing one.
	decoder := json.NewDecoder(bytes.NewReader(source))
	decoder.DisallowUnknownFields()
	var month record
	if err := decoder.Decode(&month); err != nil {
		return record{}, err
	}
	if _, err := decoder.Token(); err != io.EOF {
		return record{}, errors.New("there's more after the record")
	}
	if err := refuseRepeatedKeys(json.NewDecoder(bytes.NewReader(source))); err != nil {
		return record{}, err
	}
	if err := refuseMissingNumbers(source); err != nil {
		return record{}, err
	}
	return month, nil
}

// refuseMissingNumbers reads a record's numbers again. Decode takes one that's left out or null for 0,
// which would restart a count of leave, or drop a deduction.
func refuseMissingNumbers(source []byte) error {
	var given struct {
		Timesheet struct {
			Leave      []struct{ UsedBefore *wages.Int }
			Deductions []struct{ Amount *wages.Int }
		}
	}
	if err := json.Unmarshal(source, &given); err != nil {
		return err
	}
	for at, leave := range given.Timesheet.Leave {
		if leave.UsedBefore == nil {
			return fmt.Errorf(`"UsedBefore" is left out or null, in item %d of "Leave"`, at+1)
		}
	}
	for at, request := range given.Timesheet.Deductions {
		if request.Amount == nil {
			return fmt.Errorf(`"Amount" is left out or null, in item %d of "Deductions"`, at+1)
		}
	}
	return nil
}

// refuseRepeatedKeys reads one value. Decode lets a key overwrite an earlier one of the same name, in
// either case, which would lose a shift without a word.
func refuseRepeatedKeys(decoder *json.Decoder) error {
	opening, err := decoder.Token()
	if _, hasMembers := opening.(json.Delim); !hasMembers {
		return err
	}
	var keys []string
	for decoder.More() {
		if opening == json.Delim('{') {
			token, err := decoder.Token()
			if err != nil {
				return err
			}
			key := token.(string)
			if slices.ContainsFunc(keys, func(earlier string) bool { return strings.EqualFold(earlier, key) }) {
				return fmt.Errorf("%q is given twice, at byte %d", key, decoder.InputOffset())
			}
			keys = append(keys, key)
		}
		if err := refuseRepeatedKeys(decoder); err != nil {
			return err
		}
	}
	_, err = decoder.Token()
	return err
}
