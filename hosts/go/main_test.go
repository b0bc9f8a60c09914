// Tests of the whole command.

package main

import (
	"testing"
)

func TestSamplePayslip(t *testing.T) {
	for _, folder := range []string{usualSample, leaveSample, joinerSample} {
		got, err := run(folder+"/contract.txt", folder+"/january.json")
		must(t, err)
		if got != readFile(t, folder+"/payslip.txt") {
			t.Errorf("the payslip isn't %s/payslip.txt:\n%s", folder, got)
		}
	}
}
