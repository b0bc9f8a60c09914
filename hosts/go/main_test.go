// Tests of the whole command.

package main

import (
	"os/exec"
	"path/filepath"
	"strings"
	"testing"
)

func TestSamplePayslip(t *testing.T) {
	for _, folder := range []string{usualSample, leaveSample, joinerSample} {
		got, err := run(folder+"/contract.txt", folder+"/january.json")
		must(t, err)
		if got != readFile(t, folder+"/payslip.txt") {
			t.Errorf("the payslip isn't %s/payslip.txt:\n%s", folder, got)
		}
	}
}

func TestCommandFailsWithItsCodeAndMessage(t *testing.T) {
	program := filepath.Join(t.TempDir(), "payslip")
	if output, err := exec.Command("go", "build", "-o", program, ".").CombinedOutput(); err != nil {
		t.Fatalf("%v: %s", err, output)
	}
	check := func(code int, message string, args ...string) {
		t.Helper()
		var stdout, stderr strings.Builder
		command := exec.Command(program, args...)
		command.Stdout, command.Stderr = &stdout, &stderr
		err := command.Run()
		if command.ProcessState.ExitCode() != code || stderr.String() != message+"\n" || stdout.Len() > 0 {
			t.Errorf("%q: got %v, with %q as output and %q as the error", args, err, &stdout, &stderr)
		}
	}

	const contract, usage = joinerSample + "/contract.txt", "usage: payslip CONTRACT.txt RECORD.json"
	check(2, usage)
	check(2, usage, contract)

	complete := readFile(t, joinerSample+"/january.json")
	late := writeFile(t, "late.json", strings.Replace(complete, "2026-12-26", "2026-12-27", 1))
	check(1, "payslip: "+late+": the timesheet has to be complete from 2026-12-26", contract, late)
}
