#!/bin/sh
# Builds the Go package, and runs the Go caller, its tests and README.md's program. It starts in the
# project's folder.
set -eu

stet build --lib go wages.stet -o dist/go
cd hosts/go
go vet .
go test -count=1 .
go build -o ../../dist/payslip .
../../dist/payslip sample/contract.txt sample/january.json > ../../dist/payslip.txt
cmp ../../dist/payslip.txt sample/payslip.txt

# Prints the lines of README.md that are fenced as the given language.
readme_block() {
  sed -n '/^```'"$1"'$/,/^```$/p' ../../README.md | sed '1d;$d'
}

readme_block go > ../../dist/readme.go
go run ../../dist/readme.go > ../../dist/readme.txt
readme_block text | cmp - ../../dist/readme.txt
