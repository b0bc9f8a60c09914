#!/bin/sh
# Builds the Go package, and runs the Go caller and its tests. It starts in the project's folder.
set -eu

stet build --lib go wages.stet -o dist/go
cd hosts/go
go vet .
go test -count=1 .
go build -o ../../dist/payslip .
../../dist/payslip sample/contract.txt sample/january.json > ../../dist/payslip.txt
cmp ../../dist/payslip.txt sample/payslip.txt
