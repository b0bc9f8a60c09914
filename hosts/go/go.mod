module payslip

go 1.24

require stet/wages v0.0.0

replace stet/wages => ../../dist/go
