module club

go 1.23
