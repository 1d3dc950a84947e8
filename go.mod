module homes

go 1.23
