module joiners

go 1.23
