module onefewer

go 1.24
