module retrace

go 1.25
