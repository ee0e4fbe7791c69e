module duplicates

go 1.23
