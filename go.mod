module glue

go 1.23

require club v0.0.0

replace club => ./club
