#!/bin/sh
# Builds the library for Go, and runs the tests of the Go package.
set -e

stet build --lib c retrace.stet -o go/lib
cd go
go vet ./...
go test -race -count=1 ./...
go test -count=1 .  # The large inputs are left out of the run above, where they would be slow.
