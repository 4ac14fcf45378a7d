#!/bin/sh
# Restores the costliest reports that the limit on cost lets through. Run it from the project's top.
set -e

stet build --lib c retrace.stet -o go/lib
cd go
go test -tags slow -count=1 -run JustWithinTheLimit .
