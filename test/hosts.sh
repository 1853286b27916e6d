#!/bin/sh
set -e

# Builds the library, and runs the Go package's tests.
stet build phrasebook.stet --lib c -o go/lib
cd go
go vet ./...
go test -count=1 ./...
