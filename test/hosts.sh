#!/bin/sh
# Builds the library for Go, and runs the Go tests. It runs in the package's folder.
set -eu

stet build friday.stet --lib c -o go/friday/lib
cd go
go vet ./...

# This has cgo check every pointer that's passed to the library.
GOEXPERIMENT=cgocheck2 go test -count=1 ./...
