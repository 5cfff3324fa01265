#!/bin/sh
# Builds the library for Go, and runs the Go tests. It runs in the package's folder.
set -eu

stet build friday.stet --lib c -o go/friday/lib
cd go
go vet ./...

# This has cgo check every pointer that's passed to the library.
GOEXPERIMENT=cgocheck2 go test -count=1 ./...

# README.md's program prints what README.md says that it does.
module=$PWD
example=$(mktemp -d)
trap 'rm -r "$example"' EXIT
block() { sed -n "/^\`\`\`$1\$/,/^\`\`\`\$/p" "$module/../README.md" | sed '1d;$d'; }

cd "$example"
go mod init example
go mod edit -require onefewer@v0.0.0 -replace onefewer="$module"
block go > main.go
go run . > printed
block text | diff - printed
