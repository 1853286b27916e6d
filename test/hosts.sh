#!/bin/sh
set -e

# Builds the library, and runs the Go package's tests.
stet build phrasebook.stet --lib c -o go/lib
cd go
go vet ./...
go test -count=1 ./...
cd ..

# Runs README.md's program as a newcomer would, and compares what it prints with what README.md shows.
first_block() { awk -v fence="\`\`\`$1" 'inside && $0 == "```" { exit } inside { print } $0 == fence { inside = 1 }' README.md; }

hello=$(mktemp -d)
trap 'rm -r "$hello"' EXIT
first_block go.mod | sed "s|PATH|$PWD|" > "$hello/go.mod"
first_block go > "$hello/main.go"
first_block text > "$hello/expected"
cd "$hello"
go run . > printed
diff expected printed
