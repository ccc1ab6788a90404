#!/bin/sh
# Compares reports for --int-bits 32 with what Go does where an int really has 32 bits.
set -eu

echo 'package main; func main() {}' > empty.go
GOARCH=386 go build -o empty empty.go
./empty || { echo "this machine can't run 32-bit x86 programs" > "$SKIP_FILE"; exit 0; }

exec "$(dirname "$0")/against_go.py" 2 32
