#!/bin/sh
# Runs the built program, $PROGRAM, on the example in README.md and on large inputs.
set -eu
top=$(cd "$(dirname "$0")/.." && pwd)

# Takes the exit code and the last line to expect, and then the program's arguments.
expect_report() {
  expected="$1 $2"
  shift 2
  code=0
  "$PROGRAM" "$@" > report || code=$?
  found="$code $(tail -n 1 report)"
  [ "$found" = "$expected" ] || { echo "$*: expected '$expected', but got '$found'"; exit 1; }
}

cp -R "$top/example" .
expect_report 1 'Operations: 13 safe, 1 unproven.' example/track.go --ranges example/track.ranges
grep -qxF '  example/track.go:22:34: division `metres*3600/speed`: (0..180000000) / (0..320) = 0..180000000 but the divisor may be 0' report
expect_report 1 'Operations: 3 safe, 1 unproven.' example/track.go --ranges example/track.ranges -f RunningTime
sed -n '/^    RunningTime (/,/^    Operations:/{s/^    //;p;}' "$top/README.md" | diff - report
expect_report 0 'Operations: 4 safe, 0 unproven.' \
  example/track.go -f RunningTime -r RunningTime.metres=0..50000 -r RunningTime.speed=5..320

{
  echo 'package p'
  echo "func sum(x int) int { return x $(seq 20000 | sed 's/.*/+ x/' | tr -d '\n') }"
  echo "func lookup(i uint16) int { return [...]int{$(seq -s , 65536)}[i] }"
  echo 'func choose(x int) int { switch x {'
  seq 10000 | sed 's/.*/case &: return x * &/'
  echo '}; return 0 }'
  seq 200 | sed 's/.*/func loop&(n int32) (x int32) { for x < n { x++ }; return }/'
} > large.go
expect_report 0 'Operations: 30201 safe, 0 unproven.' large.go -r sum.x=-1000..1000

# Code that's nested too deeply to follow mustn't take the rest of the report with it.
repeated() { seq "$1" | sed "s/.*/$2/" | tr -d '\n'; }
{
  echo 'package p'
  echo 'func half(x int) int { return x / 2 }'
  echo "func least(x int) int { return min($(repeated 200000 'x, ')) }"
  echo "func most(x int) int { return $(repeated 9 'max(') x $(repeated 9 "$(repeated 30000 ',x'))") }"
  echo "func chains(x int) int { return $(repeated 9 '(') x $(repeated 9 "$(repeated 30000 '|x'))") }"
  echo "func tests(x bool) bool { return $(repeated 9 '(') x $(repeated 9 "$(repeated 30000 '||x'))") }"
  echo "func cases() { $(repeated 90000 'switch { default: ') $(repeated 90000 '}') }"
  echo "func calls(x int) int { return $(repeated 25010 'half(') x $(repeated 25010 ')') }"
} > deep.go
expect_report 1 'Operations: 1 safe, 25010 unproven.' deep.go
[ "$(grep -c "isn't analyzed: .* is nested too deeply" report)" = 6 ]

# Just short of that, it's followed.
{
  echo 'package p'
  echo "func least(x int) int { return min($(repeated 49990 'x, ')) }"
  echo "func tests(x bool) bool { return $(repeated 49990 '!')x }"
  echo "func cases() { $(repeated 49990 'switch { default: ') $(repeated 49990 '}') }"
} > deepest.go
expect_report 0 'Operations: 0 safe, 0 unproven.' deepest.go
{
  echo 'package p'
  echo 'func same(x int) int { return x }; func wrap(err error) error { return err }'
  echo "func calls(x int) int { return $(repeated 24990 'same(') x $(repeated 24990 ')') }"
  echo "func errors() error { return $(repeated 49990 'wrap(') nil $(repeated 49990 ')') }"
} > deepest.go
expect_report 0 'Operations: 74980 safe, 0 unproven.' deepest.go

# Loops are exact up to the passes that are asked for, however deeply they're nested.
{
  echo 'package p'
  echo 'func grid() (t int32) { for range 300 { for range 300 { t++ } }; return }'
  echo "func nest() (t int32) { for range 1024 { $(repeated 50 'for range 1 { ') t++ $(repeated 50 '}') }; return }"
} > loops.go
expect_report 0 'Operations: 1 safe, 0 unproven.' loops.go -f nest
expect_report 0 'Operations: 1 safe, 0 unproven.' loops.go -f grid --exact-passes 90000
expect_report 1 'Operations: 0 safe, 1 unproven.' loops.go -f grid --exact-passes 89999

# Takes a count of helpers, and the body with which each calls the NEXT. Every one has a range.
write_chain() {
  {
    echo 'package p'
    seq "$1" | awk -v body="$2" '{ b = body; gsub("NEXT", "h" $1 + 1, b); print "func h" $1 "(x int) (t int) { " b " }" }'
    echo "func h$(($1 + 1))(x int) int { $3 }"
  } > chain.go
  seq "$1" | sed 's/.*/h&.x = 0..9/' > ranges
}

# Forty helpers that each call the next twice take under ten seconds, even if no two calls are alike.
for body in 'return NEXT(x) + NEXT(x)' 'return NEXT(NEXT(x))' 'return NEXT(2*x) + NEXT(2*x+1)' \
  'for i := range 5000 { t += NEXT(2*x+i) + NEXT(2*x-i) }; return'; do
  write_chain 40 "$body" 'return x + 1'
  timeout 10 "$PROGRAM" chain.go --ranges ranges > report || [ $? = 1 ]
  grep -q '^Functions: 41 analyzed, 0 not analyzed' report
done

# Neither a long chain of calls nor a long cycle takes the report with it.
write_chain 10000 'return NEXT(1)' 'return x'
expect_report 0 'Operations: 10000 safe, 0 unproven.' chain.go --ranges ranges
write_chain 10000 'return NEXT(1)' 'return h1(x)'
expect_report 1 'Operations: 0 safe, 10001 unproven.' chain.go
[ "$(grep -c "isn't analyzed: .* is recursive" report)" = 10001 ]

# A large table is read once, however many functions use it. A change is found at the end of a long chain.
{
  echo 'package p'
  echo "var table = []int{$(seq -s , 200000)}"
  seq 5000 | sed 's/.*/func read&(x int) int { return x \/ table[&] }/'
  echo 'func start() { pass1(table) }'
  seq 10000 | awk '{ print "func pass" $1 "(s []int) { pass" $1 + 1 "(s) }" }'
} > table.go
echo 'package p; func pass10001(s []int) { _ = s[0] }' > reads.go
echo 'package p; func pass10001(s []int) { s[0] = 0 }' > writes.go
expect_report 0 'Operations: 2 safe, 0 unproven.' table.go reads.go -f read5000
expect_report 1 'Operations: 1 safe, 1 unproven.' table.go writes.go -f read5000
