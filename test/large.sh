#!/bin/sh
# Runs the built program, $PROGRAM, on far more than a student would give it.
set -eu

examples=$(dirname "$0")/../examples

expect_count() {
  found=$(grep -c -- "$2" out) || true
  [ "$found" = "$1" ] || { echo "expected $1 lines with '$2', but found $found"; exit 1; }
}

# 5,000 garnets, each with its full working.
awk 'BEGIN {
  print "sample,SiO2,TiO2,Al2O3,FeOT,MnO,MgO,CaO"
  for (i = 0; i < 5000; i++) printf "s%d,37.%03d,0.05,21.1,32.%04d,1.2,4.6,3.1\n", i, 500 + i % 100, i
}' > many.csv
"$PROGRAM" many.csv -w "$examples/weights.csv" -t "$examples/templates.txt" > out
expect_count 5000 '^   1  garnet '
expect_count 55000 '^Formula: '
"$PROGRAM" many.csv -w "$examples/weights.csv" -t "$examples/templates.txt" --table > out
expect_count 5000 '^s[0-9]*,garnet,1,'

# The same garnets, with their iron measured.
sed '1s/FeOT/FeO/; 1s/$/,Fe2O3/; 2,$s/$/,0.75/' many.csv > measured.csv
run_measured() {
  "$PROGRAM" measured.csv -w "$examples/weights.csv" -t "$examples/templates.txt" \
    --measured-iron "$@" > out
}

run_measured
expect_count 5000 '^   1  garnet .*iron as measured$'
expect_count 55000 '^Formula: '
run_measured --table
expect_count 5000 '^s[0-9]*,garnet,1,.*iron as measured,\([0-9.]*\),,32\.[0-9]*,0\.750,\1,'

# 6,000 templates, which is about as many minerals as are known.
awk 'BEGIN {
  for (i = 1; i <= 6000; i++) printf "mineral m%d\noxygens %d\nsite T 3000: Si\n", i, i
}' > many.txt
printf 'sample,SiO2\nquartz,100\n' > quartz.csv
"$PROGRAM" quartz.csv -w "$examples/weights.csv" -t many.txt --top 1 > out
expect_count 1 '^   1  m6000 .* solved$'
expect_count 5999 'FLAGGED'

# The same templates, each with a cations line that lists every other possible symbol.
awk 'BEGIN {
  for (i = 0; i < 676; i++) listed = listed sprintf(" %c%c", 65 + i / 26, 97 + i % 26)
  sub(/ Si/, "", listed)
} { print } /^site/ { print "cations 3000 without" listed }' many.txt > named.txt
"$PROGRAM" quartz.csv -w "$examples/weights.csv" -t named.txt --top 1 > out
expect_count 1 '^   1  m6000 .* solved$'
expect_count 1 '^Scaled to 3000.0000 cations without Aa .* Zz, '
expect_count 5999 'FLAGGED'

# 6,000 templates that all tie, and the last has 6,000 ratios.
awk 'BEGIN {
  for (i = 1; i <= 6000; i++) printf "mineral m%d\noxygens 2\nsite T 1: Si\n", i
  for (i = 1; i <= 6000; i++) printf "ratio r%d: Si / Si\n", i
}' > tied.txt
"$PROGRAM" quartz.csv -w "$examples/weights.csv" -t tied.txt --table --mineral m6000 > out
expect_count 1 ',Si4+,r1 %,.*,r6000 %,formula,'
expect_count 1 '^quartz,m6000,1,m1; .*; m5999,0.00,.*,100.00,T(Si4+ 1.0000) O2,$'

# A trace in the thousandth decimal place isn't rounded away.
printf 'sample,SiO2,MgO\nquartz,100,0.%01000d\n' 1 > trace.csv
"$PROGRAM" trace.csv -w "$examples/weights.csv" -t "$examples/templates.txt" --top 1 > out
expect_count 1 '^   1  quartz .*FLAGGED: needs Fe2+ = -0\.0*[1-9]$'
expect_count 1 '^Left over: Mg2+ 0\.0*[1-9]$'

# The time to print a number doesn't soar with its length. Each run needs a second or two of CPU.
expect_quick() {
  (ulimit -t 30; exec "$PROGRAM" "$1" -w "$2" -t "$examples/templates.txt" --top 1) > out
  expect_count 1 '^Left over: Mg2+ 0\.0*[1-9]$'
}

printf 'sample,SiO2,MgO\nquartz,100,0.%060000d\n' 1 > deep.csv
expect_quick deep.csv "$examples/weights.csv"

# A huge weight percent leaves as small a trace, and so does a huge or a tiny atomic weight.
printf 'sample,SiO2,MgO\nquartz,1%060000d,1\n' 0 > huge.csv
expect_quick huge.csv "$examples/weights.csv"

printf 'sample,SiO2,MgO\nquartz,99,1\n' > plain.csv
printf 'O,16\nSi,28\nMg,1%060000d\n' 0 > heavy.csv
expect_quick plain.csv heavy.csv
printf 'O,0.%060000d\nSi,0.%060000d\nMg,24\n' 1 1 > light.csv
expect_quick plain.csv light.csv

# Nor does the time to weigh such a trace of iron for the table.
printf 'sample,SiO2,FeO\nquartz,100,0.%060000d\n' 1 > iron.csv
(
  ulimit -t 30
  exec "$PROGRAM" iron.csv -w "$examples/weights.csv" -t "$examples/templates.txt" --table
) > out
expect_count 1 '^quartz,quartz,1,.*,100.000,,0.000,0\.0*1,100.000,'
