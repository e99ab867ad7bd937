#!/bin/sh
# Tests the output and exit codes of the built program, $PROGRAM. It runs in an empty folder.
set -eu

# Runs a command, saves what it prints in the files out and err, and checks its exit code.
expect_exit() {
  expected_code=$1
  shift
  code=0
  "$@" > out 2> err || code=$?
  if [ "$code" != "$expected_code" ]; then
    echo "$*: expected exit code $expected_code, but got $code: $(cat err)"
    exit 1
  fi
}

expect_text() {
  grep -qF -- "$2" "$1" || { echo "expected '$2' in $1, but got: $(cat "$1")"; exit 1; }
}

examples=$(dirname "$0")/../examples

run() {
  "$PROGRAM" "$@" --weights "$examples/weights.csv" --templates "$examples/templates.txt"
}

expect_exit 0 run "$examples/analyses.csv"
# The black needle fits both amphiboles exactly, so they both rank first.
best=$(awk -F '  +' '$2 == "1" { printf "%s, ", $3 }' out)
if [ "$best" != "garnet, olivine, spinel, pyroxene, feldspar, amphibole, Ca-Na amphibole, biotite, " ]
then
  echo "the example samples were identified as: $best"
  exit 1
fi

# This is the first run in README.md.
cat > grain.csv <<END
sample,SiO2,TiO2,Al2O3,FeOT,MnO,MgO,CaO
red grain,37.60,0.05,21.10,32.40,1.20,4.60,3.10
END
expect_exit 0 run grain.csv --top 1
grep -E '^(Rank|   [123] |Formula:|Left over:|Ratios:)' out > shown
diff - shown <<'END'
Rank  Template          Misfit  Left over  Unfilled  Charge balance
   1  garnet             0.32%     0.0128    0.0128  solved
   2  amphibole          2.47%     0.1280    0.2678  balanced with no Fe3+
   3  biotite            8.94%     0.1070    0.6078  FLAGGED: needs Fe3+ = -0.6010
Formula: Z(Si4+ 2.9842, Al3+ 0.0158) Y(Al3+ 1.9579, Ti4+ 0.0030, Fe3+ 0.0391) X(Ca2+ 0.2636, Mn2+ 0.0807, Mg2+ 0.5443, Fe2+ 2.0987) O12
Left over: Fe3+ 0.0128
Ratios: Alm 70.26%, Prp 18.22%, Sps 2.70%
END

# Each sample's ratios come after its 22 other cells, and no earlier cell has a comma.
expect_exit 0 run "$examples/analyses.csv" --table
cut -d , -f 2,23-33 out > ratios
diff - ratios <<'END'
mineral,Fo %,Wo %,En %,Fs %,Alm %,Prp %,Sps %,An %,Ab %,Or %,XMg %
garnet,,,,,70.26,18.22,2.70,,,,
olivine,90.16,,,,,,,,,,
spinel,,,,,,,,,,,
pyroxene,,43.08,43.51,13.42,,,,,,,
feldspar,,,,,,,,50.12,48.43,1.45,
amphibole,,,,,,,,,,,59.31
biotite,,,,,,,,,,,48.83
END

# This is a tenth of a mole of ideal riebeckite.
printf 'sample,SiO2,FeOT,Na2O\nriebeckite,48.0664,35.922,6.1979\n' > riebeckite.csv
expect_exit 0 run riebeckite.csv --top 1 --exact
expect_text out '-- Ca-Na amphibole --'
expect_text out 'Formula: T1(Si4+ 6) T2(Si4+ 2) C(Fe3+ 2, Fe2+ 3) B(Na+ 2) A(empty) O23'
expect_text out 'Ratios: XMg 0%'

# This is the example biotite, with its iron measured.
printf 'sample,SiO2,TiO2,Al2O3,Fe2O3,FeO,MnO,MgO,Na2O,K2O\n' > biotite.csv
printf 'brown flake,36.10,3.00,16.40,3.00,17.10,0.20,10.60,0.20,9.50\n' >> biotite.csv
expect_exit 0 run biotite.csv --top 1
expect_text out 'Ratios: XMg 48.83%'
expect_exit 0 run biotite.csv --top 1 --measured-iron
expect_text out 'With iron as measured, 11 oxygens balance 7.7596 cations.'
expect_text out 'Ratios: XMg 52.49%'

expect_exit 2 run missing
expect_text err 'no such file or folder'

# Every write to /dev/full fails, on the systems that have it.
run_on_full_disk() { run "$@" > /dev/full; }
if [ -c /dev/full ]; then
  expect_exit 3 run_on_full_disk "$examples/analyses.csv"
  expect_text err 'the output is incomplete'
  expect_exit 3 run_on_full_disk "$examples/analyses.csv" --table
  expect_text err 'the output is incomplete'
fi

expect_exit 0 "$PROGRAM" --help
expect_text out usage
