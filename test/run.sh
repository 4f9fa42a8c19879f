#!/bin/sh
# Runs the built program, $PROGRAM, on one lost laptop and one spare.
set -eu

scratch=$(mktemp -d)
trap 'rm -rf "$scratch"' EXIT
cd "$scratch"

cat > terms.json <<'END'
{
  "specs": {"ram": "at_least"},
  "early_return": {"rent_percent": 50},
  "buyout": {"rent_percent": 100},
  "substitutes": {"accepted": "owned", "fee": 15}
}
END
printf 'lease,serial,rent,ends,residual,ram\nL,LOST,30,2027-11-15,200,16\n' > schedule.csv
printf 'serial,ownership,status,damage,value,ram\nOURS,owned,spare,,80,32\n' > machines.csv

handback() {
  "$PROGRAM" "$@" --terms terms.json --schedule schedule.csv --machines machines.csv --on 2027-01-15
}

handback settle > out
grep -Eq '^OURS +L +LOST +substitute' out
grep -qxF 'Due now: 165.00' out
grep -qxF 'Monthly rent: 0.00 (was 30.00)' out

handback settle --keep 1 > out
grep -qxF 'Monthly rent: 30.00 (was 30.00)' out

# Standard output is open only for reading, so the papers are lost.
code=0
handback settle 1< out 2> err || code=$?
[ "$code" = 3 ]
grep -q '^handback: the output is incomplete' err

rm machines.csv
code=0
handback settle > out 2> err || code=$?
[ "$code" = 1 ]
[ ! -s out ]
grep -qxF 'handback: machines.csv: no such file or folder' err
