#!/bin/sh
# Runs each command on 100,000 lines in 100 batches, with a tenth of their machines lost, both
# without needs and with ten, and then with leases retired.
set -eu

scratch=$(mktemp -d)
trap 'rm -rf "$scratch"' EXIT
cd "$scratch"

cat > terms.json <<'END'
{
  "specs": {"ram": "at_least", "weight": "at_most"},
  "early_return": {"rent_percent": 50, "fee": 20},
  "buyout": {"rent_percent": 90},
  "substitutes": {"accepted": "owned_or_leased", "fee": 15},
  "damage": {"charges": {"dent": 40}}
}
END

awk 'BEGIN {
  print "lease,serial,rent,ends,residual,ram,weight" > "schedule.csv"
  print "serial,ownership,status,damage,value,ram,weight" > "machines.csv"
  for (i = 0; i < 100000; i++) {
    batch = int(i / 1000)
    specs = (batch % 10) "," int(batch / 10)
    print "L" batch ",S" i "," (20 + i % 71) ",2028-06-01," (100 + i * 37 % 801) "," specs > "schedule.csv"
    if (i % 10) print "S" i ",leased,spare," (i % 7 ? "" : "dent") ",," specs > "machines.csv"
    else if (i % 20) print "O" i ",owned,spare,," (i % 499) "," specs > "machines.csv"
  }
}'

handback() {
  "$PROGRAM" "$@" --terms terms.json --schedule schedule.csv --machines machines.csv \
    --on 2027-01-15 --keep 55000
}

# Of the 95,000 machines, 40,000 may go, and every leased one would save something.
handback settle > out
grep -qxF 'Working machines left: 55000' out
awk '$4 == "original" || $4 == "substitute" { print $1 }' out > shipped
[ "$(wc -l < shipped)" -eq 40000 ]
[ "$(sort -u shipped | wc -l)" -eq 40000 ]

handback compare > out
[ "$(wc -l < out)" -eq 100001 ]
[ "$(grep -c ' returned ' out)" -eq 40000 ]

handback stand-ins S0 > out
[ "$(wc -l < out)" -eq 95001 ]

# Adds up compare's price for each line's outcome.
cost_of_plan() {
  handback compare "$@" | tr -d , | awk '
    NR > 1 {
      last = $NF == "any" ? NF - 1 : NF
      if (/ returned /) { total += $(last - 2); shipped[$(last - 3)] = 1 }
      else if (/ still rented /) total += $last
      else { buy[$2] = $(last - 1); rent[$2] = $last }
    }
    END {
      # The price of a leased substitute already has what its buyout adds.
      for (line in buy) total += (line in shipped && rent[line] < buy[line]) ? rent[line] : buy[line]
      printf "%.2f", total
    }'
}

# A need that asks nothing is just like --keep, though another solver finds its plan.
printf 'need,count,until\nany,30000,\n' > needs.csv
least=$(cost_of_plan)
[ "$least" != 0.00 ]
[ "$(cost_of_plan --needs needs.csv)" = "$least" ]

# Half of these needs go past the leases' end.
awk 'BEGIN {
  print "need,count,until,ram,weight"
  for (i = 0; i < 10; i++) print "team" i ",6000," (2028 + i % 2) "-01-01," i "," (5 + i % 5)
}' > needs.csv

# Every leased machine is kept or shipped, and no machine is placed twice.
handback settle --needs needs.csv > out
for team in 0 1 2 3 4 5 6 7 8 9; do [ "$(grep -c "^team$team " out)" -eq 6000 ]; done
awk '$1 ~ /^team/ { print $2 } $4 == "original" || $4 == "substitute" { print $1 }' out > placed
[ "$(grep -c '^S' placed)" -eq 90000 ]
[ -z "$(sort placed | uniq -d)" ]

# Retiring 30 batches sends back all 27,000 of their machines, and leaves none of their lines open.
retire=$(awk 'BEGIN { for (i = 0; i < 30; i++) print "--retire L" i }')
handback settle $retire > out
[ "$(grep -Ec '^S[0-9]+ +L[12]?[0-9] .* original' out)" -eq 27000 ]
[ "$(grep -Ec '^L[12]?[0-9] +S.* (returned|bought out) ' out)" -eq 30000 ]
handback stand-ins S0 > before
handback stand-ins S0 $retire | cmp - before

# With every batch retired, more machines are due back than --keep or the needs let go.
retire=$(awk 'BEGIN { for (i = 0; i < 100; i++) print "--retire L" i }')
handback compare $retire > out
[ "$(grep -c ' -$' out)" -eq 100000 ]
[ "$(grep -Ec '^L[0-9]+ +S[0-9]+ +returned ' out)" -eq 40000 ]

handback settle $retire --needs needs.csv > out
[ "$(grep -c '^team' out)" -eq 60000 ]
grep -q '^Monthly rent: 0.00 ' out
