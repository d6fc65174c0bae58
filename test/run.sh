#!/bin/sh
# Runs the built program, $PROGRAM, on a large stock of bands with the finest shapes and steps.
set -eu

cat > member.json <<'END'
{"segments": {
  "head": {"length_cm": 31, "mass_kg": 5.7}, "torso": {"length_cm": 51, "mass_kg": 34.8},
  "upper_arm": {"length_cm": 31, "mass_kg": 2}, "forearm": {"length_cm": 33, "mass_kg": 1.5},
  "thigh": {"length_cm": 43, "mass_kg": 7}, "shin": {"length_cm": 43, "mass_kg": 4.25}
}, "ranges": {
  "shoulder": {"min_deg": -60, "max_deg": 180},
  "hip": {"min_deg": 0, "max_deg": 130}, "knee": {"min_deg": 0, "max_deg": 140},
  "max_spread_deg": 90
}}
END

# Twelve kinds of band, and two of each.
{
  printf '{"bands": ['
  for kind in 1 2 3 4 5 6 7 8 9 10 11 12; do
    [ "$kind" = 1 ] || printf ','
    printf '{"name": "гума-%s", "owned": 2, "curve": [' "$kind"
    printf '{"length_cm": 30, "pull_kg": 0}, {"length_cm": 130, "pull_kg": %s}]}' $((kind * 7))
  done
  printf ']}'
} > bands.json

"$PROGRAM" member.json --bands bands.json --max-bands 3 --angle-step 1 --step 0.1 --from 0 \
  --table > table.txt

# The rungs rise by the jumps that are printed, gaps are marked, and no band is used three times.
# The second argument is a number that there are more rungs than.
check_table() {
  awk -v fewer="$2" '
    $1 ~ /^[0-9]+$/ && $2 ~ /^[0-9]+$/ {
      torque = int($5 * 10 + 0.5)
      if (rungs++ > 0) {
        jump = torque - previous
        if (jump < 1 || jump != int($6 * 10 + 0.5) || (jump > 1) != ($7 == "GAP")) bad = $0
      }
      if ($0 ~ /3×/) bad = $0
      previous = torque
    }
    END {
      if (bad == "" && rungs > fewer && previous == 2723) exit 0
      print rungs " rungs, ending at " previous / 10 ": " bad
      exit 1
    }
  ' "$1"
}

check_table table.txt 2000

# The same in every style, once the column that names them is taken out.
"$PROGRAM" member.json --bands bands.json --max-bands 2 --angle-step 1 --step 0.1 --from 0 \
  --legs together,one-leg,half-lay,straddle --table > styles.txt
for style in together one-leg half-lay straddle; do grep -q " $style " styles.txt; done
sed -E 's/together|one-leg|half-lay|straddle [0-9]+°//' styles.txt > unnamed.txt
check_table unnamed.txt 2000

# From a named pose, which keeps its place though other styles and bands have its torque.
"$PROGRAM" member.json --bands bands.json --max-bands 2 --angle-step 1 --step 0.1 \
  --legs together,one-leg,half-lay,straddle --from-pose straddle:89 --table > named.txt
grep -Eq '^ +1  straddle 89° .* none$' named.txt
sed -E 's/together|one-leg|half-lay|straddle [0-9]+°//' named.txt > unnamed.txt
check_table unnamed.txt 800

"$PROGRAM" member.json --bands bands.json --hold planche > drawing.txt
grep -q 'the goal' drawing.txt

code=0
"$PROGRAM" missing.json 2> error.txt || code=$?
[ "$code" = 2 ]
grep -q 'no such file' error.txt

# Every write to /dev/full fails, on the systems that have it.
if [ -c /dev/full ]; then
  for flag in '' --table --help; do
    code=0
    "$PROGRAM" member.json $flag > /dev/full 2> error.txt || code=$?
    [ "$code" = 3 ]
    grep -q 'the output is incomplete' error.txt
  done
fi
