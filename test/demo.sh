#!/bin/sh
# Runs the example client against the example file, and checks how the client and the server exit.
set -e
examples=$(dirname "$0")/../examples

"$PROGRAM" --listen "127.0.0.1:$PORT" --facts "$examples/facts.csv" > ready &
server=$!
trap 'kill $server' EXIT
until grep -q listening ready; do kill -0 $server; sleep 0.1; done

client() { python3 "$examples/client.py" "127.0.0.1:$PORT" "$@"; }
{
  client search milk
  client lookup 2
  client total 1:250:g 2:0.5:l 4:2:serving 5:1:serving for energy:kcal sodium:mg fiber:g \
    per 1:serving of 8:serving
  client total 2:100:g 3:1:oz for fiber:g
  client total 1:100:ml 5:20:g for energy:kJ
  client formula 2:1:l 4:4:serving 3:150:g 5:20:g yields 1200:g 1.125:l \
    then 1:300:g P0:400:g yields 8:serving \
    then P1:12:serving P0:225:ml for protein:g energy:kcal per 1:serving of 12:serving
  client formula 1:100:g for energy:kcal
} > output
diff - output <<'END'
2 Whole milk
(1 of 1)
Whole milk
  serving weight: unknown
  density: 1.03 g per 1 ml
  energy: 64 kcal per 100 ml
  protein: 3.3 g per 100 ml
  sodium: 0.044 g per 100 ml
  fiber: 0 g per 100 ml (verified zero)
energy: 181.75 kcal per 1 serving
sodium: 46.5 mg per 1 serving
fiber: refused
  Vanilla syrup: no value
fiber: 0 g per recipe (verified zero)
energy: refused
  Wheat flour: no density
  Vanilla syrup: no serving weight
protein: 7.2575 g per 1 serving
energy: refused
  Vanilla syrup: no serving weight
energy: 364 kcal per recipe
END

# Runs a command that has to exit with this code and print nothing. Its standard error goes in `errors`.
exits_with() {
  expected=$1
  shift
  status=0
  "$@" > output 2> errors || status=$?
  test $status = "$expected"
  test ! -s output
}

exits_with 1 client lookup milk
test "$(cat errors)" = "'milk' isn't an id, which is a whole number from 0 to 4294967295"
exits_with 1 client lookup 99
test "$(cat errors)" = "rejected with code 5, ids [99]"

second_server() { timeout 20 "$PROGRAM" "$@"; }
free=127.0.0.1:$((PORT + 1))
exits_with 2 second_server --listen "$free"
exits_with 1 second_server --listen "$free" --facts missing.csv
exits_with 1 second_server --listen "127.0.0.1:$PORT" --facts "$examples/facts.csv"

sed 's/unknown/0/' "$examples/facts.csv" > bad.csv
exits_with 1 second_server --listen "$free" --facts bad.csv
grep -F 'line 6, column "fiber (g)": write zero if this was verified' errors
