#!/bin/sh
# Follows README.md as a newcomer would, with just the commands and the programs that it shows.
set -eu

package=$PWD
folder=$(mktemp -d)
trap 'rm -rf "$folder"' EXIT
cd "$folder"

# Each block of code goes in a file that's named for its language and its turn, such as stet2.
awk '
  /^```/ { file = file ? "" : substr($0, 4) (++seen[$0]); next }
  file { print > file }
' "$package/README.md"
[ "$(echo sh? stet?)" = "sh1 sh2 stet1 stet2 stet3 stet4" ]

sed 's|PATH/TO/THIS/FOLDER|"$package"|' sh1 > setup
. ./setup

for example in stet1 stet2 stet4; do
  cp "../$example" src/main.stet
  stet run
done > ../printed

# The one that saves has commands of its own, which end with its first run.
cp ../stet3 src/main.stet
sh -e ../sh2 > ../first_run
tail -n 1 ../first_run >> ../printed
stet run >> ../printed

diff - ../printed <<'EXPECTED'
home > billing > refunds
invoices
43 s from billing
billing > invoices: 70 s
home > billing: 29 s
billing > plans: 22 s
/payments > /invoices: 2
1
2
EXPECTED
