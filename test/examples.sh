#!/bin/sh
# Runs the files in examples/, and checks what README.md says of them.
set -eu
examples=$(dirname "$0")/../examples

has() { grep -qF -- "$1" out || { echo "the output lacks '$1'" >&2; exit 1; }; }

# Expects README.md to show the whole of this file, indented, after the line that ends like this.
is_shown() {
  sed -n "/$2\$/,/^[^ ]/p" "$examples/../README.md" | sed '1,2d; $d' | sed '$d; s/^    //' | diff - "$1"
}

"$PROGRAM" "$examples/connectors.txt" > out
is_shown "$examples/connectors.txt" 'This one is examples.connectors.txt:'
is_shown out 'It prints this report:'
has '2%  43.0713%  0.8184%  99.1816%  1.1817%   1.1914%  OVER'
has '0.5%    3,642       17   23,983      103'
has 'Mean workload: 15.7062% of pieces checked, or 3,769 in 24,000'
has 'Worst outgoing from 0% to 5%: 1.2144% at a defect rate of 2.3085%'
has 'to spot after 166 passes in a row'
has 'spot       1/20 '
has 'Mean workload: 11.8891% '

grep -v '^cover' "$examples/connectors.txt" | "$PROGRAM" - > out
has 'to spot after 161 passes in a row'
has 'spot       1/20 '
has 'Mean workload: 11.6209% '

# The plan that's found with no cover line is over the limit between two of the listed rates.
"$PROGRAM" - > out <<'STUDY' || [ $? = 1 ]
overlook 5%
limit 1%
rates 1% 1.7% 2%
level screening check all passes 161
level spot check 1/20
STUDY
has "REJECTED: it's over the limit when the defect rate is 1.7%."
has '1.0288%  OVER'

"$PROGRAM" "$examples/probation.txt" --exact > out
has 'probation  1/25    to spot after 800 passes in a row  goes to screening'
