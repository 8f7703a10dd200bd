#!/bin/sh
# Sets 10000 gates that each have as many settings as a table can, and reads a repeated pipe.
set -eu

# Each millimetre of opening passes a litre per second.
most=9223372036854775.807
cat > g <<END
head,level,m3/s at 0.000 m,m3/s at $most m
0.000 m,0.000 m,0.000,$most
1.000 m,1.000 m,0.000,$most
END

order='50000000000000000007.777 m3/s'
"$PROGRAM" release $(yes g | head -n 10000) --head '1.000 m' --discharge "$order" > out
grep -q "^$order of $order ordered" out
[ "$(grep -c ' 5000000000000000.001 m ' out)" = 7778 ]  # The last line is one of these.
[ "$(grep -c ' 5000000000000000.000 m ' out)" = 2223 ]
grep -q '^Gate 7778 at 5000000000000000.001 m would make it 50000000000000000007.778 m3/s' out

cat g | "$PROGRAM" release /dev/fd/3 /dev/fd/3 --head '1.000 m' --discharge '3 m3/s' 3<&0 > out
[ "$(grep -c ' 1.500 m  1.500$' out)" = 2 ]
[ "$(echo $(ls -A))" = 'g out' ]
