#!/bin/sh
# Builds the library for C, and runs the C tests and the small caller.
set -eu

stet build --lib c birdband.stet -o dist/c
compile() { cc -Wall -Wextra -Werror -Idist/c "$@" dist/c/birdband_rt.c dist/c/libbirdband.a -pthread; }

compile -g -fsanitize=address,undefined hosts/c/tests.c -o dist/tests
timeout 60 dist/tests

compile hosts/c/lookup.c -o dist/lookup

# expect STATUS TABLES DESCRIPTION, with the expected output on standard input.
expect() {
  status=0
  dist/lookup "$2" "$3" >dist/lookup.out 2>&1 || status=$?
  diff - dist/lookup.out
  test "$status" = "$1"
}

expect 0 examples/studies.txt 'lower left: red over yellow; right leg not seen' <<'END'
left leg: upper not seen, lower red over yellow; right leg: not seen
  Lakeshore Plovers: ?,RY:?,?
  Valley Sparrows: r/y - ? (lower right: not seen)
Near misses:
  Estuary Godwits: R: #//#, L: #//RY (upper left: not seen; upper right: not seen; lower right: not seen; near miss: left leg may have upper and lower swapped)
END

expect 0 examples/studies.txt 'lower left: blue or green over red, right leg not seen' <<'END'
left leg: upper not seen, lower blue or green over red; right leg: not seen
  Lakeshore Plovers: ?,?R:?,? (lower left: blue or green over red, shade not given)
  Valley Sparrows: (b|g)/r - ? (lower right: not seen)
Near misses:
  Estuary Godwits: R: #//#, L: #//BR (upper left: not seen; lower left: blue or green over red; upper right: not seen; lower right: not seen; near miss: left leg may have upper and lower swapped)
END

expect 0 examples/studies.txt 'UL: metal, LL: red, UR: green flag A12, LR: black' <<'END'
left leg: upper metal, lower red; right leg: upper green flag with lettering "A12", lower black
  No study fits.
Near misses:
  Lakeshore Plovers: X,R:Gf(A12),L (near miss: lower left may be missing a band)
END

expect 0 examples/studies.txt 'upper left: red over white; lower right: metal' <<'END'
left leg: upper red over white, lower not seen; right leg: upper not seen, lower metal
  Estuary Godwits: R: #//M, L: RW//# (lower left: not seen; upper right: not seen)
Near misses:
  Valley Sparrows: ? - m (upper left: red over white; lower left: not seen; near miss: left leg may have upper and lower swapped)
END

expect 0 examples/studies.txt 'left: purple' <<'END'
left leg: purple; right leg: not seen
  No study fits.
END

expect 1 examples/studies.txt 'left: not red' <<'END'
Can't read "not" at byte 6: this isn't a known word; if it's a band's lettering, put it in quotes
END

expect 1 examples/studies.txt 'left: M, R with white letters A12' <<'END'
Can't read "R" at byte 9: write "red" for a red band, or "right:" for the right leg
END

expect 1 examples/studies.txt 'No bands, on either leg' <<'END'
Can't read "either" at byte 13: name each leg, or give this a sentence of its own, as in "Couldn't see either tibia"
END

expect 1 examples/studies.txt 'Below the knee the right leg had metal and the left had none' <<'END'
Can't read "Below the knee" at byte 0: give each leg its own height, as in "lower right: metal; lower left: none", or its own sentence
END

expect 1 examples/studies.txt 'Lower legs in water, green flag A12 on the tibia' <<'END'
Can't read "green" at byte 21: say which leg had the band, as in "upper left: red", "one leg: upper red" or "both legs: upper red"
END

expect 2 package.stet 'left: red' <<'END'
package.stet:1: a table begins with "study NAME"
END

cat >dist/terns.txt <<'END'
study Terns
  band R red
  band W white
  band M metal
  band Gf green flag
  group color R W
  layout UL: [Gf]  LL: color color  UR: [M]  LR: [color]
  write {UL},{LL}:{UR},{LR}
  bare -
  omit {UL},
  omit {UR},
END

expect 0 dist/terns.txt 'UL: none, LL: red/white, UR: none, LR: white' <<'END'
left leg: upper no bands, lower red over white; right leg: upper no bands, lower white
  Terns: RW:W
END

sed '10s/,/;/' dist/terns.txt >dist/bad_omit.txt
expect 2 dist/bad_omit.txt 'left: red' <<'END'
dist/bad_omit.txt:10: "omit" needs a stretch of the "write" template, copied exactly, that has just one field and doesn't overlap an earlier "omit"
END
