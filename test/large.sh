#!/bin/sh
# Extracts 50,000 animals, far more than a shelter has. Every tenth has a hold on the next page.
set -eu

awk 'BEGIN {
  for (room = 1; room <= 1000; room++) {
    print "ROOM: RUN " room
    for (n = 1; n <= 50; n++) {
      printf "D-01   A%06d   BISCUIT    DOG     BEAGLE MIX       M    3Y 12/02/26 AVAILABLE\n", ++id
      print "       NOTE: Loves squeaky toys and long walks, and is"
      print "             good with children."
      if (n % 10 == 0) {
        print "\fALDER CREEK ANIMAL SHELTER   KENNEL INVENTORY   PAGE " ++page
        print "    ** HOLD: Bite observation."
      }
    }
    print "  SUBTOTAL FOR RUN " room ": 50"
  }
  print "TOTAL ANIMALS IN SHELTER: 50,000"
}' > report.txt

"$PROGRAM" extract report.txt --marks "$(dirname "$0")/../examples/marks.txt" --out today > summary
[ "$(tail -n 1 summary)" = "50,000 animals, 45,000 cards. Nothing needs review." ]
[ "$(grep -c '<article>' today/cards.html)" = 45000 ]

# The next day, one room's dogs are adopted, and every other card has a new age.
sed '/RUN 1$/,/SUBTOTAL/s/AVAILABLE/ADOPTED/; s/ 3Y / 4Y /' report.txt > next.txt
"$PROGRAM" extract next.txt --marks "$(dirname "$0")/../examples/marks.txt" --out next \
  --since today/animals.csv > summary
[ "$(tail -n 1 next/card-changes.txt)" = \
  "Cards: 45 to take down, 44,955 to replace, 0 to put up, 0 unchanged." ]
cmp next/cards.html next/new-cards.html

# Hiding the ages replaces every card, and after that the same cards stay up.
"$PROGRAM" extract report.txt --marks "$(dirname "$0")/../examples/marks.txt" --out ageless \
  --since today/animals.csv --hide age > summary
[ "$(tail -n 1 ageless/card-changes.txt)" = \
  "Cards: 0 to take down, 45,000 to replace, 0 to put up, 0 unchanged." ]
"$PROGRAM" extract next.txt --marks "$(dirname "$0")/../examples/marks.txt" --out hidden \
  --since ageless/animals.csv --hide age > summary
[ "$(tail -n 1 hidden/card-changes.txt)" = \
  "Cards: 45 to take down, 0 to replace, 0 to put up, 44,955 unchanged." ]
[ "$(grep -c '<dt>AGE</dt>' hidden/cards.html)" = 0 ]
sed '1s/AGE/AGE (hidden)/' next/animals.csv | cmp - hidden/animals.csv

# Animals with no id may all have the same card in the same place, once their numbers are hidden.
sed 's/ANIMAL ID/ANIMAL XX/' "$(dirname "$0")/../examples/marks.txt" > marks.txt
for age in 3 4; do
  awk -v age=$age 'BEGIN {
    print "ROOM: RUN 1"
    for (n = 1; n <= 50000; n++)
      printf "D-01   A%06d   BISCUIT    DOG     BEAGLE MIX       M    %dY 12/02/26 AVAILABLE\n", n, age
    print "  SUBTOTAL FOR RUN 1: 50000\nTOTAL ANIMALS IN SHELTER: 50,000"
  }' > alike$age.txt
done

"$PROGRAM" extract alike3.txt --marks marks.txt --out alike3 --hide age --hide "animal xx" > summary
"$PROGRAM" extract alike4.txt --marks marks.txt --out alike4 --hide age --hide "animal xx" \
  --since alike3/animals.csv > summary
[ "$(cat alike4/card-changes.txt)" = \
  "Cards: 0 to take down, 0 to replace, 0 to put up, 50,000 unchanged." ]

# A very long note, with a wide first line, is searched for a wrapped hold phrase in linear time.
for case in "adopt:0 cards" "feed:1 card"; do
  awk -v word="${case%:*}" 'BEGIN {
    print "ROOM: RUN 1"
    print "D-01   A000001   BISCUIT    DOG     BEAGLE MIX       N    3Y 12/02/26 AVAILABLE"
    printf "       NOTE: Bit."
    for (n = 1; n <= 10000; n++) printf "   No."
    print " Do not"
    for (n = 1; n <= 50000; n++) print "             VET:"
    print "             " word
    print "  SUBTOTAL FOR RUN 1: 1\nTOTAL ANIMALS IN SHELTER: 1"
  }' > long.txt
  "$PROGRAM" extract long.txt --marks marks.txt --out long > summary
  [ "$(tail -n 1 summary)" = "1 animal, ${case#*:}. Nothing needs review." ]
done
