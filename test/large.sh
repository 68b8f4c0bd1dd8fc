#!/bin/sh
# Writes the playbook of a subway as large as the largest real ones, and checks that it's whole.
set -e

# Each line has a crossover at every fifth station, and meets the next line at every tenth.
awk -v lines=16 -v stops=36 'BEGIN {
  print "network Large"
  print "buses every 4 turn 3"
  for (line = 0; line < lines; line++) {
    print "line L" line " every 3 trains " 2 * stops
    for (stop = 0; stop < stops; stop++) {
      if (stop > 0) print "tunnel run 2 bus 5 power P" line "-" int((stop - 1) / 3)
      hub = (stop % 10 == 2) ? line : (stop % 10 == 7) ? line + 1 : -1
      print "station " (hub >= 0 ? "Hub" hub "-" int(stop / 10) : "S" line "-" stop)
      if (stop % 5 == 0 || stop == stops - 1) print "crossover turn 4 berths 2"
    }
  }
}' > large.txt

# Takes a network's file, and how many blockages it has.
check() (
  "$PROGRAM" "$1" out > said
  grep -q "for $2 blockages" said

  # The line pages lead to every plan, and no link leads nowhere.
  cd out
  ls plan-*.html | sort > ../plans
  cat line-*.html | grep -o "plan-[0-9]*\.html" | sort -u | diff - ../plans
  cat ./*.html | grep -o "href=.\./[^'\"]*" | cut -c9- | sort -u > ../linked
  ls | sort | diff - ../linked

  # Every file of messages has a heading and a row for each station.
  stations=$(grep '^station' "../$1" | sort -u | wc -l)
  wc -l messages-*.csv | awk -v rows=$((stations + 1)) '$2 != "total" && $1 != rows { exit 1 }'
)

check large.txt 21,312

# The same subway, where each line may share a track at any interval.
sed 's/^line .*/& single-track 1440 margin 1/' large.txt > sharing.txt
check sharing.txt 42,624
grep -q "L15 line: one track between S15-0 and S15-35" out/index.html

# The same again with displays. Each text fits, and is whole sentences of its message, in order. It
# keeps the first, and any that says which platform to use.
sed 's/^network .*/& display 160/' sharing.txt > displays.txt
check displays.txt 42,624
cat out/messages-*.csv | tr -d '"\r' | awk -F '\\.,' '
  /station,status,message,display$/ { next }
  { message = $1 "."; sub(/^[^,]*,[^,]*,/, "", message) }
  NF != 2 || length($2) > 160 || $2 !~ /\.$/ { exit 1 }
  {
    rest = ". " message " "
    count = split($2 " ", sentences, /\. /)
    for (at = 1; at < count; at++) {
      found = index(rest, ". " sentences[at] ". ")
      if (!found || (at == 1 && found != 1)) exit 1
      rest = substr(rest, found + 2 + length(sentences[at]))
    }
  }
  index(message, "use the platform") && !index($2, "use the platform") { exit 1 }
  length(message) <= 160 && $2 != message { exit 1 }
  $2 != message { cut++ }
  END { if (!cut) exit 1 }'
