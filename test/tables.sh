#!/bin/sh
# Runs the built program on tables whose rows have a long pattern, of each kind. Each run takes a few
# seconds at most if its cost is the children times the pattern, and far longer if it's the children
# times the pattern's square. It's stopped after 30 s of CPU time.

# Writes a table of $1 rows, which are declared $2. Each has about 20 children that are drawn at
# random, and then $4. They're <c> and <d> if $3 is "cells", or else some of <f1> to <f1000> in order.
table() {
  echo "<!DOCTYPE t [<!ELEMENT t (row*)><!ELEMENT row $2>"
  echo '<!ELEMENT c EMPTY><!ELEMENT d EMPTY><!ELEMENT end EMPTY>'
  seq 1000 | sed 's,.*,<!ELEMENT f& EMPTY>,'
  echo ']><t>'
  awk -v rows="$1" -v kind="$3" -v last="$4" 'BEGIN {
    for (row = 0; row < rows; row++) {
      printf "<row>"
      for (n = 1 + int(rand() * 99); n <= 1000; n += 1 + int(rand() * 99)) {
        printf "<%s/>", kind != "cells" ? "f" n : rand() < 0.8 ? "c" : "d"
      }
      print last "</row>"
    }
  }'
  echo '</t>'
}

# Runs the command $1 on a.xml, which has $2. What it prints has to end with $3.
run() {
  verdict=$(ulimit -t 30; "$PROGRAM" "$1" a.xml 2>&1 | tail -n 1)
  [ "$verdict" = "a.xml: $3" ] || { echo "$1, $2: ${verdict:-no verdict in time}"; failed=1; }
}

# A group has 1,000 items, with the number of each in place of its &, and then its own mark.
failed=0
while read -r kind connector item mark; do
  group="($(seq 1000 | sed "s/.*/$item/" | paste -sd "$connector"))$mark"
  table 2000 "$group" "$kind" >a.xml
  run check "($item$connector)$mark" valid

  # Each row has to lose an <old> and gain an <end>.
  table 1000 "($group, end)" "$kind" '<old/>' >a.xml
  run repair "($item$connector)$mark" '2,000 edits made, 0 problems left'
done <<END
cells , (c|d)?
cells , (c|d)*
cells , (c?,d?)
cells , (c*|d+)
cells , (c|d)? +
cells | (c+,d?)|d *
fields , f&?
fields , f&*
fields , (f&,c*)?
fields , (f&?|c+) *
fields | f&+ *
END

exit $failed
