#!/bin/sh
# Runs the built program on tables whose rows have a long pattern, of each kind. Each run takes a few
# seconds at most if its cost is the children times the pattern, and far longer if it's the children
# times the pattern's square. It's stopped after 30 s of CPU time, unless a lower limit is set.
. "$(dirname "$0")/helpers.sh"

# Writes a table of $1 rows, which are declared $2. Each has about 20 children that are drawn at
# random, and then $4. They're <c> and <d> if $3 is "cells", or else some of <f1> to <f1000> in order.
table() {
  echo "<!DOCTYPE t [<!ELEMENT t (row*)><!ELEMENT row $2>"
  echo '<!ELEMENT c EMPTY><!ELEMENT d EMPTY><!ELEMENT end EMPTY>'
  numbered 1000 '<!ELEMENT f& EMPTY>'
  echo ']><t>'
  awk -v rows="$1" -v kind="$3" -v last="$4" 'BEGIN {
    for (row = 0; row < rows; row++) {
      printf "<row>"
      for (n = 1 + int(rand() * 99); n <= 1000; n += 1 + int(rand() * 99)) {
        printf "<%s/>", kind != "cells" ? "f" n : rand() < 0.8 ? "c" : "d"
      }
      print last "</row>"
    }
  }'
  echo '</t>'
}

# A group has 1,000 items, with the number of each in place of its &, and then its own mark.
while read -r kind connector item mark; do
  group="($(joined 1000 "$item" "$connector"))$mark"
  table 2000 "$group" "$kind" | check "check, ($item$connector)$mark" valid

  # Each row has to lose an <old> and gain an <end>.
  table 1000 "($group, end)" "$kind" '<old/>' |
    repair "repair, ($item$connector)$mark" 'a.xml: 2,000 edits made, 0 problems left'
done <<END
cells , (c|d)?
cells , (c|d)*
cells , (c?,d?)
cells , (c*|d+)
cells , (c|d)? +
cells | (c+,d?)|d *
fields , f&?
fields , f&*
fields , (f&,c*)?
fields , (f&?|c+) *
fields | f&+ *
END

start="<!DOCTYPE t [<!ELEMENT t (row*)><!ELEMENT row (f0?$(joined 299 ',f&?'))>
<!ELEMENT f0 EMPTY>$(joined 299 '<!ELEMENT f& EMPTY>')]><t>"
fields="<f0/>$(joined 18 '<f&/>')"
echo "$start$(repeat 100000 "<row>$fields<old/></row>")</t>" |
  repair 'records with 300 optional fields' 'a.xml: 100,000 edits made, 0 problems left'
echo "$start$(repeat 100000 "<row>$fields</row>")</t>" | cmp - out

time_limit=15
{
  echo "<!DOCTYPE t [<!ELEMENT t (row*)><!ELEMENT c EMPTY><!ELEMENT row (c$(repeat 255 ',c?'))>]><t>"
  repeat 10000 "<row>$(repeat 20 '<c/>')</row>"
  echo '</t>'
} | check 'rows of up to 256 cells' valid
