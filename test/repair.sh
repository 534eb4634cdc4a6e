#!/bin/sh
# Runs the built program's `repair` on large documents, and with output that can't be written. Each
# run takes a few seconds at most, and is stopped after 30 s of CPU time.
set -e

repeat() { yes "$2" | head -n "$1" | tr -d '\n'; }

# Writes $2 for each number up to $1, with the number in place of its &.
numbered() { seq "$1" | sed "s,.*,$2," | tr -d '\n'; }

# Repairs the document on standard input into the file "out". $1 says what it has, and the report has
# to end with $2. $3 may be an option.
repair() {
  cat >a.xml
  (ulimit -t 30; "$PROGRAM" repair $3 a.xml >out 2>report) || true
  verdict=$(tail -n 1 report)
  [ "$verdict" = "$2" ] || { echo "$1: ${verdict:-no verdict in time}"; return 1; }
}

# The first 100,000 IDs are taken, and each <s> has a child to lose and one to gain.
start='<!DOCTYPE r [<!ELEMENT r (s*)><!ELEMENT s (a)><!ELEMENT a EMPTY><!ELEMENT b EMPTY>
<!ATTLIST a id ID #REQUIRED><!ATTLIST b id ID #REQUIRED to IDREF #REQUIRED>]><r>'
echo "$start$(numbered 100000 '<s><b id="a-&" to="a-&"/></s>')</r>" |
  repair 'many repairs' 'a.xml: 200,000 edits made, 0 problems left'
echo "$start$(seq 100001 200000 | sed 's,.*,<s><a id="a-&"/></s>,' | tr -d '\n')</r>" | cmp - out

# A document or a report that couldn't be written isn't taken for a verdict.
if [ -w /dev/full ]; then
  echo '<!DOCTYPE r [<!ELEMENT r EMPTY>]><r/>' >small.xml
  for file in a.xml small.xml; do
    code=0
    "$PROGRAM" repair $file >/dev/full 2>report || code=$?
    [ "$code" = 3 ] || { echo "lost output: exit code $code"; exit 1; }
    grep -q 'output was lost' report
    [ "$(wc -l <report)" -eq 1 ]
  done
  code=0
  "$PROGRAM" repair small.xml >out 2>/dev/full || code=$?
  [ "$code" = 3 ] || { echo "lost report: exit code $code"; exit 1; }
fi

{ "$PROGRAM" repair a.xml 2>report || echo $? >code; } | head -c 1 >/dev/null
[ "$(cat code)" = 141 ] && [ ! -s report ] || { echo "closed pipe: exit code $(cat code)"; exit 1; }
rm code
{ "$PROGRAM" repair a.xml 2>&1 >out || echo $? >code; } | head -c 1 >/dev/null
[ "$(cat code)" = 141 ] || { echo "closed pipe for the report: exit code $(cat code)"; exit 1; }

echo "<!DOCTYPE r [<!ELEMENT r (a, b)*><!ELEMENT a EMPTY><!ELEMENT b EMPTY>]>
<r>$(repeat 100000 '<b/><c/>')</r>" |
  repair 'many edits in one element' 'a.xml: 200,000 edits made, 0 problems left'

# Each level would lose the next, but for an ID at the very bottom.
{
  echo '<!DOCTYPE r [<!ELEMENT r (a?)><!ELEMENT a EMPTY><!ATTLIST r id ID #IMPLIED to IDREF #IMPLIED>]>'
  echo "<r to='last'>$(numbered 200000 '<r id="i&" to="i&">')<r id='last'/>$(repeat 200001 '</r>')"
} | repair 'deep repairs that are held back' 'a.xml: 0 edits made, 200,001 problems left'
cmp a.xml out

start='<!DOCTYPE r [<!ELEMENT r (#PCDATA)>]><r>'
echo "$start$(repeat 200000 '<b>-</b>--')</r>" |
  repair 'many comments' 'a.xml: 200,000 edits made, 0 problems left' --keep-removed
echo "$start$(repeat 200000 '<!--<b>-</b>-->--')</r>" | cmp - out

# Each level would put the next in a comment, but for two hyphens at the very bottom.
echo "$start$(repeat 200000 '<r>- - - - - - - -')<r>--$(repeat 200002 '</r>')" |
  repair 'deep comments that are held back' 'a.xml: 0 edits made, 200,001 problems left' --keep-removed
cmp a.xml out

{
  echo '<!DOCTYPE r [<!ELEMENT r (e1)><!ELEMENT e200000 EMPTY>'
  seq 199999 | awk '{ printf "<!ELEMENT e%d (e%d)>\n", $1, $1 + 1 }'
  echo ']><r/>'
} | repair 'a deep insertion' 'a.xml: 1 edit made, 0 problems left'

# The root needs the children $1, where an <eN> is 2 ^ (N + 1) - 1 of work.
doubling() {
  echo "<!DOCTYPE r [<!ELEMENT r ($1)><!ELEMENT e0 EMPTY>"
  seq 18 | awk '{ printf "<!ELEMENT e%d (e%d, e%d)>\n", $1, $1 - 1, $1 - 1 }'
  echo ']><r/>'
}

doubling 'e18, e17, e16, e15, e13, e8, e5, e1, e1' |
  repair '999,999 of work' 'a.xml: 9 edits made, 0 problems left'
doubling 'e18, e17, e16, e15, e13, e8, e5, e1, e1, e0' |
  repair '1,000,000 of work' 'dtd-adviser: a.xml: too much to insert'
[ ! -s out ]

# Gives <a> the attribute rules $1, in which &long; is a name of 4 MB. The root has the children $2,
# then 200,000 of <a>, and one to remove.
many_uses() {
  echo '<!DOCTYPE r [<!ELEMENT r (r | a)*><!ELEMENT a ANY><!ATTLIST r id ID #IMPLIED>'
  echo "<!ENTITY part '$(repeat 2000 x)'><!ENTITY long '$(repeat 2000 '&part;')'>"
  echo "<!ATTLIST a $1>]><r>$2$(repeat 200000 '<a/>')<x/></r>"
}

made='a.xml: 1 edit made,'
many_uses "b IDREF '&long;'" '' | repair 'a long IDREF default' "$made 200,000 problems left"
many_uses "b ID '&long;' c IDREF 'n'" '<r id="n"/>' |
  repair 'a long ID default' "$made 200,000 problems left"
many_uses "b IDREFS '$(numbered 20000 'n& ')'" "$(numbered 20000 '<r id="n&"/>')" |
  repair 'a default with many names' "$made 0 problems left"
many_uses "$(numbered 50000 "b& IDREF 'n' ")" '<r id="n"/>' |
  repair 'many defaults' "$made 0 problems left"

start="<!DOCTYPE t [<!ELEMENT t (row*)><!ELEMENT row (f0?$(numbered 299 '\,f&?'))>
<!ELEMENT f0 EMPTY>$(numbered 299 '<!ELEMENT f& EMPTY>')]><t>"
fields="<f0/>$(numbered 18 '<f&/>')"
echo "$start$(repeat 100000 "<row>$fields<old/></row>")</t>" |
  repair 'records with 300 optional fields' 'a.xml: 100,000 edits made, 0 problems left'
echo "$start$(repeat 100000 "<row>$fields</row>")</t>" | cmp - out
