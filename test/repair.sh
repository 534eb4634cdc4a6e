#!/bin/sh
# Runs the built program's `repair` on large documents, and with output that can't be written. Each
# run takes a few seconds at most, and is stopped after 30 s of CPU time.
. "$(dirname "$0")/helpers.sh"

# The first 100,000 IDs are taken, and each <s> has a child to lose and one to gain.
start='<!DOCTYPE r [<!ELEMENT r (s*)><!ELEMENT s (a)><!ELEMENT a EMPTY><!ELEMENT b EMPTY>
<!ATTLIST a id ID #REQUIRED><!ATTLIST b id ID #REQUIRED to IDREF #REQUIRED>]><r>'
echo "$start$(joined 100000 '<s><b id="a-&" to="a-&"/></s>')</r>" |
  repair 'many repairs' 'a.xml: 200,000 edits made, 0 problems left'
echo "$start$(seq 100001 200000 | sed 's,.*,<s><a id="a-&"/></s>,' | tr -d '\n')</r>" | cmp - out

# A document or a report that couldn't be written isn't taken for a verdict.
if [ -w /dev/full ]; then
  echo '<!DOCTYPE r [<!ELEMENT r EMPTY>]><r/>' >small.xml
  for file in a.xml small.xml; do
    code=0
    adviser repair $file >/dev/full 2>err || code=$?
    [ "$code" = 3 ] || fail "lost output: exit code $code"
    grep -q 'output was lost' err
    [ "$(wc -l <err)" -eq 1 ]
  done
  code=0
  adviser repair small.xml >out 2>/dev/full || code=$?
  [ "$code" = 3 ] || fail "lost report: exit code $code"
fi

{ adviser repair a.xml 2>err || echo $? >code; } | head -c 1 >/dev/null
[ "$(cat code)" = 141 ] && [ ! -s err ] || fail "closed pipe: exit code $(cat code)"
rm code
{ adviser repair a.xml 2>&1 >out || echo $? >code; } | head -c 1 >/dev/null
[ "$(cat code)" = 141 ] || fail "closed pipe for the report: exit code $(cat code)"

echo "<!DOCTYPE r [<!ELEMENT r (a, b)*><!ELEMENT a EMPTY><!ELEMENT b EMPTY>]>
<r>$(repeat 100000 '<b/><c/>')</r>" |
  repair 'many edits in one element' 'a.xml: 200,000 edits made, 0 problems left'

# Each level would lose the next, but for an ID at the very bottom.
{
  echo '<!DOCTYPE r [<!ELEMENT r (a?)><!ELEMENT a EMPTY><!ATTLIST r id ID #IMPLIED to IDREF #IMPLIED>]>'
  echo "<r to='last'>$(joined 200000 '<r id="i&" to="i&">')<r id='last'/>$(repeat 200001 '</r>')"
} | repair 'deep repairs that are held back' 'a.xml: 0 edits made, 200,001 problems left'
cmp a.xml out

start='<!DOCTYPE r [<!ELEMENT r (#PCDATA)>]><r>'
echo "$start$(repeat 200000 '<b>-</b>--')</r>" |
  repair 'many comments' 'a.xml: 200,000 edits made, 0 problems left' --keep-removed
echo "$start$(repeat 200000 '<!--<b>-</b>-->--')</r>" | cmp - out

# Each level would put the next in a comment, but for two hyphens at the very bottom.
echo "$start$(repeat 200000 '<r>- - - - - - - -')<r>--$(repeat 200002 '</r>')" |
  repair 'deep comments that are held back' 'a.xml: 0 edits made, 200,001 problems left' --keep-removed
cmp a.xml out

{
  echo '<!DOCTYPE r [<!ELEMENT r (e1)><!ELEMENT e200000 EMPTY>'
  seq 199999 | awk '{ printf "<!ELEMENT e%d (e%d)>\n", $1, $1 + 1 }'
  echo ']><r/>'
} | repair 'a deep insertion' 'a.xml: 1 edit made, 0 problems left'

# The root needs the children $1, where an <eN> is 2 ^ (N + 1) - 1 of work.
doubling() {
  echo "<!DOCTYPE r [<!ELEMENT r ($1)><!ELEMENT e0 EMPTY>"
  seq 18 | awk '{ printf "<!ELEMENT e%d (e%d, e%d)>\n", $1, $1 - 1, $1 - 1 }'
  echo ']><r/>'
}

doubling 'e18, e17, e16, e15, e13, e8, e5, e1, e1' |
  repair '999,999 of work' 'a.xml: 9 edits made, 0 problems left'
doubling 'e18, e17, e16, e15, e13, e8, e5, e1, e1, e0' |
  repair '1,000,000 of work' 'dtd-adviser: a.xml: too much to insert'
[ ! -s out ]

# The root has one child to lose, after 200,000 uses of each rule.
made='a.xml: 1 edit made,'
many_uses "b IDREF '&long;'" '' '<a/>' '<x/>' |
  repair 'a long IDREF default' "$made 200,000 problems left"
many_uses "b ID '&long;' c IDREF 'n'" '<r id="n"/>' '<a/>' '<x/>' |
  repair 'a long ID default' "$made 200,000 problems left"
many_uses "b IDREFS '$(joined 20000 'n& ')'" "$(joined 20000 '<r id="n&"/>')" '<a/>' '<x/>' |
  repair 'a default with many names' "$made 0 problems left"
many_uses "$(joined 50000 "b& IDREF 'n' ")" '<r id="n"/>' '<a/>' '<x/>' |
  repair 'many defaults' "$made 0 problems left"
