#!/bin/sh
# Runs the built program on documents that would take minutes if the work for one declaration were
# done again at each use. Each takes two seconds or less, and is stopped after 15 s of CPU time.
. "$(dirname "$0")/helpers.sh"
time_limit=15

while read -r kind expected; do
  for presence in '' '#FIXED'; do
    many_uses "b $kind $presence '&long;'" '<r id="&long;"/>' '<a/>' |
      check "a long $kind $presence default" "$expected"
  done
done <<END
CDATA valid
NMTOKENS valid
IDREF valid
IDREFS valid
ID 200,001 problems
ENTITY 200,000 problems
END

many_uses "b IDREFS '$(numbered 20000 'n&')'" "$(numbered 20000 '<r id="n&"/>')" '<a/>' |
  check 'a default with many names' valid

many_uses "b ($(numbered 50000 'n&|') last) #IMPLIED" '' '<a b="wrong"/>' |
  check 'many options' '200,000 problems'

many_uses "$(numbered 50000 "b& IDREF 'n'")" '<r id="n"/>' '<a/>' |
  check 'many defaults' valid

{
  echo '<?xml version="1.0" standalone="yes"?>'
  many_uses "$(numbered 200000 'b& CDATA #IMPLIED')" "<a $(numbered 200000 'b&=""')/>" '<a/>'
} | check 'many rules in a standalone document' valid

echo "<!DOCTYPE r [<!ELEMENT r ($(joined 2500 'n&?' ,))>]><r/>" |
  check 'many optional names' valid

# Each kind of group, with each mark on its items and on itself.
while read -r count connector item mark; do
  group="($(joined "$count" "$item" "$connector"))$mark"
  echo "<!DOCTYPE r [<!ELEMENT r ($group)?>]><r/>" |
    check "$count of ($item$connector)$mark" valid
done <<END
100000 , n&
100000 , n&+ *
100000 | n&+
100000 , n&?
100000 , n&*
100000 | n&+ *
END

# Each element's work depends on the one before or after it, and one more element needs them all.
for step in 1 -1; do
  {
    echo "<!DOCTYPE r [<!ELEMENT r (x | e50000)><!ELEMENT all ($(joined 100000 'e&' ,))>"
    seq 100000 | awk -v step="$step" '{ printf "<!ELEMENT e%d (e%d)>\n", $1, $1 + step }'
    echo '<!ELEMENT e0 EMPTY><!ELEMENT e100001 EMPTY>]><r/>'
  } | check "a chain of declarations, by $step" '1 problem'
  grep -qF 'insert <e50000>' out || fail "no <e50000>, by $step"
done

{
  echo "<!DOCTYPE r [<!ELEMENT r (a*)><!ELEMENT a ($(numbered 50000 'n&|') last)>"
  echo "$(numbered 50000 '<!ELEMENT n& (last)>')<!ELEMENT last EMPTY>]><r>"
  repeat 200000 '<a/>'
  echo '</r>'
} | check 'many repairs that choose among many names' '200,000 problems'
