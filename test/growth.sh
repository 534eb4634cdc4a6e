#!/bin/sh
# Runs the built program on documents that would take minutes if the work for one declaration were
# done again at each use. Each takes about a second or less, and is stopped after 15 s of CPU time.
failed=0

repeat() { yes "$2" | head -n "$1" | tr -d '\n'; }

# Checks the document on standard input. $1 says what it has, and its report has to end with $2.
check() {
  cat >a.xml
  verdict=$(ulimit -t 15; "$PROGRAM" check a.xml 2>&1 | tail -n 1)
  [ "$verdict" = "a.xml: $2" ] || { echo "$1: ${verdict:-no verdict in time}"; return 1; }
}

# Opens a DOCTYPE, in which &long; is a name of 4 MB.
begin() {
  echo '<!DOCTYPE r [<!ELEMENT r ANY><!ELEMENT a ANY>'
  echo "<!ENTITY part '$(repeat 2000 x)'><!ENTITY long '$(repeat 2000 '&part;')'>"
}

{
  begin
  echo '<!ATTLIST a id ID #IMPLIED to IDREF "&long;">]><r><a id="&long;"/>'
  repeat 200000 '<a/>'
  echo '</r>'
} | check 'a long IDREF default' valid || failed=1

exit $failed
