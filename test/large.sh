#!/bin/sh
# Runs the built program on long, deep and hostile documents.
. "$(dirname "$0")/helpers.sh"

# Runs the program, which has to exit with $1. Its messages are added to the file "out".
exits_with() {
  expected=$1
  shift
  run "$@"
  cat err >>out
  [ "$code" = "$expected" ] || { head -n 5 out; fail "$*: exit code $code"; }
}

printed() { grep -qF -- "$1" out || { head -n 5 out; fail "not printed: $1"; }; }

# A million children, with one missing in the middle.
{
  echo '<!DOCTYPE r [<!ELEMENT r (a, b)*><!ELEMENT a EMPTY><!ELEMENT b EMPTY>]><r>'
  lines_of 250000 '<a/><b/>'
  echo '<b/>'
  lines_of 250000 '<a/><b/>'
  echo '</r>'
} >wide.xml
exits_with 1 check wide.xml
printed 'the shortest repair is 1 edit:'
printed 'wide.xml:250002:1: insert <a> before child 500001, <b>'
exits_with 0 allowed wide.xml 250002:1
printed 'before child 500001, <b>: <a>, </r>'
exits_with 0 allowed wide.xml /r
[ "$(wc -l <out)" -eq 1000003 ]

# A million levels.
{
  echo '<!DOCTYPE r [<!ELEMENT r (r?)>]>'
  lines_of 1000000 '<r>'
  lines_of 1000000 '</r>'
} >deep.xml
exits_with 0 check deep.xml

# Many identifiers, of which one is repeated and one is missing.
{
  echo '<!DOCTYPE r [<!ELEMENT r (r*)><!ATTLIST r id ID #REQUIRED to IDREF #REQUIRED>]>'
  echo '<r id="i200000" to="i0">'
  numbered 200000 '<r id="i&" to="i&"/>'
  echo '</r>'
} >ids.xml
exits_with 1 check ids.xml
printed '"i0", which no element has as its ID'
printed '"i200000", which is already the ID of <r> at ids.xml:2:4'
printed 'ids.xml: 2 problems'

# Ten billion references, which expand to nothing.
{
  echo '<!DOCTYPE r [<!ELEMENT r ANY><!ENTITY e0 "">'
  for level in $(seq 10); do
    echo "<!ENTITY e$level '$(repeat 10 "&e$((level - 1));")'>"
  done
  echo ']><r>&e10;</r>'
} >bomb.xml
exits_with 2 check bomb.xml
printed 'beyond the limit of 10,000,000 bytes: &e10; -> &e9; -> &e8;'

# A cycle of 100,000 entities.
{
  echo '<!DOCTYPE r [<!ELEMENT r ANY>'
  seq 100000 | awk '{ printf "<!ENTITY e%d \"&e%d;\">\n", $1, $1 % 100000 + 1 }'
  echo ']><r>&e1;</r>'
} >cycle.xml
exits_with 2 check cycle.xml
printed '&e99999; -> &e100000; -> &e1;'

# A pipe that nobody writes to would never end.
mkfifo pipe
echo '<!DOCTYPE r SYSTEM "pipe"><r/>' >pipe.xml
exits_with 2 check pipe.xml
printed 'pipe: not a regular file'

# A report that couldn't be written isn't taken for a verdict.
if [ -w /dev/full ]; then
  code=0
  adviser check ids.xml >/dev/full 2>out || code=$?
  [ "$code" = 3 ] || fail "lost output: exit code $code"
  printed 'output was lost'
fi
