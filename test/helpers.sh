# What the scripts in this folder share. This file has no "#!" line, so it isn't run as a test.
set -e

# Writes $2 as many times as $1 says, each on a line of its own.
lines_of() { yes "$2" | head -n "$1"; }

# The same, all on one line.
repeat() { lines_of "$1" "$2" | tr -d '\n'; }

# Writes a line of $2 for each number up to $1, with the number in place of its &.
numbered() { seq "$1" | sed "s~.*~$2~"; }

# The same, all on one line, with the character $3 between them if it's given.
joined() { numbered "$1" "$2" | paste -sd "${3:-\0}"; }

# Declares &long; as a name of 4 MB.
long_entity() { echo "<!ENTITY part '$(repeat 2000 x)'><!ENTITY long '$(repeat 2000 '&part;')'>"; }

# Gives <a> the attribute rules $1, which may use &long;. The root has the children $2, then 200,000
# of $3, and then $4.
many_uses() {
  echo '<!DOCTYPE r [<!ELEMENT r ANY><!ELEMENT a ANY><!ATTLIST r id ID #IMPLIED>'
  long_entity
  echo "<!ENTITY % rules \"<!ATTLIST a $1>\">%rules;]><r>$2$(repeat 200000 "$3")$4</r>"
}

fail() { echo "$1"; exit 1; }

# Runs the program, and stops it after $time_limit seconds of CPU time. A script may set another.
time_limit=30
adviser() { (ulimit -t "$time_limit"; exec "$PROGRAM" "$@"); }

# Runs the program, with its standard output in the file "out" and its standard error in "err". Its
# exit code is left in $code.
run() {
  code=0
  adviser "$@" >out 2>err || code=$?
}

# The last line of the file $2 has to be $3. $1 says what was tried.
expect_verdict() {
  verdict=$(tail -n 1 "$2")
  [ "$verdict" = "$3" ] || fail "$1: ${verdict:-no verdict in time}"
}

# Checks the document on standard input, as a.xml. $1 says what it has, and $2 is its verdict.
check() {
  cat >a.xml
  run check a.xml
  cat err >>out
  expect_verdict "$1" out "a.xml: $2"
}

# The same for `repair`, whose report has to end with the line $2. $3 may be an option.
repair() {
  cat >a.xml
  run repair $3 a.xml
  expect_verdict "$1" err "$2"
}
