#!/bin/sh
# Reviews inputs whose parts all bear on each other. Each takes about a second, and would take
# minutes if every part were compared with the rest.
set -eu
. "$(dirname "$0")/helpers.sh"

count=100000
limit=max_bytes=10000000

# review LINE PROPOSED [OPTIONS]: checks what's proposed for the line, without waiting for minutes.
review() {
  printf 'cmdline: %s\n' "$1" > entry
  expect_exit 1 timeout 20 "$PROGRAM" rewrite entry --schema schema --backups backups ${3-} \
    < /dev/null
  printf 'Proposed: %s\n' "$2" > expected
  sed -n 2p out | cmp - expected
}

# Prints its argument for each number up to the count, with that number in place of any &.
words() { seq $count | sed "s/.*/$1/" | paste -sd ' '; }

printf 'new text\nold alias new\n%s\n' $limit > schema
review "$(words old=1)" "$(words new=1)"
review "$(words 'old=1 new=1')" "$(words new=1)"
review "$(words 'old=& new=&')" "$(words 'old=& new=&')"

{ seq $count | sed 's/.*/new& text\nold& alias new&/'; echo $limit; } > schema
review "$(words 'old&=1')" "$(words 'new&=1')"

# One name has been renamed again and again. The schema lists its names in either order.
for order in cat tac; do
  { seq $count | awk '{ print "name" $1 - 1, "alias name" $1 }'; echo "name$count flag"; } |
    $order > schema
  review name0 "name$count"
done

# Many options meet many parameters, with a name each or all with one name.
options() { seq 20000 | sed "s/.*/$1/" | paste -sd ' '; }
printf 'new text\nold alias new\n%s\n' $limit > schema
review "$(words old=\&)" "$(options new=\&)" "$(options --set=new=\&)"
review "$(words old=\&)" "$(words new=\& | cut -d ' ' -f 20001-)" "$(options --remove=new=\&)"

{ seq $count | sed 's/.*/new& text\nold& alias new&/'; echo $limit; } > schema
review "$(words 'old&=1')" "$(options 'new&=2') $(words 'new&=1' | cut -d ' ' -f 20001-)" \
  "$(options '--set=new&=2')"
