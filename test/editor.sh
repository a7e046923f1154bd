#!/bin/sh
# Edits the proposed line with real child processes as the editor.
set -eu
. "$(dirname "$0")/helpers.sh"
unset VISUAL
mkdir edits
export TMPDIR="$PWD/edits"
printf 'ro flag\nloglevel int 0..7\nverbosity alias loglevel\n' > schema

# review LINE EDITOR ANSWERS CODE [OPTIONS]: reviews a new entry with that line, and checks the exit
# code.
review() {
  printf 'title: Linux\ncmdline: %s\n' "$1" > entry
  printf '%b' "$3" | expect_exit "$4" env EDITOR="$2" \
    "$PROGRAM" rewrite entry --schema schema --backups backups ${5-}
}

expect_line() { printf 'title: Linux\ncmdline: %s\n' "$1" | diff - entry; }

# The editor gets the proposed line and its problems, and the mended line is shown and written.
review 'ro verbosity="9"' 'sed -i -e "w seen" -e s/9/7/' 'e\ny\n' 0
grep -qx 'ro loglevel="9"' seen
grep -q '^# problem: loglevel="9" isn.t allowed' seen
grep -qx 'Proposed: ro loglevel="7"' out
expect_line 'ro loglevel="7"'

# An edit is checked like any other line, and an alias in it is replaced.
review 'loglevel=3' 'sed -i s/3/8/' 'e\ny\n' 1
expect_line 'loglevel=3'
review 'loglevel=3' 'sed -i "1s/$/ verbosity=4/"' 'e\ny\n' 1
expect_line 'loglevel=3'
review 'ro' 'sed -i "1s/$/ verbosity=4/"' 'e\ny\n' 0
expect_line 'ro loglevel=4'

# An edit can't add a line to the entry, and isn't written without a yes.
review 'ro' 'sed -i "1a loglevel=1"' 'e\ny\n' 0
expect_line 'ro loglevel=1'
review 'loglevel=3' 'sed -i s/3/4/' 'e\nn\n' 1
expect_line 'loglevel=3'

# An edit that isn't UTF-8 can't be written, since its bytes were lost. It can still be mended.
printf 'root text\n' >> schema
review 'root=a' "sed -i '1s/a/caf\\xe9/'" 'e\ny\n' 1
expect_line 'root=a'
review 'root=a' "sed -i -e '1s/caf.*/cafe/;t' -e '1s/a/caf\\xe9/'" 'e\ne\ny\n' 0
expect_line 'root=cafe'

# An edit can add the quotes that a line needs, or take them away and be refused.
review 'root=café' "sed -i '1s/café/\"&\"/'" 'e\ny\n' 0
expect_line 'root="café"'
review 'root="café"' "sed -i '1s/\"//g'" 'e\ny\n' 1
expect_line 'root="café"'

# It can bring a line down to the limit, and can't take it past.
longest="root=$(printf '%02042d' 0)"
review "$longest ro" "sed -i '1s/ ro//'" 'e\ny\n' 0
expect_line "$longest"
review "$longest" "sed -i '1s/$/0/'" 'e\ny\n' 1
expect_line "$longest"

# The editor gets the line with the options applied, and they aren't applied again, or noted again.
review 'ro loglevel=3' 'sed -i "1s/^loglevel=7$/loglevel=5 ro/"' 'e\ny\n' 0 \
  '--remove ro --set loglevel=7'
expect_line 'loglevel=5 ro'
test "$(grep -c '^  note: ' out)" = 3

# An undo's line can be mended too. Its note stays if the editor fails, and goes after an edit.
mkdir older
printf 'cmdline: verbosity=9\n' > older/entry.1.bak
undo='undo entry --schema schema --backups older'
printf 'e\nn\n' | expect_exit 1 env EDITOR=false "$PROGRAM" $undo
test "$(grep -cx '  note: the line is taken from older/entry.1.bak' out)" = 2
printf 'e\ny\n' | expect_exit 0 env EDITOR='sed -i s/=9/=2/' "$PROGRAM" $undo
test "$(grep -c '^  note: ' out)" = 2
expect_line 'loglevel=2'

# A second edit starts from the first.
review 'verbosity=3' 'sed -i "1s/$/ ro/"' 'e\ne\ny\n' 0
expect_line 'loglevel=3 ro ro'

# An editor that fails doesn't undo an earlier edit. This one fails the second time.
review 'verbosity=3' 'sh -c "grep -q =3 \$0 && sed -i s/3/5/ \$0"' 'e\ne\ny\n' 0
grep -q "The line wasn't edited: the editor exited with 1$" out
expect_line 'loglevel=5'

# A line that an edit has put back as it was isn't written.
review 'loglevel=3' 'sed -i y/34/43/' 'e\ne\ny\n' 0
grep -q 'needs no change' out
expect_line 'loglevel=3'
test -z "$(ls -A edits)"

# What a failing editor saved isn't used, and isn't thrown away.
review 'verbosity=3' 'sh -c "sed -i s/3/5/ \$0; exit 1"' 'e\ny\n' 0
expect_line 'loglevel=3'
grep -q 'the editor exited with 1, and what you saved is in' out
grep -rqx 'loglevel=5' edits

# Nor does it undo an earlier edit.
review 'verbosity=3' 'sh -c "sed -i y/35/57/ \$0; grep -q =5 \$0"' 'e\ne\ny\n' 0
expect_line 'loglevel=5'
grep -rqx 'loglevel=7' edits

# The review goes on if the editor's file can't be written.
export TMPDIR="$PWD/edits/missing"
review 'verbosity=3' 'sed -i s/3/5/' 'e\ny\n' 0
grep -q "The line wasn't edited: " out
expect_line 'loglevel=3'
