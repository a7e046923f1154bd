#!/bin/sh
# Rewrites a line far longer than a kernel reads, in a large entry, against a large schema.
set -eu
. "$(dirname "$0")/helpers.sh"

seq 50000 | sed 's/.*/new& int 0..&\nold& alias new&/' > schema

entry_with_names() {
  seq 500000 | sed 's/^/note: /'
  printf 'cmdline:'
  seq 3000 | sed "s/.*/ $1&=\"&\"/" | tr -d '\n'
  printf '\ninitrd: /initrd.img'
}

entry_with_names old > entry

# It's refused until the schema raises the limit.
echo y | expect_exit 1 "$PROGRAM" rewrite entry --schema schema --backups backups
grep -qx '  problem: the line has 42785 bytes, and the limit is 2047' out
echo max_bytes=42785 >> schema

echo y | expect_exit 0 "$PROGRAM" rewrite entry --schema schema --backups backups
sed -n 's/^Proposed:/cmdline:/p' out > shown
grep '^cmdline:' entry | cmp - shown
entry_with_names new | cmp - entry
entry_with_names old | cmp - backups/entry.1.bak
expect_exit 0 "$PROGRAM" check entry --schema schema

# Undoing it finds the last of many backups.
seq 2 20000 | sed 's|.*|backups/entry.&.bak|' | xargs touch
echo y | expect_exit 0 "$PROGRAM" rewrite entry --schema schema --backups backups --remove new7
echo y | expect_exit 0 "$PROGRAM" undo entry --schema schema --backups backups
grep -qx '  note: the line is taken from backups/entry.20001.bak' out
entry_with_names new | cmp - entry

# Far more entries than a machine has kernels are each backed up and replaced.
mkdir many
for number in $(seq 200); do echo "cmdline: old$number=1 new300=1" > "many/$number"; done
echo y | expect_exit 0 "$PROGRAM" rewrite many/* --schema schema --backups backups --set new300=2
grep -q '^Replace 200 of 200 entries?' out
for number in $(seq 200); do
  echo "cmdline: new$number=1 new300=2" | cmp - "many/$number"
  echo "cmdline: old$number=1 new300=1" | cmp - "backups/$number.1.bak"
done
expect_exit 0 "$PROGRAM" check many/* --schema schema

echo y | expect_exit 0 "$PROGRAM" undo many/* --schema schema --backups backups
for number in $(seq 200); do
  echo "cmdline: new$number=1 new300=1" | cmp - "many/$number"
  echo "cmdline: old$number=1 new300=1" | cmp - "backups/$number.1.bak"
done
