#!/bin/sh
# Tests the output and exit codes of the built program, $PROGRAM. It runs in an empty folder.
set -eu
. "$(dirname "$0")/helpers.sh"

printf 'ro flag\nloglevel int 0..7\nverbosity alias loglevel\n' > schema
printf 'title: Linux\ncmdline: ro verbosity="3"\n' > entry

expect_exit 1 "$PROGRAM" check entry --schema schema
expect_text out 'verbosity is an old name for loglevel'

# The entry may be a link to another folder. It keeps its mode, and its backup is private.
mkdir boot links
cp entry boot/linux
chmod 640 boot/linux
ln -s ../boot/linux links/linux
echo y | expect_exit 0 "$PROGRAM" rewrite --schema schema --backups=var/backups "$PWD/links/linux"
printf 'title: Linux\ncmdline: ro loglevel="3"\n' | cmp - boot/linux
cmp entry var/backups/linux.1.bak
test -L links/linux
test "$(stat -c %a boot/linux)" = 640
test "$(stat -c %a var/backups/linux.1.bak)" = 600
test "$(ls -A boot)" = linux
expect_exit 0 "$PROGRAM" check boot/linux --schema schema
yes | expect_exit 0 timeout 20 "$PROGRAM" rewrite boot/linux --schema schema --backups var/backups
echo n | expect_exit 0 "$PROGRAM" rewrite links/linux --schema schema --backups var/backups

# So may the backup folder.
mkdir -p far/away
ln -s ../far/away links/backups
cp entry boot/other
echo y | expect_exit 0 "$PROGRAM" rewrite boot/other --schema schema --backups links/backups
cmp entry far/away/other.1.bak

# The backups may be kept beside the entry.
echo y | expect_exit 0 "$PROGRAM" rewrite entry --schema schema --backups .
cmp entry boot/linux
cmp entry.1.bak var/backups/linux.1.bak

# Two entries can't be one file through a symbolic link. Two hard links are each replaced.
mkdir entries
printf 'cmdline: ro\n' > entries/a
ln -s a entries/b
echo y | expect_exit 2 "$PROGRAM" rewrite entries/* --schema schema --backups b --set loglevel=7
expect_text err 'entries/a and entries/b are one file'
test ! -s out
ln -f entries/a entries/b
ln -s ../boot/other entries/c
echo y | expect_exit 0 "$PROGRAM" rewrite entries/* --schema schema --backups b --set loglevel=7
printf 'cmdline: ro loglevel=7\n' | cmp - entries/a
cmp entries/a entries/b
expect_text boot/other 'cmdline: ro loglevel=7'
test -L entries/c
test "$(echo b/*)" = 'b/a.1.bak b/b.1.bak b/other.1.bak'

# An undo goes through the same links, and keeps the mode and what else has changed since.
printf 'initrd: /caf\351\n' >> entries/a
chmod 640 entries/a
echo y | expect_exit 0 "$PROGRAM" undo entries/* --schema schema --backups b
printf 'cmdline: ro\ninitrd: /caf\351\n' | cmp - entries/a
printf 'title: Linux\ncmdline: ro loglevel="3"\n' | cmp - boot/other
test -L entries/c
test "$(stat -c %a entries/a b/a.1.undo.bak | paste -sd ' ')" = '640 600'

# It finds the backups of a name that isn't UTF-8, in a folder that's a link or holds the entry.
odd=$(printf 'caf\351')
for folder in links/backups .; do
  printf 'cmdline: ro\n' > "$odd"
  echo y | expect_exit 0 "$PROGRAM" rewrite "$odd" --schema schema --backups $folder --remove ro
  echo y | expect_exit 0 "$PROGRAM" undo "$odd" --schema schema --backups $folder
  printf 'cmdline: ro\n' | cmp - "$odd"
done

# It doesn't make a missing folder, pass over a backup that's a dead link, or write to a backup.
echo y | expect_exit 2 "$PROGRAM" undo entries/a --schema schema --backups nowhere
test ! -e nowhere
ln -s gone b/b.2.bak
echo y | expect_exit 2 "$PROGRAM" undo entries/b --schema schema --backups b
expect_text err 'b/b.2.bak: no such file or folder'
ln -sf ../b/a.1.undo.bak entries/a
echo y | expect_exit 2 "$PROGRAM" undo entries/a --schema schema --backups b
expect_text err 'entries/a is one of the backups in b'
expect_text b/a.1.undo.bak 'loglevel=7'

# Nor does a rewrite, even if the backup has been made a link.
printf 'cmdline: ro\n' | tee outside > b/kept
ln -s kept b/x.1.bak
ln -s ../outside b/x.2.bak
for path in entries/a b/kept b/x.1.bak b/x.2.bak; do
  echo y | expect_exit 2 "$PROGRAM" rewrite $path --schema schema --backups b --remove ro
  expect_text err "bootparams: $path"
  test ! -s out
done

# A link shares the backups of the file that it leads to, even if that name isn't UTF-8.
ln -s "$odd" default
echo y | expect_exit 0 "$PROGRAM" rewrite default --schema schema --backups c --set loglevel=1
test "$(ls c)" = "$odd.1.bak"
echo y | expect_exit 0 "$PROGRAM" undo "$odd" --schema schema --backups c/.
printf 'cmdline: ro\n' | cmp - default

# A pipe has no real path, but it can be reviewed, and /proc isn't blamed.
echo 'cmdline: verbosity=1' | expect_exit 1 "$PROGRAM" rewrite /dev/stdin --schema schema --backups c
expect_text out 'Proposed: loglevel=1'

# It has no file name, so it can't be undone, or be one of several. That's found in its turn.
for command in 'undo /dev/stdin' 'undo /dev/stdin entry entry' 'rewrite /dev/stdin entry entry'; do
  echo 'cmdline: ro' | expect_exit 2 "$PROGRAM" $command --schema schema --backups c
  expect_text err 'bootparams: /dev/stdin: no such file or folder'
done
for command in rewrite undo; do
  echo 'cmdline: ro' |
    expect_exit 2 "$PROGRAM" $command entry entry /dev/stdin --schema schema --backups c
  expect_text err 'entry and entry have the same file name'
done

expect_exit 2 "$PROGRAM" check missing --schema schema
expect_text err 'no such file or folder'

expect_exit 0 "$PROGRAM" --help
expect_text out usage
