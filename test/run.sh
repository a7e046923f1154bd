#!/bin/sh
# Tests the built program on a real disk, with its links, modes and pipes.
set -eu
. "$(dirname "$0")/helpers.sh"

top=$PWD
old='cmdline: ro verbosity="3"'
new='cmdline: ro loglevel="3"'
odd=$(printf 'caf\351')  # a name that isn't UTF-8

# step TITLE: moves to a new folder that has only the schema, so no step relies on another's files.
step() {
  echo "$1"
  cd "$(mktemp -d "$top/step.XXXXXX")"
  printf 'ro flag\nloglevel int 0..7\nverbosity alias loglevel\n' > schema
}

# run CODE ARGUMENTS...: runs the program with that schema, and checks its exit code.
run() {
  wanted=$1
  shift
  expect_exit "$wanted" "$PROGRAM" "$@" --schema schema
}

entry_with() { printf 'title: Linux\n%s\n' "$1"; }

step "There's help, and check names a problem or a missing entry"
expect_exit 0 "$PROGRAM" --help
expect_text out usage
entry_with "$old" > entry
run 1 check entry
expect_text out 'verbosity is an old name for loglevel'
run 2 check missing
expect_text err 'no such file or folder'

step "The entry may be a link to another folder. It keeps its mode, and its backup is private"
mkdir boot links
entry_with "$old" > boot/linux
chmod 640 boot/linux
ln -s ../boot/linux links/linux
echo y | expect_exit 0 "$PROGRAM" rewrite --schema schema --backups=var/backups "$PWD/links/linux"
entry_with "$new" | cmp - boot/linux
entry_with "$old" | cmp - var/backups/linux.1.bak
test -L links/linux
test "$(stat -c %a boot/linux)" = 640
test "$(stat -c %a var/backups/linux.1.bak)" = 600
test "$(ls -A boot)" = linux
run 0 check boot/linux
yes | expect_exit 0 timeout 20 "$PROGRAM" rewrite boot/linux --schema schema --backups var/backups
echo n | run 0 rewrite links/linux --backups var/backups

for folder in links/backups .; do
  step "The backup folder may be a link, or hold the entry, whose name needn't be UTF-8: $folder"
  mkdir -p links far/away
  ln -s ../far/away links/backups
  entry_with "$old" > entry
  echo y | run 0 rewrite entry --backups $folder
  entry_with "$new" | cmp - entry
  entry_with "$old" | cmp - $folder/entry.1.bak
  test -L links/backups

  printf 'cmdline: ro\n' > "$odd"
  echo y | run 0 rewrite "$odd" --backups $folder --remove ro
  echo y | run 0 undo "$odd" --backups $folder
  printf 'cmdline: ro\n' | cmp - "$odd"
done

step "Two entries can't be one file through a symbolic link"
mkdir entries
printf 'cmdline: ro\n' > entries/a
ln -s a entries/b
echo y | run 2 rewrite entries/* --backups b --set loglevel=7
expect_text err 'entries/a and entries/b are one file'
test ! -s out

step "Two hard links are each replaced, and so is the file that a symbolic link leads to"
mkdir boot entries
printf 'cmdline: ro\n' > entries/a
ln entries/a entries/b
entry_with "$new" > boot/other
ln -s ../boot/other entries/c
echo y | run 0 rewrite entries/* --backups b --set loglevel=7
printf 'cmdline: ro loglevel=7\n' | cmp - entries/a
cmp entries/a entries/b
expect_text boot/other 'cmdline: ro loglevel=7'
test -L entries/c
test "$(echo b/*)" = 'b/a.1.bak b/b.1.bak b/other.1.bak'

# An undo goes through the same links, and keeps the mode and what else has changed since.
printf 'initrd: /caf\351\n' >> entries/a
chmod 640 entries/a
echo y | run 0 undo entries/* --backups b
printf 'cmdline: ro\ninitrd: /caf\351\n' | cmp - entries/a
entry_with "$new" | cmp - boot/other
test -L entries/c
test "$(stat -c %a entries/a b/a.1.undo.bak | paste -sd ' ')" = '640 600'

step "A link shares the backups of the file that it leads to, even if that name isn't UTF-8"
printf 'cmdline: ro\n' > "$odd"
ln -s "$odd" default
echo y | run 0 rewrite default --backups b --set loglevel=1
test "$(ls b)" = "$odd.1.bak"
echo y | run 0 undo "$odd" --backups b/.
printf 'cmdline: ro\n' | cmp - default

step "An undo doesn't make a missing folder, or pass over a backup that's a dead link"
printf 'cmdline: ro\n' > entry
echo y | run 2 undo entry --backups b
test ! -e b
echo y | run 0 rewrite entry --backups b --remove ro
ln -s gone b/entry.2.bak
echo y | run 2 undo entry --backups b
expect_text err 'b/entry.2.bak: no such file or folder'

step "No command writes to a backup, even through a link, or if the backup has been made a link"
mkdir b entries
printf 'cmdline: ro loglevel=7\n' > b/a.1.undo.bak
ln -s ../b/a.1.undo.bak entries/a
echo y | run 2 undo entries/a --backups b
expect_text err 'entries/a is one of the backups in b'
expect_text b/a.1.undo.bak 'loglevel=7'

printf 'cmdline: ro\n' | tee outside > b/kept
ln -s kept b/x.1.bak
ln -s ../outside b/x.2.bak
for path in entries/a b/kept b/x.1.bak b/x.2.bak; do
  echo y | run 2 rewrite $path --backups b --remove ro
  expect_text err "bootparams: $path"
  test ! -s out
done

step "A pipe has no real path, but it can be reviewed, and /proc isn't blamed"
mkdir b
echo 'cmdline: verbosity=1' | run 1 rewrite /dev/stdin --backups b
expect_text out 'Proposed: loglevel=1'

step "A pipe has no file name, so it can't be undone or be one of several. That's found in its turn"
mkdir b
printf 'cmdline: ro\n' > entry
for command in 'undo /dev/stdin' 'undo /dev/stdin entry entry' 'rewrite /dev/stdin entry entry'; do
  echo 'cmdline: ro' | run 2 $command --backups b
  expect_text err 'bootparams: /dev/stdin: no such file or folder'
done
for command in rewrite undo; do
  echo 'cmdline: ro' | run 2 $command entry entry /dev/stdin --backups b
  expect_text err 'entry and entry have the same file name'
done
