#!/bin/sh
# Runs the built program in a bare chroot, which has no /proc.
set -eu
. "$(dirname "$0")/helpers.sh"

mkdir root
cp "$PROGRAM" root/bootparams
if ! chroot root /bootparams --help > out 2> err; then
  echo "this user can't chroot: $(cat err)" > "$SKIP_FILE"
  exit 0
fi

printf 'ro flag\nquiet flag\n' > root/s
echo 'cmdline: ro quiet' | tee root/a > root/c
ln -s a root/link
mkdir root/b
echo 'cmdline: ro' | tee root/b/a.1.bak > root/b/c.1.bak

tree() { ls -liR --full-time root; }

# The command has to blame /proc, before it shows or makes anything.
expect_refusal() {
  tree > before
  echo y | expect_exit 2 chroot root /bootparams "$@" --schema s
  expect_text err '/proc must be mounted'
  test ! -s out
  tree | cmp - before
}

for entries in a /a link 'a c' b/a.1.bak; do
  for folder in b . missing; do
    # Without an option, the entries need no change.
    for command in 'rewrite --remove quiet' rewrite undo; do
      expect_refusal $command $entries --backups $folder
    done
  done
  expect_exit 0 chroot root /bootparams check $entries --schema s
done

# An entry that really is missing is still called that.
expect_exit 2 chroot root /bootparams rewrite gone --schema s --backups b
grep -qx 'bootparams: gone: no such file or folder' err

# If it's a later one, rewrite has met the lack of /proc by then, and undo hasn't.
expect_refusal rewrite a gone --backups b
expect_exit 2 chroot root /bootparams undo a gone --schema s --backups b
grep -qx 'bootparams: gone: no such file or folder' err
