#!/bin/sh
# Runs the built program in a bare chroot, which has no /proc.
set -eu

mkdir root
cp "$PROGRAM" root/bootparams
if ! chroot root /bootparams --help > out 2> err; then
  echo "this user can't chroot: $(cat err)" > "$SKIP_FILE"
  exit 0
fi

printf 'ro flag\nquiet flag\n' > root/s
echo 'cmdline: ro quiet' > root/a

tree() { ls -liR --full-time root; }

# The command has to blame /proc, before it shows or makes anything.
expect_refusal() {
  tree > before
  code=0
  echo y | chroot root /bootparams "$@" --schema s > out 2> err || code=$?
  if [ "$code" != 2 ] || [ -s out ] || ! grep -q '/proc must be mounted' err; then
    echo "$*: exited with $code: $(cat out err)"
    exit 1
  fi
  tree | cmp - before
}

expect_refusal rewrite a --backups b --remove quiet
chroot root /bootparams check a --schema s
