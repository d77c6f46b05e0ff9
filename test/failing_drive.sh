#!/bin/sh
# Takes the built program, $PROGRAM, through a drive's last days on a real disk.
set -eu

# Runs the program, saves what it prints in the file out, and checks its exit code.
expect_exit() {
  expected=$1
  shift
  code=0
  "$PROGRAM" "$@" > out 2>&1 || code=$?
  [ "$code" = "$expected" ] || { echo "$*: exited with $code, not $expected: $(cat out)"; exit 1; }
}

expect_line() {
  grep -qxF -- "$1" out || { echo "expected '$1', but got: $(cat out)"; exit 1; }
}

mkdir -p office/accounts office/empty office/private office/.git
seq -f 'invoice %g is paid' 500 > office/accounts/ledger.csv
seq -f 'client %g' 300 > office/clients.txt
seq -f 'minute %g' 200 > office/minutes.txt
seq -f 'task %g' 50 > office/todo.txt
head -c 50000 /dev/urandom > office/private/archive.7z
echo main > office/.git/HEAD
echo odd > "office/$(printf 'line\nbreak, \\ and \377')"
chmod 700 office/private
chmod 640 office/clients.txt
find office -type f -exec touch -d '2026-01-05 12:00' {} +
ln -s clients.txt office/link
mkfifo office/pipe

expect_exit 0 init store
expect_exit 0 backup store office
expect_line 'backup 1: 7 files, 7 added'
expect_line "skipped link: it isn't an ordinary file or folder"
rm office/link office/pipe

# The folder healthy gets the office's work, but none of its damage.
cp -a office healthy
: > office/accounts/ledger.csv
head -n 20 healthy/minutes.txt > office/minutes.txt
expect_exit 1 backup store office
expect_line 'backup 2: 7 files, 2 changed, 1 flagged'

for folder in office healthy; do
  mv $folder/accounts $folder/books
  mv $folder/clients.txt $folder/customers.txt
  echo 'buy a new drive' >> $folder/todo.txt
done
dd if=/dev/urandom of=office/customers.txt bs=512 seek=2 count=1 conv=notrunc status=none
dd if=/dev/urandom of=office/private/archive.7z bs=512 seek=9 count=1 conv=notrunc status=none
touch -r healthy/private/archive.7z office/private/archive.7z
cp -a office damaged
expect_exit 1 backup store office
expect_line 'backup 3: 7 files, 2 moved, 2 changed, 4 flagged'
expect_line 'burst of damage: 4 files since backup 2'

expect_exit 0 prune store --keep 1
expect_exit 0 verify store
ln -s office/books door
for inside in office/sub door/sub "$PWD/office/sub" office/no/such; do
  expect_exit 2 restore store --to "$inside"
  expect_line "lastgood: a restore can't go inside the folder that's backed up"
done
(cd office/books && ! "$PROGRAM" restore ../../store --to sub 2> /dev/null)
expect_exit 0 restore store --to restored
expect_line 'books/ledger.csv comes from backup 1: backup 2 found that it was emptied'
diff -r healthy restored
diff -r damaged office
[ "$(stat -c '%a %Y' restored/customers.txt)" = "$(stat -c '%a %Y' healthy/customers.txt)" ]
[ "$(stat -c %a restored/private)" = 700 ]
expect_exit 2 restore store --to restored

# The restored folder takes the office's place.
expect_exit 0 backup store restored
expect_line 'backup 4: 7 files, 4 changed'

# A private folder's restore is private too.
chmod 700 restored
expect_exit 0 backup store restored
expect_exit 0 restore store --to private
[ "$(stat -c %a private)" = 700 ]
