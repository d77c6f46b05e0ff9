#!/usr/bin/env python3
"""Runs every command on many files and one big one, after a move, a burst, a loss and a skip."""
import os
import subprocess
import sys
import time

FILES = int(sys.argv[1]) if len(sys.argv) > 1 else 20_000
BIG_FILE_MB = FILES // 200


def run(expected_code, *arguments):
    started = time.monotonic()
    done = subprocess.run([os.environ["PROGRAM"], *arguments], capture_output=True, text=True)
    assert done.returncode == expected_code, (arguments, done.returncode, done.stderr)
    print(f"{arguments[0]}: {time.monotonic() - started:.1f} s")
    return done.stdout


def name_of(number):
    return f"client{number // 50}/letter{number % 50}.txt"


for number in range(FILES):
    path = f"office/current/{name_of(number)}"
    os.makedirs(os.path.dirname(path), exist_ok=True)
    with open(path, "w") as letter:
        letter.write(f"Invoice {number} is now due.\n" * 40)
with open("office/video.bin", "wb") as video:
    for _ in range(BIG_FILE_MB):
        video.write(os.urandom(1 << 20))

run(0, "init", "store")
run(0, "backup", "store", "office")
os.rename("office/current", "office/archive")
subprocess.run(["cp", "-a", "office", "healthy"], check=True)
for number in range(0, FILES, 10):
    os.truncate(f"office/archive/{name_of(number)}", 0)

assert f"{FILES:,} moved, {FILES // 10:,} flagged" in run(1, "backup", "store", "office")
run(0, "list", "store")
run(0, "show", "store")
run(0, "history", "store", f"archive/{name_of(0)}")
run(0, "prune", "store", "--keep", "1")
run(0, "verify", "store")
assert run(0, "plan", "store").count("was emptied") == FILES // 10
run(0, "restore", "store", "--to", "restored")
subprocess.run(["diff", "-rq", "healthy", "restored"], check=True)
assert run(0, "accept", "store", ".").count("accepted") == FILES // 10

# Two fifths of the clients vanish.
GONE = FILES // 125 * 50
os.mkdir("lost")
for client in range(GONE // 50):
    os.rename(f"office/archive/client{client}", f"lost/client{client}")

assert run(1, "backup", "store", "office").endswith(f"{GONE:,} files have gone since backup 2\n")
run(0, "backup", "store", "office")
run(0, "prune", "store", "--keep", "1")
assert run(0, "gone", "store").count("gone since backup 3") == GONE
only = [f"--only=archive/{client}" for client in os.listdir("lost")]
run(0, "restore", "store", "--to", "undeleted", "--undelete", ".", *only)
subprocess.run(["diff", "-rq", "lost", "undeleted/archive"], check=True)
paths = [f"archive/{name_of(number)}" for number in range(GONE)]
assert run(0, "forget", "store", *paths).count("forgot") == GONE

# All but one of each client's letters turn out to be junk, and so does the video.
CLIENTS = (FILES - GONE) // 50
skips = [f"--skip=letter{digit}*.txt" for digit in range(1, 10)]
skipped = run(0, "backup", "--skip", "*.bin", "store", "office", *skips)
assert skipped == f"backup 5: {CLIENTS:,} files, {CLIENTS * 49 + 1:,} skipped by name\n", skipped
run(0, "prune", "store", "--keep", "1")
assert run(0, "plan", "store") == f"restore as of backup 5: {CLIENTS:,} up to date, 0 rolled back\n"
assert len(os.listdir("store/contents")) == 1  # The letters that are left were all emptied.

# A year ends. Each ledger is archived and emptied or added to, and a new one takes its path.
LEDGERS = FILES // 2


def write_ledgers(year):
    for number in range(LEDGERS):
        path = f"books/current/{name_of(number)}"
        os.makedirs(os.path.dirname(path), exist_ok=True)
        with open(path, "w") as ledger:
            ledger.write(f"{year},account {number},paid\n" * 40)


write_ledgers(2026)
FAR_OFF = 13_980_000_000  # in 2413, unless this disk can't hold that
os.utime(f"books/current/{name_of(0)}", (FAR_OFF, FAR_OFF))
dated = os.stat(f"books/current/{name_of(0)}").st_mtime
run(0, "init", "store2")
run(0, "backup", "store2", "books")
os.rename("books/current", "books/2026")
write_ledgers(2027)
subprocess.run(["cp", "-a", "books", "healthy_books"], check=True)
for number in range(LEDGERS):
    if number % 2 == 0:
        os.truncate(f"books/2026/{name_of(number)}", 0)
        continue
    for top in ["books", "healthy_books"]:
        with open(f"{top}/2026/{name_of(number)}", "a") as ledger:
            ledger.write("closed\n")

totals = f"{LEDGERS:,} added, {LEDGERS:,} moved, {LEDGERS // 2:,} flagged\n"
assert totals in run(1, "backup", "store2", "books")
run(0, "prune", "store2", "--keep", "1")
run(0, "restore", "store2", "--to", "restored_books", "--only", "./")
subprocess.run(["diff", "-rq", "healthy_books", "restored_books"], check=True)
assert os.stat(f"restored_books/2026/{name_of(0)}").st_mtime == dated
