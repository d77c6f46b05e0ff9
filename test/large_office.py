#!/usr/bin/env python3
"""Runs every command on many files and one big one, after a move, a burst, a loss and a skip."""
import os
import subprocess
import sys
import time

FILES = int(sys.argv[1]) if len(sys.argv) > 1 else 20_000
BIG_FILE_MB = FILES // 200


def run(expected_code, *arguments):
    started = time.monotonic()
    done = subprocess.run([os.environ["PROGRAM"], *arguments], capture_output=True, text=True)
    assert done.returncode == expected_code, (arguments, done.returncode, done.stderr)
    print(f"{arguments[0]}: {time.monotonic() - started:.1f} s")
    return done.stdout


def name_of(number):
    return f"client{number // 50}/letter{number % 50}.txt"


for number in range(FILES):
    path = f"office/current/{name_of(number)}"
    os.makedirs(os.path.dirname(path), exist_ok=True)
    with open(path, "w") as letter:
        letter.write(f"Invoice {number} is now due.\n" * 40)
with open("office/video.bin", "wb") as video:
    for _ in range(BIG_FILE_MB):
        video.write(os.urandom(1 << 20))

run(0, "init", "store")
run(0, "backup", "store", "office")
os.rename("office/current", "office/archive")
subprocess.run(["cp", "-a", "office", "healthy"], check=True)
for number in range(0, FILES, 10):
    os.truncate(f"office/archive/{name_of(number)}", 0)

assert f"{FILES:,} moved, {FILES // 10:,} flagged" in run(1, "backup", "store", "office")
run(0, "list", "store")
run(0, "show", "store")
run(0, "history", "store", f"archive/{name_of(0)}")
run(0, "prune", "store", "--keep", "1")
run(0, "verify", "store")
assert run(0, "plan", "store").count("was emptied") == FILES // 10
run(0, "restore", "store", "--to", "restored")
subprocess.run(["diff", "-rq", "healthy", "restored"], check=True)
assert run(0, "accept", "store", ".").count("accepted") == FILES // 10

# Two fifths of the clients vanish.
GONE = FILES // 125 * 50
os.mkdir("lost")
for client in range(GONE // 50):
    os.rename(f"office/archive/client{client}", f"lost/client{client}")

assert run(1, "backup", "store", "office").endswith(f"{GONE:,} files have gone since backup 2\n")
run(0, "backup", "store", "office")
run(0, "prune", "store", "--keep", "1")
assert run(0, "gone", "store").count("gone since backup 3") == GONE
only = [f"--only=archive/{client}" for client in os.listdir("lost")]
run(0, "restore", "store", "--to", "undeleted", "--undelete", ".", *only)
subprocess.run(["diff", "-rq", "lost", "undeleted/archive"], check=True)
paths = [f"archive/{name_of(number)}" for number in range(GONE)]
assert run(0, "forget", "store", *paths).count("forgot") == GONE

# All but one of each client's letters turn out to be junk, and so does the video.
CLIENTS = (FILES - GONE) // 50
skips = [f"--skip=letter{digit}*.txt" for digit in range(1, 10)]
skipped = run(0, "backup", "--skip", "*.bin", "store", "office", *skips)
assert skipped == f"backup 5: {CLIENTS:,} files, {CLIENTS * 49 + 1:,} skipped by name\n", skipped
run(0, "prune", "store", "--keep", "1")
assert run(0, "plan", "store") == f"restore as of backup 5: {CLIENTS:,} up to date, 0 rolled back\n"
assert len(os.listdir("store/contents")) == 1  # The letters that are left were all emptied.
