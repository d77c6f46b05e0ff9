# Reviews

Bugs 1, 6 and 7 have since been mended. So have two of the second review's questions: missing files
no longer make a burst less likely, and a flag takes in a watched cut.

## 2027-01-08, at 29bb2e5

I ran the built program on a real ext4 disk, and found five bugs.

These showed nothing wrong: 500 random patterns against a regular expression, a trace of system
calls for skipped names, odd names, times and modes, paths 300 deep, links to the store and the
folder, one inside the other, a cut copy and a cut manifest, killed backups, eight commands at once,
a file that keeps changing, and 60,000 files (no command took 5 s). Nor did 2,400 random nights of
damage, skipping, accepting, forgetting and pruning, once no two files had the same text (bug 2).
I didn't try a full disk, or files that permissions make unreadable.

### Bugs, worst first

Each starts with a new store, and an office that also has four ordinary files.

**1. A vanished file is lost without a word if an unrelated one is made the same day.**
- Input: back up `ann/invoice.pdf`. Write a different PDF at `bob/invoice.pdf`, delete Ann's, back
  up, and `prune --keep 1`. The two had different inodes, and shared only `%PDF-1.` and `%%EOF`.
- Right: one file is added and one is gone. README.md says that files that vanish are kept, and
  NOTES.md that a name or an inode alone is followed only for plain damage or what's plainly an edit.
- Got: `1 moved`, exit 0 and `nothing is gone`. The prune removes Ann's invoice for good.
- The names needn't match. Delete `ann.txt`, and then write another letter, `bob.txt`, under the
  same one-line letterhead. ext4 gives it the freed inode, and Ann's letter is lost in the same way.

**2. A copy of a healthy template is flagged, and restored with another file's contents.**
- Input: `blank.csv` has a heading, and `ledger.csv` has that and 500 rows. Back up, and again after
  each of these: `rm ledger.csv`; `cp blank.csv ledger.csv`, which is rightly flagged;
  `cp blank.csv petty.csv`; `seq 7000 7900 >> petty.csv`.
- Right: `petty.csv` comes back with its 901 rows. It was copied from a sound file that's still
  there, and was never damaged. Healthy later work is kept (SPEC.md, rule 1).
- Got: `flagged petty.csv: it lost over half of its size`, and then `it only adds to a damaged
  version`. The restored `petty.csv` is the old ledger, with none of its own rows.

**3. With `--skip`, junk that was deleted long ago takes over a new document.**
- Input: back up `tmp/offer.pdf`, which holds `scratch`. Empty it and back up, which flags it. From
  now on, always use `--skip tmp`. Run `rm -r tmp`, and back up six times. Make an empty `offer.pdf`
  at the top and back up. Save a real PDF in it, back up and restore.
- Right: `offer.pdf` is added, and comes back as saved. Without `--skip`, such a file is just added.
  Skipping mustn't cost healthy work (rules 1 and 15).
- Got: `1 moved` and `flagged offer.pdf: it was emptied`, and then `it changed its format`. The
  restored `offer.pdf` holds `scratch`.
- Likewise, with `--skip '~$*'`, a new `offer.docx` that got the inode of a flagged `~$letter.docx`,
  deleted five backups before, was restored as that lock file.

**4. Skipping starts a burst, and a real file is rolled back.**
- Input: backup 1 has 20 texts and five `.tmp` files. Add a line to each text for backup 2. For
  backup 3, cut the five, and one real file, to their first third. Then save the five in full again,
  change nothing more, and make backups 4 to 8 with `--skip '*.tmp'`.
- Right: no burst, since TICKET.md says that skipping never starts one. Without `--skip`, the same
  nights all exit 0, and nothing is rolled back.
- Got: backups 1 to 6 exit 0. Backup 7 says `burst of damage: 6 files since backup 3`, and it and
  backup 8 exit 1. The junk is back in the plan, and the real file's edit is undone. NOTES.md does
  say that a skipped file's sign still counts, but here that breaks the ticket's rule.

**5. A gone `.bak` file is replaced by a tiny one, with no flag.**
- Input: back up `ledger.bak` (`seq 5000`) and a one-line `ledger`. Delete `ledger.bak` and back up.
  Run `mv ledger ledger.bak`, write a new `ledger`, back up, and `prune --keep 1`.
- Right: `flagged ledger.bak: it lost over half of its size`. TICKET.md and README.md say that any
  file at a gone file's path is its next version, and is flagged under a tenth of its size.
- Got: `1 copied, 1 changed`, exit 0 and `nothing is gone`. The prune removes the gone file.
  NOTES.md allows this for an editor's save, but the ticket makes no exception.

### For the owner to decide

README.md or NOTES.md allows each of these. I tried them, and each could hurt.

- **Should a ledger that vanishes and is begun again before the next backup be flagged too?** It was
  never gone, so 5,000 rows becoming one is only watched. Six backups exit 0 without naming it, and
  then `prune` removes the full ledger. That's the ticket's loss, but for the timing.
- **Is a tenth the right line?** A gone file of 1,000 bytes is flagged if it comes back with 99. With
  100 it's sound, and the next prune removes the old one.
- **Should `--skip` drop junk that's already flagged or gone?** Flagged junk stays in the plan and
  keeps backups exiting 1. `accept` and `forget` take no patterns, so you name each file, or give a
  folder and take in the real files too.
- **Should a backup say when known files drop out?** `--skip '*'` exits 0, and `prune --keep 1` then
  removes every stored copy.
- **Should a real file drop out because it was followed to a junk name?** A gone ledger had a copy in
  `cache/`. One backup without `--skip cache` called it moved, the next with it dropped it, and it
  was pruned. Likewise if a save leaves the old bytes in `ledger.tmp` and an empty `ledger.csv`, and
  you skip `*.tmp` only from the next backup on. Every command exits 0.
- **Should skipping one name put another file in doubt?** With `--skip '*.1'`, a rotated and empty
  `app.log` is flagged, and a file that's renamed to a skipped name is gone.
- **Should a small edit clear a flag?** Correct one row of a cut ledger and end its last line. The
  flag goes without a word, and the next prune removes the whole ledger.
- **Should a backup notice damage in the store?** With a stored copy cut short, it exits 0, though
  the office still has the file. Only `verify` or a restore tells you, and `--repair` mends it.

## 2027-01-08, again, at f96a4b5

I looked where the review above didn't, mostly at renames, copies and watches, and found eight more
bugs. They're numbered on from its five, which I didn't try again.

I tried 200 random fortnights of moves, swaps, damage, repairs and prunes, comparing restores with
`--pick`, `--as-of`, `--only` and `--undelete` against a model. Four failed, all by bug 11. I made
system calls fail in 2,174 runs, as a full disk, a read error or a refused permission would. No store
was damaged, and only bug 13 showed. These showed nothing wrong: stores made by two earlier releases,
a 4.5 GB file, a year of backups of 5,000 files, and an office with a Git repository, an SQLite
database and another store in it.

### Bugs, worst first

Each starts with a new store, and an office that also has four ordinary files.

**6. A file that's moved and damaged is lost without a word if a new file takes its old path.**
- Input: back up `report.csv` (`seq -f december,%g 500`). Then `mv report.csv archive/`, empty it
  there, and `seq -f january,%g 300 > report.csv`. Back up, `prune --keep 1`, and restore.
- Right: `flagged archive/report.csv: it was emptied`, as it is without the new file. It kept its
  name and its inode, and is plainly damaged (rules 2 and 4, and NOTES.md on following a file).
- Got: `1 added, 1 changed`, exit 0 and `nothing is gone`. The prune removes December's report, and
  the empty one is restored as up to date. Six ledgers were lost at once in the same way, by
  `mv current 2026` and a new `current` with the same names.

**7. A ledger that's emptied and given 20 rows is lost in a burst, though with two rows it's saved.**
- Input: back up `seq -f '2026-01-01,Rent for the Oak Street office,%g.00' 2000`. Replace it with
  `seq -f '2027-01-02,tax,%g.00' 20`, and back up. Add one row, empty three other files, back up,
  and `prune --keep 1`.
- Right: the burst flags the ledger, and it comes back whole, as it does with 2 in place of 20. It's
  the first fault of the ticket "Mend what the review left open".
- Got: backup 3 has a burst, but neither it nor the plan names the ledger, and the prune removes the
  2,000 rows. At under 1% of its size, it was watched only as having "a very different mix of bytes",
  and one row ended that. README.md's "or otherwise in doubt" allows this, but a file that looks more
  damaged shouldn't be less safe.

**8. Rotating a ledger or a log flags the new one, and its rows are left out of the restore.**
- Input: back up `ledger.csv` (`seq -f 2026,%g 500`). Add a last row, `mv ledger.csv ledger-2026.csv`,
  make an empty `ledger.csv`, and back up. Add 100 rows for 2027, back up and restore.
- Right: nothing is flagged. README.md says that after such a rename "the history goes with the
  renamed file, and a new one at the old path isn't flagged even if it's empty".
- Got: `flagged ledger.csv: it was emptied`, and then `it lost over half of its size`. The restored
  `ledger.csv` is last year's, with no row of 2027.
- Even with no last row, rotating `app.log` to `app.log.1` flags it the second time, when there's an
  `app.log.1` already. That ticket says that rotating flags nothing.

**9. Copying one file starts a burst, and healthy work is rolled back.**
- Input: back up `form.csv`, a heading and 500 rows. Back up again after each of these: cut it to its
  heading, to make a blank form; copy it to four new names; add 900 rows to each copy. Restore.
- Right: no burst, and each copy has its rows (rule 1). Only one file ever shrank.
- Got: `burst of damage: 5 files since backup 2`, in a backup that only found four copies. All five
  are restored with the old 500 rows, which the copies never had. Unlike in bug 2, nothing was
  flagged before the copying.
- Likewise, two spare copies of one garbled file made a burst. It flagged a list that had been
  shortened, and a file that had been deleted, both on purpose.

**10. A lost manifest passes `verify`, and `--pick` then gives another file's bytes.**
- Input: back up `a` and `b`. Swap their names and back up. Add a line to `a` and back up. Remove
  `manifests/000002` from the store. Run `verify`, and `restore --pick a 1`.
- Right: `verify` says that backup 2 is missing, since `prune` only removes the oldest. The pick
  gives what was then `b`, as it did before, or gives up, as it does at a damaged manifest.
- Got: `all intact`, and the restored `a` has the other document's bytes. Both exit 0.

**11. Emptied files that take each other's names are restored with the wrong contents.**
- Input: back up two different texts, `ch1.txt` and `ch2.txt`. Empty both and back up. Run
  `mv ch2.txt ch3.txt; mv ch1.txt ch2.txt`, back up and restore.
- Right: `2 moved`, and `ch2.txt` has the first text (rule 2). That's so if only `ch1.txt` is emptied.
- Got: `1 copied, 1 missing`, and a burst of 3 files, though two were damaged. `ch2.txt` and `ch3.txt`
  both have the second text, and the first is back at `ch1.txt`.

**12. Renaming a folder with hard links in it reports files as gone.**
- Input: `a/` has five files, and a hard link to each. Back up, `mv a b`, and back up.
- Right: `10 moved` and exit 0. Every file's exact bytes are at its new path.
- Got: `10 moved, 5 missing`, `5 files have gone since backup 1`, and exit 1.

**13. Files in a renamed folder that can't be looked up are called gone.**
- Input: back up `d/a` and `d/b`, and `mv d m`. Back up while looking up `m` fails, by
  `strace -e inject=newfstatat:error=EIO:when=N`, where N is the call for `m`.
- Right: both are flagged as unreadable and rolled back, as they are if it's listing `m` that fails.
  NOTES.md says so for "any new folder" that can't be read.
- Got: `2 missing`, and the plan ends with `leaving out 2 gone files`. It does say that it couldn't
  read `m`.

### For the owner to decide

README.md or NOTES.md allows each of these. I tried them, and each could hurt.

- **Should missing files make a burst less likely?** Five texts cut in mid-line are a burst. If 16
  other files vanish that night too, of 44, there's none. The backup tells only of the gone files,
  and five backups later `prune` removes the five whole texts.
- **Should a cut Office 97 or UTF-16 file show a sign?** Twelve files with those headers lost their
  last third, at a multiple of 4,096 bytes and with a new time. All were `sound`, even in a burst.
  Four UTF-16 ledgers that were mostly overwritten with random bytes were only watched.
- **Should one added row end any other watch?** A ledger was overwritten by a PDF. Another, whose
  emptying had once been accepted, was emptied again. Each got a row on the night of a burst, wasn't
  flagged, and lost its good version to the next prune.
- **Should a flag take in a watched cut just before it?** A ledger was cut to 1,001 bytes one night,
  and emptied the next. It's rolled back to the 1,001 bytes, and the plan doesn't say that those are
  in doubt. Four backups later, while it's still flagged, `prune` removes the whole one.
- **Should a night with the drive unmounted count as damage to a file?** After a backup of the empty
  mount point, deleting a list's last line "only cuts more off a damaged version". Lines added after
  that are rolled back too.
- **Should a new file be judged against a deletion that you accepted?** If an empty file takes that
  path before the next backup, it's flagged, and the plan brings back the deleted one in its place.
