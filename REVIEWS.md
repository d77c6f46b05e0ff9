# Reviews

## 2027-01-08, at 29bb2e5

I ran the built program on a real ext4 disk, and found five bugs.

These showed nothing wrong: 500 random patterns against a regular expression, a trace of system
calls for skipped names, odd names, times and modes, paths 300 deep, links to the store and the
folder, one inside the other, a cut copy and a cut manifest, killed backups, eight commands at once,
a file that keeps changing, and 60,000 files (no command took 5 s). Nor did 2,400 random nights of
damage, skipping, accepting, forgetting and pruning, once no two files had the same text (bug 2).
I didn't try a full disk, or files that permissions make unreadable.

### Bugs, worst first

Each starts with a new store, and an office that also has four ordinary files.

**1. A vanished file is lost without a word if an unrelated one is made the same day.**
- Input: back up `ann/invoice.pdf`. Write a different PDF at `bob/invoice.pdf`, delete Ann's, back
  up, and `prune --keep 1`. The two had different inodes, and shared only `%PDF-1.` and `%%EOF`.
- Right: one file is added and one is gone. README.md says that files that vanish are kept, and
  NOTES.md that a name or an inode alone is followed only for plain damage or what's plainly an edit.
- Got: `1 moved`, exit 0 and `nothing is gone`. The prune removes Ann's invoice for good.
- The names needn't match. Delete `ann.txt`, and then write another letter, `bob.txt`, under the
  same one-line letterhead. ext4 gives it the freed inode, and Ann's letter is lost in the same way.

**2. A copy of a healthy template is flagged, and restored with another file's contents.**
- Input: `blank.csv` has a heading, and `ledger.csv` has that and 500 rows. Back up, and again after
  each of these: `rm ledger.csv`; `cp blank.csv ledger.csv`, which is rightly flagged;
  `cp blank.csv petty.csv`; `seq 7000 7900 >> petty.csv`.
- Right: `petty.csv` comes back with its 901 rows. It was copied from a sound file that's still
  there, and was never damaged. Healthy later work is kept (SPEC.md, rule 1).
- Got: `flagged petty.csv: it lost over half of its size`, and then `it only adds to a damaged
  version`. The restored `petty.csv` is the old ledger, with none of its own rows.

**3. With `--skip`, junk that was deleted long ago takes over a new document.**
- Input: back up `tmp/offer.pdf`, which holds `scratch`. Empty it and back up, which flags it. From
  now on, always use `--skip tmp`. Run `rm -r tmp`, and back up six times. Make an empty `offer.pdf`
  at the top and back up. Save a real PDF in it, back up and restore.
- Right: `offer.pdf` is added, and comes back as saved. Without `--skip`, such a file is just added.
  Skipping mustn't cost healthy work (rules 1 and 15).
- Got: `1 moved` and `flagged offer.pdf: it was emptied`, and then `it changed its format`. The
  restored `offer.pdf` holds `scratch`.
- Likewise, with `--skip '~$*'`, a new `offer.docx` that got the inode of a flagged `~$letter.docx`,
  deleted five backups before, was restored as that lock file.

**4. Skipping starts a burst, and a real file is rolled back.**
- Input: backup 1 has 20 texts and five `.tmp` files. Add a line to each text for backup 2. For
  backup 3, cut the five, and one real file, to their first third. Then save the five in full again,
  change nothing more, and make backups 4 to 8 with `--skip '*.tmp'`.
- Right: no burst, since TICKET.md says that skipping never starts one. Without `--skip`, the same
  nights all exit 0, and nothing is rolled back.
- Got: backups 1 to 6 exit 0. Backup 7 says `burst of damage: 6 files since backup 3`, and it and
  backup 8 exit 1. The junk is back in the plan, and the real file's edit is undone. NOTES.md does
  say that a skipped file's sign still counts, but here that breaks the ticket's rule.

**5. A gone `.bak` file is replaced by a tiny one, with no flag.**
- Input: back up `ledger.bak` (`seq 5000`) and a one-line `ledger`. Delete `ledger.bak` and back up.
  Run `mv ledger ledger.bak`, write a new `ledger`, back up, and `prune --keep 1`.
- Right: `flagged ledger.bak: it lost over half of its size`. TICKET.md and README.md say that any
  file at a gone file's path is its next version, and is flagged under a tenth of its size.
- Got: `1 copied, 1 changed`, exit 0 and `nothing is gone`. The prune removes the gone file.
  NOTES.md allows this for an editor's save, but the ticket makes no exception.

### For the owner to decide

README.md or NOTES.md allows each of these. I tried them, and each could hurt.

- **Should a ledger that vanishes and is begun again before the next backup be flagged too?** It was
  never gone, so 5,000 rows becoming one is only watched. Six backups exit 0 without naming it, and
  then `prune` removes the full ledger. That's the ticket's loss, but for the timing.
- **Is a tenth the right line?** A gone file of 1,000 bytes is flagged if it comes back with 99. With
  100 it's sound, and the next prune removes the old one.
- **Should `--skip` drop junk that's already flagged or gone?** Flagged junk stays in the plan and
  keeps backups exiting 1. `accept` and `forget` take no patterns, so you name each file, or give a
  folder and take in the real files too.
- **Should a backup say when known files drop out?** `--skip '*'` exits 0, and `prune --keep 1` then
  removes every stored copy.
- **Should a real file drop out because it was followed to a junk name?** A gone ledger had a copy in
  `cache/`. One backup without `--skip cache` called it moved, the next with it dropped it, and it
  was pruned. Likewise if a save leaves the old bytes in `ledger.tmp` and an empty `ledger.csv`, and
  you skip `*.tmp` only from the next backup on. Every command exits 0.
- **Should skipping one name put another file in doubt?** With `--skip '*.1'`, a rotated and empty
  `app.log` is flagged, and a file that's renamed to a skipped name is gone.
- **Should a small edit clear a flag?** Correct one row of a cut ledger and end its last line. The
  flag goes without a word, and the next prune removes the whole ledger.
- **Should a backup notice damage in the store?** With a stored copy cut short, it exits 0, though
  the office still has the file. Only `verify` or a restore tells you, and `--repair` mends it.
