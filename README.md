# Last Good Office Backup

A failing drive can empty and garble files for days before anyone notices, and an ordinary nightly
backup faithfully saves the damage. Going back to an older backup then loses the work done since.

`lastgood` is a backup program for such a drive. It compares each file with that file's own past,
and flags the changes that look like damage. When you restore, each flagged file gets its last good
version, and every other file gets its latest.

It judges by simple measures, so it can be wrong. Read its plan before you trust a restore, and read
[Limits](#limits) before you remove old backups.

## Back up and restore

Build the program with `stet build`, and put tmp/main on your PATH as `lastgood`. You can then try
this in an empty folder. First make a small office, make a *store* to hold its backups, and back up.

    $ mkdir office
    $ seq 500 > office/ledger.csv
    $ echo 'call Ann' > office/todo.txt
    $ lastgood init store
    $ lastgood backup store office
    backup 1: 2 files, 2 added

Now empty the ledger, as a failing drive might, and do some healthy work on the list.

    $ : > office/ledger.csv
    $ echo 'buy a drive' >> office/todo.txt
    $ lastgood backup store office
    backup 2: 2 files, 2 changed, 1 flagged
    flagged ledger.csv: it was emptied

A restore writes a new folder, with the whole ledger and the longer list.

    $ lastgood restore store --to restored
    restore as of backup 2: 1 up to date, 1 rolled back
    ledger.csv comes from backup 1: backup 2 found that it was emptied
    wrote 2 files to restored
    $ tail -n 1 restored/ledger.csv
    500
    $ tail -n 1 restored/todo.txt
    buy a drive

`lastgood plan store` gives those reasons without writing anything. If you had meant to empty the
ledger, `lastgood accept store ledger.csv` would clear its flag. In real use, keep the store on
another drive, and back up every night.

## The words that it uses

A backup looks at each changed file for *signs* of damage. Ordinary work seldom leaves a *strong*
sign, such as being emptied. It often leaves a *weak* one, such as getting much shorter.

- A **sound** version gives no reason for doubt. A file's first version is taken as sound.
- A **watched** version has a weak sign. A restore still uses it, and the plan points it out. The
  store holds the version before it for five backups, or until the next healthy save.
- A **flagged** version is taken for damage. While a file's latest version is flagged, a restore
  *rolls it back* to its *last good version*, which is the newest one that isn't flagged.
- A **gone** file has vanished from the folder, and isn't flagged. The store keeps it, but a restore
  leaves it out unless you ask for it.
- A **burst** is many suspicious changes within five backups, which suggests that the drive is
  failing. It flags the versions that have been watched, and the files that have gone, since it
  began.

## Commands

| Command | What it does |
|-|-|
| `init STORE` | Makes an empty store, for one folder's backups. |
| `backup STORE FOLDER` | Reads every file, stores new contents and flags damage. `--repair` also replaces the store's damaged copies of files that the folder still has. `--skip PATTERN` leaves out temporary files. |
| `list STORE` | Lists the backups, with their times in UTC. |
| `show STORE [BACKUP]` | Lists a backup's changes, with renames, sizes, measures and verdicts. |
| `history STORE FILE` | Lists one file's versions and moves. |
| `gone STORE` | Lists the gone files, with the backup that first missed each. It takes `--as-of BACKUP`. |
| `plan STORE` | Proposes a restore, with a reason for each older version. |
| `restore STORE --to NEW` | Writes that restore to a new folder, which can't be inside the one that's backed up. |
| `accept STORE FILE...` | Says that you meant those suspicious changes and deletions. A folder covers its files, and `.` covers all. |
| `forget STORE PLACE...` | Says that the gone files there were deleted on purpose, and vouches for nothing else. |
| `prune STORE --keep COUNT` | Removes all but the newest backups, and the contents that those don't need. |
| `verify STORE` | Checks each backup that's in the store, and every byte that it needs. |

A BACKUP is a backup's number. A FILE is a file's latest path inside the folder, such as
`clients/ann.txt`. A PLACE is a file, a folder, or `.` for everything. A leading `./` on either is
ignored, and `./` alone means `.`.

`plan` and `restore` take these options. All but the first can be repeated.

- `--as-of BACKUP` leaves out all later backups.
- `--pick FILE BACKUP` takes that file as that backup found it, flagged or not.
- `--undelete PLACE` adds the gone files there. A `--pick` of the same file wins.
- `--only PLACE` is applied last. It keeps just the files and folders there, at their full paths,
  and the report is then about those places alone.

A PLACE is refused if it has no gone file to undelete or forget, or nothing for `--only` to keep. So
is a pick that `--only` would drop.

The exit code is 2 if a command couldn't do its work. It's 1 if a backup has flagged or unreadable
files, if five or more became gone in it, or if `list`, `verify` or `restore` went on past damage in
the store. Otherwise it's 0.

## What gets flagged

**A strong sign flags a file at once.** The file was emptied, zeroed, plainly garbled or plainly cut
off, lost its format's header, couldn't be read, or changed without growing while its modification
time stood still. src/signs.stet lists all the signs.

**A weak sign is watched, and a burst flags it.** Any of these is a burst:

- Three files are flagged for a strong sign within five backups.
- Five files show any sign but going missing within five backups, and they're at least a quarter of
  the files that changed and aren't missing.
- Most of the folder goes missing at once.

**A cut file is watched more closely.** A *cut* is a version that "lost over half of its size" or
"now stops in the middle of a line". Only adding to its end, or only cutting more off, isn't a
healthy save, so the file stays watched with the same signs. If a burst comes during that watch, or
the file's new bytes are flagged, it's rolled back to before the cut, and the reason given is the
latest version's. Being unreadable for a night doesn't do that. The watch ends five backups after it
began, or sooner if you accept the file, put back all that it had, or make any other healthy save.

## What clears a flag

Time never clears a flag. Putting back the good bytes does, and so does `accept`.

People and programs go on writing to a damaged file. So while a file is flagged, a new version with
any sign at all is flagged too. So is one with no sign, for any of these reasons:

- It **lost over half of its size,** compared with the last good version.
- It **only adds to a damaged version,** however large it grows. That doesn't apply if the file was
  empty when last read, or now begins with the whole last good version.
- It **changed though its modification time didn't:** it has the last good version's time, and is no
  larger, but has other bytes.
- It **only cuts more off a damaged version,** and what's left doesn't begin with the whole last
  good version. So after you tidy away half a row, you still have to `accept` the file.

Any other save at the same path clears the flag, even if the file is really still damaged.

A restore rolls a flagged file back without the rows that were added after the damage. To get those,
restore to another folder with `--pick FILE BACKUP`, naming the newest backup, and copy them over.

## Files that vanish

A file that vanishes is flagged if it was flagged already or went during a burst. Otherwise it's
gone. While it's gone, the store keeps the version last read, however many backups and prunes pass.
A plan ends by saying how many gone files it leaves out. To bring back a folder named clients and
nothing else, run `lastgood restore store --to found --undelete clients --only clients`.

A file stops being gone when you `forget` or `accept` it, when a burst flags it, when a backup
recognizes its exact bytes at a new path, or when another file takes its path. That other file is
normally its next version, however late it comes, and is then flagged if it's under a tenth of the
gone one's size.

Whatever you delete takes up room until you `forget` it, and `prune` has removed the older backups
that still have it.

## Files that move

A file that's only moved is usually recognized by its bytes, and keeps its history. A copy takes the
history of a known file with the same bytes, so a copy of a damaged file is flagged too.

A file that's both moved and changed between two backups is guessed from its name or its *inode*,
the number that the disk knows it by. It's followed only if it's then watched or flagged, begins
with all of its old bytes, or has its last good ones again. Otherwise it counts as a new file and a
vanished one. So moving a document and saving it again leaves a gone file for you to `forget`.

A file with both the name and the inode of a known one can be followed even if another has taken the
old path. That other one then counts as new.

Some editors save by renaming a file to its own path plus `~` or `.bak`, and writing a new one. If
one backup finds both, the new file is the next version, and the renamed one is a copy. After any
other rename, such as app.log to app.log.1, the history goes with the renamed file, so long as that
is unchanged, isn't skipped and has replaced no other.

## Skipping temporary files

To leave files out of a backup, give `--skip` once for each pattern, as in
`lastgood backup store office --skip '*.tmp' --skip '~$*' --skip cache`. That holds for the one
backup alone.

A pattern is matched against the whole name of each file and folder inside the one that's backed up,
at any depth. `*` stands for any run of characters, even none. Every other character is itself, and
case counts. A pattern can't be empty or have a `/`. Write one that begins with a dash as
`--skip=-old`.

What matches isn't opened, and nor is anything inside it. The totals count it, and a folder counts
once. If earlier backups had it, it drops out of the plan without being gone, and `prune` frees its
bytes once no kept backup needs them. A later backup that doesn't skip it adds it anew. But the
store holds on to three kinds of skipped file:

- A flagged file stays flagged, and is rolled back, until you `accept` it.
- A gone file stays gone until you `forget` it.
- A file that's watched for a cut leaves the plan, but a burst during its watch still flags it.

## The store

In the store, contents/ has each distinct file once, whole and named by its SHA-256 checksum.
manifests/ has a *manifest* for each backup, which lists its files and their recent histories, at
about 230 bytes a file. Each manifest has a checksum too, and needs no other. Nothing is encrypted.

A restored file keeps its permissions and its modification time, but not its owner. Hard links come
back as separate files. Symbolic links, pipes and devices aren't stored, and a backup names each.

If the newest manifest is damaged, restore with `--as-of`, and move that manifest out of the store
to let backups go on. **After `prune --keep 1` there's no other to fall back on,** so keep more if
you can. When a store has stored copies but no backups, `verify` and `prune` say so, exit with 2 and
remove nothing. Backing up still works, but it starts every history afresh, and the next `prune`
removes the copies that the new backup doesn't need.

## Limits

These are the known ways in which the program goes wrong, grouped by what they cost you.

### Healthy work can be rolled back

In these cases a healthy file is flagged, and a restore gives it older bytes, or even another
file's. The backup and the plan both name it. **Check the file and `accept` it,** or restore it with
`--pick` and the newest backup.

- A healthy SQLite file can be flagged when it gains a large attachment.
- Rotating a log or a ledger flags the new, empty one if the old one also changed since the last
  backup, or replaced an earlier one, such as app.log.1.
- A copy of a healthy template can be flagged if a flagged file happens to have the same bytes.
- Each copy of a watched or flagged file counts toward a burst. So cutting a form down to its
  heading, and making four copies the next day, starts one.
- A new file with a vanished one's name or inode can be taken for it, and flagged if it's empty or
  looks damaged beside it. With `--skip`, the vanished one can be flagged junk that you deleted long
  ago, so accept flagged junk once you skip it.
- Skipping can start a burst, because a skipped file's earlier sign still counts, and its later
  healthy save isn't seen.
- A file that's renamed to a skipped name, or moved into a skipped folder, counts as vanished.
  Whatever takes its path is its next version, so `--skip '*.1'` gets a rotated, empty log flagged.
- Backing up the empty folder of an unmounted drive flags every file. One that comes back with its
  last line deleted stays flagged, and lines that you add later are rolled back too.
- If you accept a deletion, and an empty file takes that path before the next backup, it's rolled
  back to the deleted file. Use `forget` for a gone file.

### A good version can be pruned without warning

In these cases the file is neither flagged nor gone, so before long only the older backups hold its
good version. **Keep plenty of backups, and look over `plan` and `show` before you prune.** Until
you prune, `--as-of` an older backup brings it back.

- Damage isn't seen if it looks like an edit, or if the file had it when it was first backed up. A
  cut Office 97 or UTF-16 file can pass as sound, and a garbled UTF-16 one may only be watched.
- A small edit can clear the flag of a file that's still damaged. Correcting one row of a cut ledger
  can be enough, and so can saving a Word document again. Deal with a flag before you edit the file.
- Adding one row can end a watch that isn't for a cut, even in a burst. That can happen to a ledger
  that a PDF overwrote, or that's emptied again after you once accepted its emptying.
- A file that vanishes and is begun again before the next backup is only watched, even if thousands
  of rows have become one.
- A file at a gone one's path can pass as sound if it has at least a tenth of its size. An editor's
  save replaces a gone `~` or `.bak` file at any size. Undelete a file before you reuse its name.
- A vanished file can be followed to a different one with its name or inode that's only watched,
  such as one under a tenth of its size. The backup just counts a move, and the old file isn't held
  once the watch ends. Nor is it held if the other file begins with all its bytes.
- If a file is moved and changed and isn't followed, whatever takes its path is its next version.
  Back up between moving a file and changing it or reusing its path.
- If a save gives a file a new inode, and a new file of the same name gets the old one, the history
  can go to the wrong file. Damage in that save then isn't flagged.
- A backup doesn't name the real files that a pattern drops. After `--skip '*'`, pruning can remove
  every stored copy, so check your patterns.
- A real file also drops out if one backup follows it to a junk name, such as ledger.tmp or a copy
  in cache/, and the next skips that name. Use the same patterns for every backup.

### A report or a pick can be wrong

- `verify` doesn't notice that one of several manifests is lost. A `--pick` from before the gap can
  then give another file's bytes. Look for gaps in the numbers that `list` prints, and use `--as-of`
  to reach past one.
- A backup doesn't notice a damaged copy in the store. Run `verify` now and then, and use
  `backup --repair` while the folder still has the file.
- Emptied files that take each other's names can be restored with each other's contents. Restore
  damaged files before you rename them, or use `--as-of` a backup from before the renaming.
- Renaming a folder that has hard links in it can report files as gone. Check that they're at their
  new paths, and `forget` the old ones.
- If the drive can't even look up a renamed folder, its files are reported as gone and not flagged.
  The backup does say that it couldn't read the folder. Restore them with `--undelete`.
- A file that's moved and damaged, and isn't recognized, is restored as it is, and its good version
  is reported as gone. Restore that with `--undelete`.
- Junk that was flagged or gone before you skipped it is still reported, and a flag keeps backups
  exiting with 1. `accept` and `forget` take no patterns, so name each file. Naming its folder would
  cover the real files there too.

## What's proved and what's tested

You can rely on a plan to roll back only the files that are flagged or that you pick, and on `prune`
to keep the last good version of every file in the backups that it keeps. Both are proved. **Whether
a change is really damage, and whether two paths are really one file, are guesses that are only
tested.** A proof covers every input to one command, and a test covers the cases that it tries.

### Proved

About a plan:

- A picked file gets the pick. Any other flagged file gets its last good version, with the flagged
  one as the reason, and an undeleted file gets its last good version too. Every other file that the
  backup read gets its latest version, and nothing else is planned.
- No file is planned twice, and no two get the same place. A file that's still in the folder keeps
  its own place, and a lost one never gets a folder's.
- `--only` keeps just the files in its places, and neither it nor `--undelete` changes any other
  file's version. `restore` hands that same plan to the code that writes it.

About `prune` and `forget`:

- `prune` never chooses to remove the newest backup. For each backup that it keeps, it keeps every
  file's latest version, its last good one, and any that a later burst could send it back to.
- `prune` removes no stored copy from a store that has no backup.
- Forgetting drops just the gone files in its places, and leaves every other file as it was.

About a backup, taking its guesses about moves and its comparisons of bytes as right:

- **It records what it read.** It goes on from the newest backup, and each file that it read has
  those bytes as its latest version. No file comes to need older bytes that it had let go of.
- **A flag lasts.** No flagged file is dropped. It stays flagged if it's unchanged, missing or
  unreadable, or for any of the four reasons in "What clears a flag".
- **More damage doesn't cost a file its good version.** A flagged file keeps the one that it had, or
  goes back to the newest from before a burst or a watched cut. A file whose bytes are flagged has
  no cut that's still only watched.
- **A vanished file is held.** It's gone or flagged, unless it's followed to a new path, another
  file has its path, you've accepted its deletion, or it was skipped before it was gone. A gone file
  keeps its good version, though that's only tested if a burst comes while that version is watched.
  Whatever is taken for its next version is flagged if it's under a tenth of the size.
- **A vanished file isn't lost to a different, sound one.** Even if the guess is wrong, a file whose
  path is left empty is followed only to one that's watched or flagged, begins with all its bytes,
  or is its last good version.
- **Nothing is flagged without a reason,** even in a burst. A file that's taken for new isn't
  flagged, and nor is a sound one that hasn't changed. A version with no sign can be flagged only if
  it's under a tenth of the good size, carries on a flag or a watched cut, or has bytes that were
  recently watched or flagged.
- **What's skipped is left alone.** A path that a pattern covers is never opened, listed or looked
  up. A known file there that was sound just drops out, and isn't flagged or gone.

### Checked on every run

- Each restored file is compared with its checksum. One whose stored copy is damaged is left out and
  reported. Each manifest's checksum is checked when it's read.
- The program can write only in the store and in the `--to` folder.

### Only tested

These jobs have tests, but no proof:

- Reading the folder, even while a file is being saved, and putting its bytes in the store.
- Deciding which changes show a sign, which signs flag a file, and when a sign becomes normal for a
  file. Comparing bytes to see whether a file was only added to or cut.
- Beginning and ending watches and bursts. That includes that missing files never prevent a burst,
  and that a burst or damage during a watch brings a cut file back whole.
- Following moves, copies and editors' saves, keeping a wrong guess from clearing a flag, and
  noticing that a missing file may have moved to where it can't be read.
- Working out which files a pattern, a PLACE or `accept` covers, and which skipped files are held
  for their watch.
- Saving what `forget` did, and keeping that from changing a later burst.
- Finding the version that you pick, and writing a plan's files and folders with their permissions
  and times.
- Printing every report, and refusing a wrong pattern, PLACE or folder to restore to.
- Surviving crashes, power cuts, disk errors and two commands at once, on a simulated disk.
- Running many backups and prunes in a row. Generated weeks of work, damage and loss are compared
  with simple models.

`stet prove` checks the proofs, and `stet test --scripts` runs the tests. Those that run whole
commands are in src/scenes/, by subject. NOTES.md has the finer rules.
