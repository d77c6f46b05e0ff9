# Last Good Office Backup

`lastgood` is an incremental backup store for a drive that may be failing. Each backup compares
every file with its own history, follows it through moves, and flags changes that look like damage.
A restore takes each flagged file's last good version and every other file's latest, and writes
them to a new folder. Files that vanish are kept until you say that they were deleted on purpose.

Build it with `stet build`, and put tmp/main on your PATH as `lastgood`.

## Try it

    $ mkdir office; seq 500 > office/ledger.csv; echo 'call Ann' > office/todo.txt
    $ lastgood init store
    $ lastgood backup store office
    backup 1: 2 files, 2 added
    $ mv office/ledger.csv office/books.csv; : > office/books.csv
    $ echo 'buy a drive' >> office/todo.txt
    $ lastgood backup store office
    backup 2: 2 files, 1 moved, 1 changed, 1 flagged
    flagged books.csv: it was emptied
    $ lastgood prune store --keep 1
    removed 1 backup and 1 stored copy
    $ lastgood restore store --to restored
    restore as of backup 2: 1 up to date, 1 rolled back
    books.csv comes from backup 1: backup 2 found that it was emptied
    wrote 2 files to restored

## Commands

| Command | What it does |
|-|-|
| `init STORE` | Makes an empty store, for one folder's backups. |
| `backup STORE FOLDER` | Reads every file, stores new contents and flags damage. `--repair` also replaces the store's damaged copies of files that the folder still has. `--skip PATTERN` leaves out temporary files. |
| `list STORE` | Lists the backups, with their times in UTC. |
| `show STORE [BACKUP]` | Lists a backup's changes, with renames, sizes, measures and verdicts. |
| `history STORE FILE` | Lists one file's versions and moves. |
| `gone STORE` | Lists the gone files, with the backup that first missed each. It takes `--as-of BACKUP`. |
| `plan STORE` | Proposes a restore, with a reason for each older version. |
| `restore STORE --to NEW` | Writes that restore to a folder that doesn't exist yet. |
| `accept STORE FILE...` | Says that suspicious changes and deletions were meant. A folder covers its files, and `.` covers all. |
| `forget STORE PLACE...` | Says that the gone files there were deleted on purpose, and vouches for nothing else. |
| `prune STORE --keep COUNT` | Removes all but the newest backups, and the contents that those don't need. |
| `verify STORE` | Checks every manifest, and every byte that a backup needs. |

`plan` and `restore` take `--pick FILE BACKUP` for any version of a file, and `--as-of BACKUP` to
leave out all later backups. A FILE is its latest path inside the folder, such as `clients/ann.txt`.
They also take these two, which can be repeated. A PLACE is a file, a folder or `.`.

- `--undelete PLACE` adds the gone files there. A `--pick` of the same file wins.
- `--only PLACE` is applied last. It keeps just the files and folders there, at their full paths,
  and every count and line is then about those places alone.

Wherever a FILE or a PLACE is given, a leading `./` is ignored, and `./` alone means `.`.

A PLACE is refused if it has no gone file to undelete or forget, or nothing for `--only` to keep. So
is a pick that `--only` would drop.

A restored file keeps its modification time, if the disk can hold it. ext4's end in 2446.

A restore can't go inside the folder that's backed up, wherever the newest readable backup found it.
If that folder is gone, you can restore to its very path. Backups by earlier releases don't say
where the folder is, so an older store gets this check with its next backup.

The exit code is 2 if a command couldn't do its work. It's 1 if a backup has flagged or unreadable
files, if five or more became gone in it, or if `list`, `verify` or `restore` went on past damage in
the store. Otherwise it's 0.

## Skipping temporary files

    $ lastgood backup store office --skip '*.tmp' --skip '~$*' --skip cache
    backup 3: 4 files, 3 skipped by name

`--skip` can be repeated, and holds for that backup alone. A pattern is matched against the whole
name of each file and folder inside the one that's backed up, at any depth. `*` stands for any run
of characters, even none. Every other character is itself, and case counts. A pattern can't be empty
or have a `/`. Write one that begins with a dash as `--skip=-old`.

What matches isn't opened, and nor is anything inside it. The totals count it, and a folder counts
once. If earlier backups had it, it drops out of the plan without going missing, and `prune` frees
its bytes once no kept backup needs them. **So take care that a pattern matches no real work.** A
later backup that doesn't skip it adds it anew.

Skipping never lets go of a file that the store has promised to bring back:

- A **flagged** file stays flagged, and is rolled back, until you `accept` it. That works even if it
  was flagged because it couldn't be read.
- A **gone** file stays gone until you `forget` it.
- One that's **watched for a cut** leaves the plan, but is held until its watch ends. A burst in
  that time flags it.

## Gone files

A file that went missing, and is neither flagged nor accepted, is *gone*. The store keeps the
version last read, however many backups and prunes pass. A plan leaves gone files out, and ends by
saying how many. To bring back one folder and nothing else:

    $ lastgood restore store --to found --undelete clients --only clients

A file stops being gone when you `forget` or `accept` it, when a burst flags it, when its exact
bytes turn up at a new path, or when **any file takes its path.** That one is its next version,
however late. If it's under a tenth of the gone one's size, it's flagged: unless it has a stronger
sign, it "lost over half of its size". A larger one may pass for healthy, so undelete a file before
you reuse its name.

Whatever you delete takes up room until you `forget` it, and `prune` has removed the older backups
that still have it.

## What gets flagged

- **A strong sign flags a file at once.** It was emptied, zeroed, garbled or cut off, lost its
  format's header, couldn't be read, or changed without growing while its modification time stood
  still.
- **A weak sign is watched** for five backups, or until the next healthy save, and flagged in a
  burst. The file shrank, went missing or gained odd bytes, for example. src/signs.stet lists them
  all. A version that's under a tenth of the size of the last good one, and isn't empty or flagged,
  has the weak sign "lost over half of its size", whatever its format and however it begins or
  ends. That's named before any other sign.
- **A gone file that's begun again** is flagged at once, if it's under a tenth of its old size.
- **A watch for a cut is carried on.** While a file is watched because it "lost over half of its
  size" or "now stops in the middle of a line", a version with no sign of its own that only adds to
  the end, or only cuts more off, is watched with the same signs. A burst flags them all. The watch
  still ends five backups after it began, and counts as one sign. It ends sooner with `accept`, a
  version that begins with the whole of the one before the watch, or any other healthy save.
- **Damage takes in a watched cut.** If a file's new bytes are flagged during that watch, the
  watched versions are too, so it goes back to before the cut. The reason given is the latest
  version's. Being unreadable for a night doesn't do this.
- **A burst** is three plainly damaged files within five backups, or five with any sign but going
  missing, if they're at least a quarter of the files that changed and aren't missing. So is most of
  the folder going missing. A version that only adds to the end of a flagged file that wasn't empty
  doesn't count, whatever its signs. Nor does one with no sign that only cuts more off a flagged
  file.

Some editors save by renaming a file to its own path plus `~` or `.bak`, and writing a new one. If
one backup finds both, the new file is the next version, and the renamed one is a copy. **Only those
two endings count.** After any other rename, such as app.log to app.log.1, the history goes with the
renamed file, and a new one at the old path isn't flagged even if it's empty. That needs the renamed
file to be unchanged, and to have replaced no other.

These are guesses from simple measures. They can't see damage that a file had when it was first
backed up, or damage that looks like an edit, so read the plan before you trust a restore.

## Following a move

A file that's only moved is known by its bytes. One that's moved and changed between two backups is
guessed from its name or its inode, and is followed only if it's then watched or flagged, begins
with all of its old bytes, or has its last good ones again. Otherwise it's added, and the old one
goes missing. So moving a document and saving it again leaves a gone file for you to `forget`.

A file with both the name and the inode of a known one is followed even if another has taken the old
path. That other one is then added.

**These moves can still be mistaken:**

| What happened | What it's taken for | What that costs |
|-|-|-|
| A file vanishes, and a different one with its name or inode shows a strong sign against it, such as being empty. | The old file, moved and damaged. | The new file is flagged, and restored with the old one's bytes. After `accept` or a healthy save, `prune` can remove those. |
| The same, but with a weak sign, such as being under a tenth of the size. | The old file, moved and watched. | **Nothing is gone, and only `plan` mentions it.** Once the watch ends, `prune` can remove the old file. Until then, a burst rolls the new one back to it. |
| The same, but it begins with all the old bytes. | The old file, moved and added to. | The old file can't be undeleted, though its bytes begin the new one. |
| A save gives a file a new inode, and a new file of the same name gets the old one, in any of those three ways. | A move, and a new file at the old path. | The history goes to the wrong file, so damage in that save isn't flagged. |
| A file is moved and damaged, and isn't recognized. | A new file and a missing one. | The damaged file is restored as it is. The good one is gone, so you have to undelete it. |
| A file is moved and changed, isn't followed, and another takes its path. | A new file, and a change at the old path. | **If the newcomer is sound, `prune` can remove the old version without warning.** If not, it can be rolled back to the old file's bytes. |

To be safe, back up between moving a file and changing it or reusing its path.

## What clears a flag

People and programs go on writing to a damaged file. So while a file is flagged, a new version with
any sign at all is flagged too, and so is one with no sign that:

- **lost over half of its size:** it's under half the size of the last good version.
- **only adds to a damaged version:** it begins with all the bytes last read. This goes on night
  after night, however large the file grows. It doesn't apply if the file was empty when last read,
  or now begins with the whole last good version.
- **changed though its modification time didn't:** it has the last good version's time, and is no
  larger, but has other bytes.
- **only cuts more off a damaged version:** the bytes last read begin with it. It doesn't apply if
  what's left begins with the whole last good version. So tidying away half a row needs `accept`.

Time never clears a flag. Putting back the good bytes does, and so does `accept`, after which added
rows are healthy work. So does any save at the same path that shows no sign, has at least half the
good size, and:

- begins with the whole of the last good version, which is a repair, or
- changes any of the bytes last read, other than by only cutting off their end, or
- follows a version that was empty.

**The last two may still be wrecks,** and `prune` can then remove the good copy. Correcting one old
row in a cut ledger is enough, and so is saving a Word document again, which rewrites its bytes. So
deal with a flag before you go on working in that file.

A restore rolls a flagged file back without the rows that were added after the damage. To get those,
restore to another folder with `--pick FILE BACKUP`, naming the newest backup, and copy them over.

## The store

contents/ has each distinct file once, whole and named by its SHA-256. manifests/ has a manifest
for each backup, sealed by a SHA-256 too, at about 230 bytes for each file. A manifest needs no
other. If the newest is damaged, restore with `--as-of`, and move that manifest out of the store to
let backups go on.

**After `prune --keep 1`, everything rests on one manifest.** If that's damaged or lost, there's
nothing to restore from, so keep more if you can. When a store has stored copies but no backups,
`verify` and `prune` say so, exit with 2 and remove nothing. Backing up still works, but it starts
every history afresh, and the next `prune` removes the copies that the new backup doesn't need.

## What's proved and what's tested

A backup first guesses which known file, if any, each file is, was moved from or was copied from.
**That guess is only tested.** "Following a move" says what a wrong one costs, and REVIEWS.md has
cases of copies that are mistaken too.

Proved of each backup, whatever it guessed, given what it read from the folder and from the store:
- If no file was read at a known one's path, that's followed only to a file that's watched or
  flagged, begins with all the bytes last read, or is its last good version.

Proved of each backup, taking the guess as right:
- It goes on from the newest manifest. The one that it saves has every file that was read, with what
  was read as its latest version, and forgets no flagged file, whether that stayed, moved or went.
- A file that was present or gone is now gone or flagged, if no file was read at its path and it
  wasn't followed to another. That leaves out a present file that's now skipped by name.
- A gone file keeps the good version that it had. If a burst comes while that version is watched,
  this is only tested.
- A file whose known path is skipped by name never becomes missing. Unless it was flagged, watched
  or gone already, it just drops out. Skipping can still get *another* file flagged, and a file
  that's renamed to a skipped name does go missing.
- A gone file's next version is flagged if it's under a tenth of the size that undeleting would
  give. That a file at its path is taken for its next version is only tested, and isn't so when an
  editor's save replaces a gone `~` or `.bak` file.
- A flagged file stays flagged if it:
  - is unchanged, missing, unreadable or under half its good size
  - has the good version's time and at most its size, but other bytes
  - was only cut further, or wasn't empty and was only added to, unless it now begins with the whole
    good version.
- A file that ends up flagged has the last good version that it had before, or the newest from
  before a burst or from before a cut that was being watched. Outside a burst, one that's missing or
  unreadable keeps the one that it had.
- A file whose latest bytes are flagged has no cut that's still only watched.
- Recording a watched version that isn't empty, and is under a tenth of the last good size, gives it
  "lost over half of its size" as its first sign.
- Recording a version that only adds to a watched cut, or cuts more off, leaves the file in doubt
  and forgets no version, unless it begins with the whole of the one before the watch.
- Even in a burst, it doesn't flag a file that it takes for new, or an unchanged one that wasn't
  watched or flagged. Apart from the cases above, a new version with no sign is flagged only if
  those same bytes were recently watched or flagged. Every watch and flag has a sign as its reason.
- A file that was already missing isn't taken for unreadable, unless something is at its own path.
- Recording that the good bytes were put back clears a flag.
- No file comes to rely on older bytes that its history in the backup before had let go of.

Proved of reading the folder:
- It goes by the patterns that you gave, and never opens, lists or looks up a path that they cover.

Proved of each plan:
- It has every file that's present, flagged, picked or undeleted, exactly once, and no others. A
  file that was skipped by name isn't present.
- A file that you didn't pick gets its latest version unless that's flagged. A flagged file gets its
  last unflagged one, with the flagged one as the reason. A picked file gets the pick, and an
  undeleted one its last good version. Undeleting changes no other file's version.
- No two files get the same place. A file that's still present keeps its own, and a lost one never
  gets a folder's.
- `--only` then keeps just the files in its places, each with the version and place that it had.
  `restore` hands that same plan to the code that writes it.

Proved of forgetting:
- It drops just the gone files in its places from a manifest, and leaves every other as it was.

Proved of pruning:
- It never chooses the newest backup for removal. In a backup that it keeps, it never chooses a
  file's latest version, its last good one, or one that a later burst could send it back to.
- It removes no stored copy from a store that has no backup.

Checked at run time:
- Every restored file is compared with its SHA-256. One whose stored copy is damaged is left out and
  reported. Every manifest's seal is checked when it's read.
- The program can write only in the store and in the `--to` folder (package.stet).

Only tested:
- Reading the folder, even while a file is being saved, and putting its bytes in the store.
- Comparing the bytes of a grown or cut file, which changes show a sign, which signs flag a file or
  only have it watched, and what makes a burst. That includes that missing files never prevent one.
- How long a watch or a burst lasts, which watches are for a cut and what came before them, and that
  any burst or damage within such a watch brings a cut file back whole.
- That real moves are followed, even if another file has taken the old path. That a wrongly guessed
  move doesn't clear a flag, and noticing that a missing file may have moved to where it can't be
  read.
- Which paths a pattern covers, refusing a pattern, and counting what's skipped. That skipping holds
  a watched cut for the rest of its watch, and lets go of other watched files.
- That skipping starts no burst. REVIEWS.md has a case where it does.
- Which files a PLACE or `accept` covers, and when a sign becomes normal for a file.
- Telling you of gone files, refusing a PLACE, and which folders and lines `--only` keeps.
- That `forget` saves that manifest, and changes no later burst.
- Finding the version that you pick, printing the reasons, and writing a plan's files and folders,
  including their permissions and times, and that no file's place is inside another file's.
- That a restore inside the backed-up folder is refused.
- Crashes, power cuts, disk errors and two commands at once, on a simulated disk.
- Many backups and prunes in a row, since each proof is about one command. Generated weeks of work
  and damage, of work on top of damage, and of losing and forgetting files, are compared with
  models.
