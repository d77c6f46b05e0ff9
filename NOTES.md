# Notes

## Rules that must always hold
1. A file is rolled back only when its latest version is flagged or I ask. All other later work is kept.
2. A flagged file comes back as the last unflagged version in its history, and I'm told why. Its history goes wherever a backup takes it to have moved.
3. What's restored is byte for byte what was backed up.
4. `prune` never removes a file's last unflagged version while its later versions are under suspicion, or any stored copy from a store that has no backup.
5. A restore only makes a new folder. Nothing changes the folder that I back up.
6. A crash, a full disk or a second command never costs me a finished backup, or leaves half of one.
7. Until I accept it, a flagged file stays flagged, and comes back whole after any number of backups and prunes, while it's under half its good size. So does one that's only cut further, or that isn't empty and is only added to, unless it then begins with its whole last good version.
8. A file that's watched because it lost over half of its size or stops in the middle of a line, and has since only been added to or cut further, comes back whole if a burst comes or its new bytes are flagged within its watch, whatever I've pruned. A burst of missing files counts.
9. While a file is gone, it can be undeleted byte for byte, after any number of backups and prunes. A vanished file is never lost to a sound file at another path, unless that begins with all its bytes or is its last good version.
10. `forget`, `--undelete` and `--only` never change which version any other file gets.
11. A backup never opens what it skips by name, and skipping a file that was sound when last read never makes that file flagged or gone.
12. Files going missing never prevent a burst.

## Other rules

### Reading the folder
- A file that can't be read, or keeps changing, is tried three times. Its flag can't be accepted unless the newest backup skipped it by name.
- The hidden leftovers of an unfinished save or restore aren't stored, and each is named, as a link is. The set-ID and sticky bits aren't saved.

### Judging a version
- Bytes that a file had recently get their old verdict when they come back. But unless they're the last good version, README.md's rules on size and on adding to damage come first. So does carrying on a watch, unless they were flagged.
- A strong sign that was accepted once in a file is only watched the next time. A sign that has twice come to nothing is normal for that file, except for going missing.
- A version that's under a tenth of the last good size, and isn't empty or flagged, has "lost over half of its size" as its first sign, whatever its format and however it begins or ends.
- A version under a tenth of a gone file's size is flagged even if shrinking or emptying is normal for that file, or it has had those bytes before. Unless it has a sign that flags it anyway, "lost over half of its size" is its only sign.
- A further cut with a sign of its own begins a second watch beside the first, which goes back to the version before that cut. A sign that's normal for the file counts as none, and carries the first watch on. So does anything that's written to an empty file, which counts as adding to it.
- When damage flags a watched cut, a version from before the cut that has only other weak signs still counts as good.
- If a flagged file grows into bytes whose copy in the store is damaged, they can't be compared, so it's taken as only added to. Its last good bytes still clear it. Likewise, a watch is carried on if the copy to compare is damaged or gone.
- If a flagged file shrinks, and the copy of its bytes last read is damaged or has been pruned, it's compared with the last good version, if that begins with them. Otherwise it's taken as only cut, unless its first 32 bytes differ.

### Bursts
- A sign counts toward a burst for five backups, unless a healthy save or `accept` ends the doubt first. It still counts if the file is written to, damaged again, lost, forgotten or skipped. Flagged bytes don't count anew when they come back from being out of reach.
- A watch that's carried on counts as one sign. A version that only adds to the end of a flagged file that wasn't empty doesn't count, whatever its signs. Nor does one that "only cuts more off a damaged version".
- A burst reaches back to the earliest sign that counts, other than going missing. A burst of missing files alone doesn't reach back, except in the files of rule 8.
- A missing file that comes back with the same bytes is listed as changed, but that doesn't count among the files that changed in judging a burst, or it would break rule 12.
- A skipped file's earlier change counts among those for its five backups, and its later ones aren't seen. It counts as still there if it wasn't missing, and its name or its skipped folder's is listed. After it has dropped out, it no longer does.

### Moves and copies
- With just one of its name and its inode, a file that's moved and changed is followed only if it's plainly damaged, or plainly an edit of an unflagged file. A flagged file isn't followed if the change would clear its flag, unless it has its last good bytes again.
- If a file with a known one's name and inode is followed, what took the old path is added even if it's a copy.
- A file that goes missing is flagged as unreadable if it may have moved to something that can't be read: a file with its inode, a new path with its name or a folder's above it, or a new folder that could be looked up but not listed. It comes back under its old path. A file that moves into a known folder that can't be read counts as gone.
- A file that's renamed over another counts as a change to that one. But what an editor sets aside over an older `~` or `.bak` file is a copy, unless that file is flagged and so needs its own history.

### Skipping
- A known file is skipped if a pattern matches any name in its path, even if it has been deleted since. So yesterday's temporary file doesn't go missing.
- A file with a skipped file's bytes is a copy of it while that may still be there, unless it has its inode too. One that's moved out of a skipped folder and changed is new, if that folder is still there.
- A skipped file that's still held goes on with its history if a later backup reads it. Until then, `--pick` gives it as it was last read. Once it's accepted, it's out of the plan, and is held until the next backup.

### Planning and restoring
- A restore keeps empty folders. It also keeps the permissions of a lost file's folders, which are made private if the backup no longer knows them. The owner can always use a restored folder, and the top one is private unless the original was open to all.
- Modification times are kept to the second. A time that the disk can't hold becomes the nearest that it can, or the time of the restore. One from about 2255 on, or before about 1685, is set just after the folder appears, so a crash then can lose it.
- If something else has taken a lost file's place, `.recovered` is added to its name, or to its folder's. A name is cut short if it would then be over 255 bytes. Undeleted files get their places last.
- `--only` goes by a file's path without `.recovered`. It may drop what `--undelete` added.
- Before a file first appears, `history` and `--pick` go on with whatever had its path. They give up if they have to go back through a damaged manifest.
- A picked version has the last permissions and time that its bytes were seen with.
- A restore goes by where the newest readable backup found the folder that's backed up. If that folder is gone, I can restore to its very path. A store from an earlier release doesn't say where it is until its next backup.
- If the place for a restore can't be resolved, because its parent is missing or the system has no /proc, only its names decide whether it's inside the folder that's backed up.

### The store
- Sealing means checksums. The store is private to its user. If its folder was already there and is open to others, `init` warns and leaves it so.
- The store and the folder can't be inside one another, and a restore can't go inside the store.
- `accept` changes the newest backup's verdicts. `--as-of` uses the verdicts that the older backup had.
- The newest backup stops needing a forgotten file's bytes at once, and a file that then takes its path is new. A gone file that's accepted is held until the next backup.
- `prune` removes nothing if a manifest that it would keep is damaged. If it's interrupted, it may have removed only some of the old backups.
- A command waits while another is changing the store.
