# Notes

## Open questions about the spec
- **Should a vanished file be held when it's followed to one that's only watched?** It isn't, since rule 16 is taken to mean the verdict `sound`. So a different file with its name, and under a tenth of its size, still passes for it, and `prune` can remove the old one once the watch ends. Not following such a file would call a cut ledger new.

## Rules that must always hold
1. A file is rolled back only when its latest version is flagged or I ask. Healthy later work is kept.
2. A flagged file comes back as its last unflagged version, even after a move, and I'm told why.
3. What's restored is byte for byte what was backed up.
4. Retention never removes a file's last unflagged version while its later versions are under suspicion.
5. A restore only makes a new folder. Nothing changes the folder that I back up.
6. A crash, a full disk or a second command never costs me a finished backup, or leaves half of one.
7. A flagged file that's still under half its good size comes back whole after any number of backups and prunes, until I accept it.
8. Only adding to the end of a damaged file that isn't empty never clears its flag, unless that makes its last good version whole again.
9. A store with no backup never loses a stored copy to `prune`.
10. A file that's watched because it lost over half of its size or stops in the middle of a line, and has since only been added to or cut further, comes back whole if a burst comes or its new bytes are flagged within its watch, whatever I've pruned. A burst of missing files counts.
11. Only cutting more off a flagged file never clears its flag, unless what's left begins with its whole last good version.
12. A gone file can be undeleted byte for byte, after any number of backups and prunes.
13. `forget`, `--undelete` and `--only` never change which version any other file gets.
14. A backup never opens what it skips by name.
15. Skipping a healthy file never makes it flagged or gone. But one that's renamed to a skipped name, or moved into a skipped folder, does go missing.
16. A vanished file is never lost because a different, sound file turned up at another path.
17. Files going missing never prevent a burst.

## Other rules
- A missing file is gone, and not flagged, unless it went during a burst, was already flagged, or went with most of the other files.
- A sign counts toward a burst for five backups, unless a healthy save or `accept` ends the doubt first. It still counts if the file is written to, damaged again, lost, forgotten or skipped. Flagged bytes don't count anew when they come back from being out of reach. A burst reaches back to the earliest such sign, other than going missing. A burst of missing files alone doesn't reach back, except in the files of rule 10.
- A missing file that comes back with the same bytes is listed as changed, but that doesn't count among the files that changed in judging a burst, or it would break rule 17.
- A known file is skipped if a pattern matches any name in its path, even if it has been deleted since. So yesterday's temporary file doesn't go missing.
- If a file is renamed to a skipped name, whatever takes its path is its next version.
- In judging a burst, a skipped file's earlier change still counts for its five backups. A known file counts as still there if it wasn't missing, and its name or its skipped folder's is listed. After it has dropped out, it no longer does. Changes to skipped files aren't seen, so they don't count among the files that changed.
- A file with a skipped file's bytes is a copy of it while that may still be there, unless it has its inode too. One that's moved out of a skipped folder and changed is new.
- A skipped file that's still held goes on with its history if a later backup reads it. Until then, `--pick` gives it as it was last read. Once it's accepted, it's out of the plan, and is held until the next backup.
- A version under a tenth of a gone file's size is flagged even if shrinking or emptying is normal for that file, or it has had those bytes before. Unless it has a sign that flags it anyway, "lost over half of its size" is its only sign.
- Sealing means checksums. The store is private to its user, and isn't encrypted. If its folder was already there and is open to others, `init` warns and leaves it so.
- Links, pipes, devices and the hidden leftovers of an unfinished save or restore are skipped, and each is named. Owners aren't saved, and nor are the set-ID and sticky bits. Hard links come back as separate files.
- A restore keeps empty folders, permissions, and files' modification times to the second. That includes the permissions of a lost file's folders, which are made private if the backup no longer knows them. A time that the disk can't hold becomes the nearest that it can, or the time of the restore. One from about 2255 on, or before about 1685, is set just after the folder appears, so a crash then can lose it. The owner can always use a restored folder, and the top one is private unless the original was open to all.
- A file that can't be read, or keeps changing, is tried three times. Then it's flagged, and can't be accepted unless the newest backup skipped it by name.
- Bytes that a file had recently get their old verdict when they come back. But unless they're the last good version, README.md's rules on size and on adding to damage come first. So does carrying on a watch, unless they were flagged.
- If a flagged file grows into bytes whose copy in the store is damaged, they can't be compared, so it's taken as only added to. Its last good bytes still clear it. Likewise, a watch is carried on if the copy to compare is damaged or gone.
- A version that "only cuts more off a damaged version" doesn't count toward a burst.
- If a flagged file shrinks, and the copy of its bytes last read is damaged or has been pruned, it's compared with the last good version, if that begins with them. Otherwise it's taken as only cut, unless its first 32 bytes differ.
- A further cut with a sign of its own begins a second watch beside the first, which goes back to the version before that cut. A sign that's normal for the file counts as none, and carries the first watch on.
- New bytes that are flagged during a watch for a cut take in the watched versions from that cut on. One from before the cut, with only other signs, still counts as good.
- Anything that's written to an empty file counts as adding to it, and so carries on a watch.
- A strong sign that was accepted once in a file is only watched the next time. A sign that has twice come to nothing is normal for that file, except for going missing.
- A copy of a file takes its history, so a copy of a damaged file is flagged too.
- A file that's moved and changed between two backups is followed by its name or its inode. With just one of those, it has to be plainly damaged, or plainly an edit of an unflagged file. Otherwise it counts as a new file and a missing one. So does one that would be sound, unless it begins with all the bytes last read, and a flagged file whose change would clear its flag, unless it has its last good bytes again.
- If a file with a known one's name and inode is followed, what took the old path is added even if it's a copy. If it isn't followed, what took the old path is the next version.
- A file that goes missing is flagged as unreadable if it may have moved to something that can't be read: a file with its inode, a new path with its name or a folder's above it, or any new folder. It comes back under its old path. A file that moves into a known folder that can't be read counts as gone.
- A file that's renamed over another counts as a change to that one. But what an editor sets aside over an older `~` or `.bak` file is a copy, unless that file is flagged and so needs its own history.
- If something else has taken a lost file's place, `.recovered` is added to its name, or to its folder's. A name is cut short if it would then be over 255 bytes. Undeleted files get their places last.
- `--only` goes by a file's path without `.recovered`. It may drop what `--undelete` added.
- Before a file first appears, `history` and `--pick` go on with whatever had its path.
- A picked version has the last permissions and time that its bytes were seen with.
- `history` and `--pick` give up if they have to go back through a damaged manifest.
- `accept` changes the newest backup's verdicts. `--as-of` uses the verdicts that the older backup had.
- The newest backup stops needing a forgotten file's bytes at once, and a file that then takes its path is new. A gone file that's accepted is held until the next backup.
- `prune` removes nothing if a manifest that it would keep is damaged. If it's interrupted, it may have removed only some of the old backups.
- The store and the folder can't be inside one another, and a restore can't go inside the store.
- If the place for a restore can't be resolved, because its parent is missing or the system has no /proc, only its names decide whether it's inside the folder that's backed up.
- A command waits while another is changing the store.
