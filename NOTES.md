# Notes

## Open questions about the spec
- **Is a missing file damage, or a deletion?** It's taken as a deletion, and stays out of a restore, unless it went during a burst, was already flagged, or went with most of the other files. So a file that was deleted on purpose in a burst comes back, and a lone folder that the drive loses doesn't.
- **What ends suspicion?** Only a later healthy version, or the user's `accept`. Time never does.
- **Does "seals" mean encryption?** It's taken to mean checksums. The store is private to its user, and isn't encrypted.

## Rules that must always hold
1. A file is rolled back only when its latest version is flagged or I ask. Healthy later work is kept.
2. A flagged file comes back as its last unflagged version, even after a move, and I'm told why.
3. What's restored is byte for byte what was backed up.
4. Retention never removes a file's last unflagged version while its later versions are under suspicion.
5. A restore only makes a new folder. Nothing changes the folder that I back up.
6. A crash, a full disk or a second command never costs me a finished backup, or leaves half of one.
