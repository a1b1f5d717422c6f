# Notes

## Rules that must always hold
1. Every grid equals what a full recount of the current files would give, with a broken or unreadable file counted as its last good version. With no such file, the grids are a plain recount, whatever was remembered.
2. Adding one station's poles and then removing them leaves every count as it was.
3. A pole is counted at a node exactly when the angle between them is within the circle's radius.
4. Counts are never negative.
5. A typo never costs a station its readings. Its line is reported, and the earlier readings stay in place, even across a restart, when a different station arrives, or when a count runs during a short save.
6. The program never changes a station file.
7. Moving or renaming files never counts a reading twice.
8. Readings that grids.csv has shown are remembered, however the program ends.
9. Each domain's grids equal a recount of that domain alone, and at every node the domains add up to the project.
10. The mean bedding, the fold axis and the joint sets are those of a fresh count of the same readings, whatever edits came before and whatever the radius.
11. Counted alone as a station file, readings.txt gives exactly the project's grids.
12. A good, readable station that nobody has changed or moved since the start is in every count that's printed or saved.

The exceptions are the limits in README.md and [those below](#limits).

## Other rules

### Counting
- A pole is a line, so its angle to a node is at most 90°, and a circle that crosses the rim goes on at the opposite side.
- A pole exactly on the circle's edge is counted. So that rounding can't decide this, the edge is a billionth of a degree wide.
- A radius is above 0 and at most 90°. Below 2°, a pole can fall between nodes and be counted at none.

### Station files
- Hidden files and folders are ignored. `.txt`, `bedding` and `joint` may be in any case.
- A file may begin with a byte-order mark, and a line may end in LF, CR LF or CR.
- A number has only digits and a decimal point. A sign, an exponent or a direction, as in `30SE`, is reported as a mistake and never guessed at.
- A file with any bad line gives no new readings, even from its good lines. An empty file is a station with no readings.
- Symbolic links aren't followed. A link, pipe or device with a station's name is reported, and counts for nothing even if a station had that name before.
- A file or folder that can't be read is reported, and so is each station that's known or remembered in that folder. They keep their earlier readings, as a broken file does.
- A problem is reported when it appears or changes, and not at every look.

### When a file is read
- A save is waited for, but not for long. When its wait is over, a file counts as it stands, whether that's deleted, empty or half written.

  | A file that | is waited for |
  |-|-|
  | has been closed, moved or removed, or is remembered but missing at the start | until it has been left alone for 250 ms |
  | its writer still has open | until it has been left alone for 2 s |
  | never stops changing | about 5 s, and up to 5 s more for the end of a save that's under way |
  | a watch finds newly empty, or gone with no report from Linux | 2 s more |
  | has fewer readings at the start than were remembered, and is empty or may still be open | 2 s. With `--once` all such files share one wait, and one that's then in another save keeps its readings for that run |

- What a watch reads is dropped if the file changes meanwhile.
- A watch's first count waits for every station that it found at the start, including the 2 s for a newly empty one. One that's changed meanwhile is waited for up to 3 s more.
- The whole project is read again each minute. An edit that Linux doesn't report waits for that, such as one from another machine on a network share, or through a hard link outside the project.

### Moves
- A broken file's earlier readings go when it's deleted or leaves the project.
- A broken file that takes a station's name, while it's there or within 250 ms of its going, is a save of that station. It keeps that station's readings, unless it brings earlier ones of its own.
- Readings that have moved to another station's name are counted only there. A backup such as `s02.txt~` isn't a station, so it takes nothing. But if a last good version turns up unchanged under a station's name, however much later and even after a restart, the broken file that kept its readings loses them.
- A file is unchanged if it has the same inode, size, time and contents, and the same time of creation where the disk records that.
- When Linux doesn't report a move, a file is known by being unchanged, else by its inode and time of creation, else by its name, else by its inode. Where Linux reports nothing at all, as for edits from another machine, the inode isn't used by itself, since it may have been freed and reused in the minute between two looks.
- In a folder that can't be read, a station is counted under its new name if Linux reports both ends of its move. Otherwise it stays under its old one, even if it's deleted, until the folder can be read.

### The output folder
- Only one copy may write to an output folder. If another takes over a folder that was removed, the first waits for it to end. The folder may be inside the project.
- If the output can't be written, the watch goes on, says so once and tries again every second.
- Output that someone removes, moves or overwrites is written again in about a second. A link with an output file's name is refused.
- Each file is saved whole, in the order .last-good, readings.txt, grids.csv, stereonet.html. While one can't be saved, those after it aren't either. A signal doesn't come between the list and grids.csv, but `kill -9` or a failed save can leave the list a count ahead.
- A .last-good that's damaged is reported once and replaced, and has no effect on the exit status. One that's there but can't be read stops the start with 2, so that it isn't lost.
- A project folder is the same one if it was made at the same time, and has the same real path or inode, so it may be renamed. On a disk that doesn't record that time, only the real path counts.

### The page, and the end of a watch
- Each net's colors are scaled to its own highest count.
- The page shows each file's first five bad lines, and then "Its earlier readings are still counted" if any pole from that file or folder is on the net, or else "Nothing from it is counted".
- While watching, the page is renewed every 5 or 6 s, even during a long count, when it shows the last whole one. That prints nothing and touches no other file. It isn't renewed while the output can't be saved, while messages wait unread, or partway through one station, which matters if that has over a million readings.
- The watch ends if the project folder is moved or removed, or its path comes to lead to another folder. When it ends, by that or by SIGINT, SIGTERM or SIGHUP, the last whole count stays.

### With `--domains`
- Domains go in byte order of name, and one with no station and no problem is left out.
- A station counts in the domain of its present path, even if it's broken and keeps earlier readings. A folder that can't be read is a problem of its own domain.
- Standard error says that there are over 50 domains each time that their number goes over, and again if the output folder is removed or replaced meanwhile. That has no effect on the exit status.
- S1 ≥ S2 ≥ S3 are the eigenvalues of the mean of ppᵀ over the bedding's poles. There's a mean bedding if S1 ≥ 4×S2. There's a fold axis if there are at least 5 poles, S2 ≥ 0.05 and S2 ≥ 4×S3.
- A joint set is the joint poles within 20° of the node with the highest count in the default circle, the first on a tie, among the nodes that aren't within 40° of an earlier set's. The search stops at the first with under 5 poles, or under a tenth of the joints. The largest is listed first, and equal ones as found.
- Results are rounded to whole degrees, halves up, and 360 is 000. Then a dip of 00 or a plunge of 90 takes direction 000, and a dip of 90 or a plunge of 00 takes the one under 180. A value within a billionth of a limit or a half counts as exactly that. The page's marks are drawn at the rounded results.
- A set's number of poles is written as in the summary, as in `1,200 poles`.
- A domain's name is printed, and shown on the page, as in messages. grids.csv has it as it is, except that a byte that isn't UTF-8 becomes U+FFFD.

### With `--readings`
- Stations go in byte order of path, and each one's readings in the order of its file. With no readings, the list is empty.
- The kind is in lower case. A strike has three digits before any decimal point, and a dip has two. Each has the fewest decimals that read back as the same number, and no exponent. 360 stays 360.
- A path is written as in messages, so a line break in it becomes U+FFFD.
- When an output folder is refused because the list would be a station there, no file is written, though the folder is made if it was missing. If it comes to be such a folder during a watch, that's output that can't be written.

## Limits
README.md has the main ones.

A broken file's earlier readings are lost for good when:
- the save that brings the typo leaves the file empty for about 4 s, as `cat > s01.txt` may.
- it's given a name that isn't a station's, such as `a.txt.off`, or its folder a hidden one, and that's undone a second later.
- its good version is put aside under a station's name and at once deleted, as by `mv p/north p/old; mv new p/north; rm -r p/old`.
- it's moved into a folder that the watch has never been able to read, or is renamed in one.
- it's the second of two files that are swapped in one step, as by `mv --exchange`, and its typo is under 250 ms old or its folder can't be read. Linux reports a swap just as one file being moved over the other and back.
- a new file has the inode, size, time and very same readings of its last good version, on a disk with no times of creation. The new file is taken to be that version, moved.
- one run with the same `--out` names another project folder. Nothing says that .last-good was replaced.

A reading is counted twice, until a broken file is mended, when:
- two files are swapped in one step, and both have typos that are under 250 ms old. Both get the first one's readings. So do two such files of one name whose folders are swapped.
- a station is renumbered while the program is off, a broken file takes its old path, and nothing links the two names. That's so if the station was also edited meanwhile, or was itself broken and is mended later.

And:
- A file that's left cut short in a number counts as it stands, so a dip of 30 can become one of 3.
- A file that changes every 10 ms or oftener is never read whole, so it stays as it was counted until it pauses, with no warning.
- Renaming a folder of thousands of stations, and at once rewriting them all, can count too few for about a second.
- Closing the project folder to the watcher, even for a moment, ends the watch with 2.
- A readings.txt can get into the project without being copied there, and is then counted like any station. It may come from a run on a part of the project, or be in an output folder that's moved in.
- Every bad line is reported, so a stray text file of millions of lines floods standard error, and holds up edits and the page meanwhile.
