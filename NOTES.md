# Notes

## Open questions
- Is this limit on rule 13 acceptable? On a disk that doesn't record when a file was made, a new file with a broken station's old inode, size and time, and its very same readings, can't be told from its last good version under a new name. Rules 7 and 13 then clash, and for now it's taken as moved.

## Rules that must always hold
1. Every grid equals what a full recount of the current files would give, with a broken or unreadable file counted as its last good version. With no such file, the grids are a plain recount, whatever was remembered.
2. Adding one station's poles and then removing them leaves every count as it was.
3. A pole is counted at a node exactly when the angle between them is within the circle's radius.
4. Counts are never negative.
5. A typo never costs me readings: I'm told its line, and my station's earlier readings stay in place, even across a restart.
6. The program never changes my station files.
7. Moving or renaming files never counts a reading twice.
8. Readings that grids.csv has shown are remembered, however the program ends.
9. Each domain's grids equal a recount of that domain alone, and at every node the domains add up to the project.
10. Results are those of a fresh count of the same readings, whatever edits came before.
11. Counted alone as a station file, `readings.txt` gives exactly the project's grids.
12. The joint sets are the same at every radius.
13. A typo never costs a station its readings because a different station arrived, or because a count ran during a short save.
14. A good, readable station that nobody has changed or moved since the start is in every count that's printed or saved.

## Other rules
- A pole is a line, so its angle to a node is at most 90°, and a circle that crosses the rim goes on at the opposite side.
- Strikes follow the right-hand rule. A dip with a direction, such as `30SE`, is reported as a mistake and never guessed at.
- A pole exactly on the circle's edge is counted. So that rounding can't decide this, the edge is a billionth of a degree wide.
- A radius is above 0 and at most 90°. Below 2°, a pole can fall between nodes and be counted at none.
- Hidden files and folders are ignored. `.txt`, `bedding` and `joint` may be in any case.
- Symbolic links aren't followed. A link, pipe or device with a station's name is reported, and counts for nothing even if a station had that name before.
- A file with any bad line gives no new readings, even from its good lines. An empty file is a station with no readings.
- A file or folder that can't be read is reported, and keeps its earlier readings as a broken file does.
- In a folder that can't be read, a station is counted under its new name if Linux reports both ends of its move. Otherwise it stays under its old one, even if it's deleted, until the folder can be read.
- A broken file's earlier readings follow it when it's renamed or moved within the project, and go when it's deleted.
- A file is unchanged if it has the same inode, size, time and contents, and the same time of creation where the disk records that.
- When Linux doesn't report a move, a file is known by being unchanged, else by its inode and time of creation, else by its name, else by its inode. Where Linux reports nothing at all, as for edits from another machine, the inode isn't used by itself, since it may have been freed and reused in the minute between two looks.
- Two files that are swapped in one step, as by `mv --exchange`, are reported just as one being moved over the other and back. So the second loses its earlier readings if its typo is under 250 ms old. If both typos are, both files get the first one's readings. The owner has accepted that exception to rule 7. In a folder that can't be read, the second file always loses them.
- Renumbering while the program is off counts a station once if its last good file is found unchanged under another name. If that was also edited meanwhile, or was itself broken and is mended later, nothing links the two, and a broken file at its old path keeps the old readings until it's mended. The owner has accepted that limit on rule 7.
- A broken file that takes a station's name, while it's there or within 250 ms of its going, is a save of that station. It keeps that station's readings, unless it brings earlier ones of its own.
- Readings that have moved to another station's name are counted only there. A backup such as `s02.txt~` isn't a station, so it takes nothing. But if a last good version turns up unchanged under a station's name, however much later, the broken file that kept its readings loses them.
- A file is read once it has been left alone for 250 ms, or for 2 s if its writer still has it open, and within about 5 s if it never stops changing. That look waits up to 5 s more for the end of a save that's under way, and what it finds is dropped if the file changes as it's read. One that's missing for over 250 ms during a save counts as deleted, and one that's left half written counts as it stands, even if it's cut short in a number.
- A file that's found empty, or gone with no report from Linux, only counts as that 2 s later, in case it's being saved or the report is still queued.
- As a run starts, a station that's found with fewer readings than were remembered is looked at again 2 s later, if its file is empty or may still be open. With `--once` they all share one wait, and one that's then in another save keeps its readings for that run. A remembered file that's missing gets 250 ms to come back.
- A watch leaves the last run's output as it is until it has counted every station that it found at the start. That includes the 2 s for a newly empty one. One that's changed meanwhile is waited for up to 3 s more.
- A save can't take long. A file that stays empty for about 4 s while it's open, as with `cat > s01.txt`, counts as empty, and a typo then keeps no readings. A half-written one counts as it stands after 2 s, or after 250 ms if it's moved.
- A file that changes every 10 ms or oftener is never read whole, so it stays as it was counted until it pauses, with no warning.
- The whole project is read again each minute, since Linux doesn't report some edits, such as those made from another machine on a network share, or through a hard link outside the project.
- A problem is reported when it appears or changes, and not at every look. The page shows each file's first five bad lines, and then "Its earlier readings are still counted" if any pole from that file or folder is on the net, or else "Nothing from it is counted".
- If the output can't be written, the watch goes on, says so once and tries again every second.
- Output that someone removes, moves or overwrites is written again in about a second. A link with an output file's name is refused.
- A project folder is the same one if it was made at the same time, and has the same real path or inode. So it may be renamed, but a copy of it is another project. On a disk that doesn't record that time, only the real path counts.
- A `.last-good` that's damaged is reported once and replaced, and doesn't change the exit status. One that's there but can't be read stops the start with 2, so that it isn't lost. While it can't be saved, the other output isn't either.
- At the start, the remembered stations in a folder that can't be read are each reported, as they are during a watch.
- Only one copy may write to an output folder. If another takes over a folder that was removed, the first waits for it to end. That folder may be inside the project, though with `--readings` only if it's hidden or in a hidden folder.
- The watch ends if the project folder is moved or removed, or its path comes to lead to another folder. When it ends, by that or by SIGINT, SIGTERM or SIGHUP, the last whole count stays, and the page says that it's no longer live.
- While watching, the page is renewed every 5 or 6 s, even during a long count, when it shows the last whole one. That prints nothing and touches no other file. It isn't renewed while the output can't be saved, while messages wait unread, or partway through one station, which matters if that has over a million readings.
- Each net's colors are scaled to its own highest count.

## Limits
README.md has the main ones. Besides those above, a broken file's earlier readings are lost for good when:
- it's given a name that isn't a station's, such as `a.txt.off`, or its folder a hidden one, and that's undone a second later.
- one run with the same `--out` names another folder. Nothing says that `.last-good` was replaced.
- its good version is put aside under a station's name and at once deleted, as by `mv p/north p/old; mv new p/north; rm -r p/old`.
- it's moved into a folder that the watch has never been able to read, or is renamed in one.

And:
- Swapping two folders in one step, just after a typo in a file of the same name in each, gives both files the first one's readings.
- Renaming a folder of thousands of stations, and at once rewriting them all, can count too few for about a second.
- Closing the project folder to the watcher, even for a moment, ends the watch with 2.
- A `readings.txt` that gets into the project is counted like any station. That includes one from a run on a part of the project, or in an output folder that's moved there.
- Every bad line is reported, so a stray text file of millions of lines floods standard error, and holds up edits and the page meanwhile.

## Other rules, with `--domains`
- Each folder directly in the project is a domain, and the files directly in it make the domain `.`. Domains go in byte order of name, and one with no station and no problem is left out.
- A station counts in the domain of its present path, even if it's broken and keeps earlier readings. A folder that can't be read is a problem of its own domain.
- While there are over 50 domains, only the whole project is given. Standard error says so once each time that their number goes over 50, and the exit status doesn't change.
- S1 ≥ S2 ≥ S3 are the eigenvalues of the mean of ppᵀ over the bedding's poles. There's a mean bedding if S1 ≥ 4×S2. There's a fold axis if there are at least 5 poles, S2 ≥ 0.05 and S2 ≥ 4×S3.
- A joint set is the joint poles within 20° of the node with the highest count in the default circle, the first on a tie, among the nodes that aren't within 40° of an earlier set's. The search stops at the first with under 5 poles, or under a tenth of the joints. The largest is listed first, and equal ones as found.
- Results are rounded to whole degrees, halves up, and 360 is 000. Then a dip of 00 or a plunge of 90 takes direction 000, and a dip of 90 or a plunge of 00 takes the one under 180. A value within a billionth of a limit or a half counts as exactly that.
- A set's number of poles is written as in the summary, as in `1,200 poles`.
- A domain's name is printed, and shown on the page, as in messages. grids.csv has it as it is, except that a byte that isn't UTF-8 becomes U+FFFD.
- The page's marks are drawn at the rounded results.

## Other rules, with `--readings`
- `readings.txt` has a line for each counted reading, as in `joint 120.5 05  # north/s01.txt`, and is empty if there's none. Stations go in byte order of path, and each one's readings in the order of its file. It's the same with `--domains`.
- The kind is in lower case. A strike has three digits before any decimal point, and a dip has two. Each has the fewest decimals that read back as the same number, and no exponent. 360 stays 360.
- A path is written as in messages, so a line break in it becomes U+FFFD. It has ` (earlier)` after it if the file is broken or can't be read.
- The list is saved whole, just before grids.csv, and is written again if someone removes or changes it. While it can't be saved, grids.csv and the page aren't either. A signal waits for both files, but `kill -9` or a failed save can leave the list a count ahead.
- Without the option the list is neither written nor removed, so an old one may be out of date.
- An output folder where the list would be a station is refused with 2. No file is written, though the folder is made if it was missing. If it comes to be such a folder during a watch, that's output that can't be written.
