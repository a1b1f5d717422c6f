# Notes

## Open questions
- **What is a full recount while a file is broken?** SPEC.md asks both that the grids match the current files, and that a file that can't be parsed keeps its earlier readings. Here a broken file counts as the last good version that this run has read. That version isn't saved, so a file that's already broken when the program starts is reported, and counts for nothing until it's mended.
- **Is a pole a line or an arrow?** Here it's a line, as is usual on a stereonet, so the angle to a node is at most 90°, and a circle that crosses the rim goes on at the opposite side. Otherwise 000/90 and 180/90, which are one plane, would be counted at different nodes.
- **Which strike convention do the geologists use?** SPEC.md gives no file format. Here strikes follow the right-hand rule, and a dip with a direction, such as `30SE`, is reported as a mistake and never guessed at.

## Rules that must always hold
1. Every grid equals what a full recount of the current files would give.
2. Adding one station's poles and then removing them leaves every count as it was.
3. A pole is counted at a node exactly when the angle between them is within the circle's radius.
4. Counts are never negative.
5. A typo never costs me readings: I'm told its line, and my station's earlier readings stay in place.
6. The program never changes my station files.
