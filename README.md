# Live stereonet

Watches a mapping project's station files on Linux, and keeps counting-circle density grids of the poles to bedding and to joints up to date.

## Running it

Build it with `stet release -o out/stereonet`. Then:

    mkdir -p mapping/north
    printf 'bedding 045 30\njoint 120/85  # calcite fill\n' > mapping/north/s01.txt
    out/stereonet mapping --out net

It prints `1 station, 1 bedding pole, 1 joint pole`, and keeps two files current until Ctrl-C:

- **net/stereonet.html** shows both stereonets and any problems. Open it in a browser, where it reloads itself.
- **net/grids.csv** has a `trend,plunge,bedding,joints` row for each of 4,141 nodes, in rings 2° apart on the lower hemisphere.

The counting circle covers 1% of the net (8.11°), unless you give another radius, as in `--radius 10`. With `--once` it counts the files and exits, with 1 if any has a problem. It exits with 2 if it can't start, or can't go on watching.

## Station files

Each `.txt` file in the project, at any depth, is a station. A line has `bedding` or `joint`, a strike from 0 to 360 by the right-hand rule, and a dip from 0 to 90. `#` begins a comment.

A file with a mistake keeps its earlier readings until it's mended, and each bad line is reported on standard error:

    north/s01.txt:2: the dip must be a number from 0 to 90

An edit shows in under a second. A million readings take about four seconds to count at the start.

## What's proved

- After any series of stations being added, replaced and removed, each count is the number of the held readings of that kind whose poles pass the angle test at that node.
- Adding a new station and then removing it leaves every count as it was.
- No count is negative.
- Recording that a file has a problem changes no readings and no counts. Recording a good or a deleted file replaces or removes that station's readings, and nobody else's.

## What's only tested

- That poles point the right way, and that the angle test agrees with the true angle, on the circle's edge and across the rim too.
- That the held readings are what the files say: parsing, following edits, and carrying earlier readings through saves and renames. These are tried on a simulated disk against a plain recount, and on a real one with 10,000 stations.
- The CSV and the page.

That it writes nowhere but the output folder is checked at run time.
