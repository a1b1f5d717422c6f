# Live stereonet

Watches a mapping project's station files on Linux, and keeps counting-circle density grids of the poles to bedding and to joints up to date.

## Running it

Build it with `stet release -o out/stereonet`. Then:

    mkdir -p mapping/north
    printf 'bedding 045 30\njoint 120/85  # calcite fill\n' > mapping/north/s01.txt
    out/stereonet mapping --out net

It prints `1 station, 1 bedding pole, 1 joint pole`, and keeps two files current until Ctrl-C:

- **net/stereonet.html** shows both stereonets and any problems. Open it in a browser, where it reloads itself. It warns you when the watch has ended, or when it's over 30 seconds old by the browser's clock, as after `kill -9`.
- **net/grids.csv** has a `trend,plunge,bedding,joints` row for each of 4,141 nodes, in rings 2° apart on the lower hemisphere.

The counting circle covers 1% of the net (8.11°), unless you give another radius, as in `--radius 10`. With `--once` it counts the files and exits, with 1 if any has a problem. It waits about 2 s first if a station seems to be in the middle of a save. It exits with 2 if it can't start, or can't go on watching.

## Station files

Each `.txt` file in the project, at any depth, is a station. A line has `bedding` or `joint`, a strike from 0 to 360 by the right-hand rule, and a dip from 0 to 90. `#` begins a comment.

A file with a mistake keeps its earlier readings until it's mended, and each bad line is reported on standard error:

    north/s01.txt:2: the dip must be a number from 0 to 90

The readings follow the file when it's moved. But Linux doesn't report every move, such as one into a folder that was made a moment ago, and a file is then known only by being unchanged, by its name or by its inode. A broken file with none of these signs counts for nothing until it's mended. [NOTES.md](NOTES.md) has the details.

Each station's last good readings are remembered in **net/.last-good**, by the watch and by `--once`. At the start, a file that's broken or can't be read has those that were remembered for its path. So a broken file that's renamed while the program is off, or in its last half second, or whose folder is, counts for nothing until it's mended. Another project gets nothing from that file, and replaces it.

An edit shows in under a second, and an empty file in about two. A million readings take about four seconds to count at the start, and about twelve if they're all changed or moved at once. Other edits wait meanwhile. Until the first count is whole, the last run's output stays.

## Domains

With `--domains`, each folder directly in the project is a domain, and the files directly in it make the domain `.`. The project and each domain get a mean bedding, a fold axis and joint sets, where their poles show them. None of those depends on `--radius`, which only sets the circle for the grids and nets. With `--once` these are printed:

    3 stations, 6 bedding poles, 6 joint poles
      fold axis 27 toward 000
      joint set 090/80, 6 poles
    east: 2 stations, 3 bedding poles, 5 joint poles
      mean bedding 330/45
      joint set 090/80, 5 poles
    west: 1 station, 3 bedding poles, 1 joint pole
      mean bedding 210/45

The page shows them too, with their marks on each domain's own nets, and grids.csv gains the columns `NAME bedding` and `NAME joints` for each domain. While there are over 50 domains, only the whole project is given. [NOTES.md](NOTES.md) has the rules for each result.

Among 20,000 stations in 50 domains, an edit shows in about half a second with a million readings, and in just over a second with five million. The page is then about 5 MB. With `--radius` too, an edit is as quick, but the joints are counted with two circles, so a whole count takes about half as long again.

## The list of readings

With `--readings`, **net/readings.txt** lists every counted reading with its station, and is kept as current as grids.csv. It has the form of a station file, and counted alone it gives the project's grids:

    bedding 045 30  # north/s01.txt
    joint 120.5 05  # north/s01.txt
    bedding 050 34  # s02.txt (earlier)

`(earlier)` marks the readings that are kept for a file that's broken or can't be read. Without the option, the list is neither written nor removed.

Inside the project the list would be a station, and every reading would count twice. So keep copies of it elsewhere. For the same reason, `--readings` exits with 2 if the output folder is in the project, unless it's hidden, as `mapping/.net` is.

Among 20,000 stations, an edit shows in just over half a second with a million readings. With five million it takes about 1.2 s, or 1.7 s with `--domains` too, and the list is about 200 MB.

## Limits

- A link to a folder of stations is left out without a word.
- Since a file may be known by its name alone, a broken one that arrives from outside can get the readings of a namesake that has just left.
- Moving thousands of folders into a new one can count too many for some seconds.
- In a very large project, edits wait while the project folder keeps being touched.

[NOTES.md](NOTES.md) has some smaller ones.

## What's proved

These rules are about the readings that the program holds. That those are what the files say is only tested, and so is writing the counts out.

The grids:

- However stations are added, replaced and removed, each count equals a recount: the number of poles of that kind that pass the angle test at that node.
- Adding a new station and then removing it leaves every count as it was.
- No count is negative.
- The grids that are saved use the circle that was made from the radius you asked for.
- The angle test counts a pole that's inside the circle's edge, and none that's outside, give or take 10⁻¹⁴ in the angle's cosine. That needs nodes and poles of length 1, which is proved for nodes. The prover can't follow a sine, so it's only tested for poles, as is the edge being at the radius.

Domains and results:

- Each domain's grids are a recount of just its own stations, with the same circle. Unless there are over 50 domains, they add up to the project's at every node. Telling a station's domain from its path is only tested.
- At every radius, joint sets are searched for in the default circle's count of the joint poles. That they then come out the same is only tested.
- Each joint set has at least 5 poles and a tenth of the joint poles that were searched, and the largest comes first. A fold axis comes from at least 5 poles. Finding them is only tested.
- A level plane or an upright axis has direction 000, and an upright plane or a level axis has one under 180.

Edits and typos. These are proved for the watch, and only tested for a whole run of `--once`:

- When a good file is taken in, its readings replace that station's. A deleted file, or a link in its place, removes them. Neither step changes another station.
- When a file is broken or can't be read, its station keeps its readings, unless the program decides that a move has given it others, or has taken them elsewhere. It can then be left with none. Those decisions are only tested, so it isn't proved that a typo never costs readings, or that a move never counts one twice.
- Only a file that has a problem, or that's due to be read again, can lose its readings to a move in that way.
- Each new problem is passed on to be reported.
- The output is taken to be current only if no reading or problem has changed since it was written. That it's soon written again, also if someone else removes or changes it, is only tested.

What's saved:

- The readings that are picked for .last-good are the counted ones, for each station that has been read and that no move has touched. grids.csv is only saved after the step that updates .last-good has succeeded, and any save in that step is made to outlast a power cut. That the readings reach the file, and come back at the next start, is only tested.
- readings.txt is only saved with `--readings`, and only after a check has found that it wouldn't be a station of this project. That the check answers rightly is only tested.
- readings.txt is made from each station once, and from no other. A file's name can't add a line to it, since the comment that names it begins with `#` and has no line break. Writing the lines is only tested.
- The program changes files only by making and locking a folder, and by saving files named .last-good, grids.csv, stereonet.html and readings.txt. That those are in the output folder is checked at run time.

## What's only tested

- That poles point the right way, and that the counts agree with the true angle in degrees, on the circle's edge and across the rim too.
- That the held readings are what the files say: parsing, deciding when to look, and carrying earlier readings through saves and moves. Drawn edits, typos and moves by two geologists at once are compared with a plain recount on a simulated disk, and drawn renumberings, and drawn moves in a folder that can't be read, must never show a reading twice. Drawn files of one size and time, on reused inodes, must each keep their own readings. Fixed cases run on a real one too, with up to 20,000 stations.
- That .last-good holds the right readings, and that damage and other projects are told apart. Drawn days of edits, shutdowns, kills and power cuts are compared with a plain model, and a count is failed at each of its file operations.
- That a run which starts during short saves keeps the station's readings, for drawn editors and moments.
- That every count, including a watch's first, has the stations that nobody has touched, whatever is drawn to happen around them.
- The results. Eigenvectors are checked against their definition, joint sets against a plain search, and each limit and half at its edge. After drawn edits, the results must equal those of a fresh count in another order, and at another radius, and each domain's those of its files alone.
- Which domains there are, their order and their summaries, and that a moved station is in its new one.
- The list's lines, their order and their marks. Lists of drawn names and numbers must read back as the same readings and give the same grids, and after two geologists' drawn edits the list is compared with a plain model. A signal leaves it in step with grids.csv, and a reader on a real disk never finds it in part.
- The CSV, the page and the messages, and that the page is renewed, and marked when the watch ends. The tests check the time that the page gives the browser, but none runs the few lines of script that show its warning. They read back the marks, but no browser has drawn them.
- That a second copy is kept out of the output folder, and that a link there isn't followed.

In a folder that isn't watched yet, the drawn edits only save and move files, and fixed cases make, delete and rename them.
