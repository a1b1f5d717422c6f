# Live stereonet

This is a Linux program for field geologists who keep each mapping station's strike and dip readings in a small text file. It watches the project's folder, and keeps density stereonets of the poles to bedding and to joints up to date as the files are edited. If a file has a typo, the program reports the line, and goes on counting that station's earlier readings.

It can also give each area of the map its own nets, fold axis and joint sets ([`--domains`](#domains)), and list every reading that it has counted ([`--readings`](#the-list-of-readings)).

## Running it

These commands build the program, make a project with one station, and watch it:

    stet release -o out/stereonet
    mkdir -p mapping/north
    printf 'bedding 045 30\njoint 120/85  # calcite fill\n' > mapping/north/s01.txt
    out/stereonet mapping --out net

It prints `1 station, 1 bedding pole, 1 joint pole`, and another such line after each change. An edit shows in under a second. Until you press Ctrl-C, it keeps three files current:

- **net/stereonet.html** shows both stereonets and any problems. Open it in a browser, where it reloads itself. It warns you when the watch has ended, or when it's over 30 seconds old by the browser's clock, as after `kill -9`.
- **net/grids.csv** has a `trend,plunge,bedding,joints` row for each of 4,141 nodes, in rings 2° apart on the lower hemisphere. Each count is the number of poles in the counting circle around that node.
- **net/.last-good** is where the program remembers each station's last good readings for its next run.

| Option | What it does |
|-|-|
| `--radius 10` | It sets the counting circle's radius in degrees. Otherwise the circle covers 1% of the net, which is 8.11°. |
| `--once` | It counts the files and exits, with 1 if any has a problem. It waits about 2 s first if a station seems to be in the middle of a save. |
| `--domains` | It gives each top folder its own nets and results. |
| `--readings` | It lists every counted reading in net/readings.txt. |

The program exits with 2 if it can't start, or can't go on watching.

## Station files

Each `.txt` file in the project, at any depth, is a station. A line has `bedding` or `joint`, a strike from 0 to 360 by the right-hand rule, and a dip from 0 to 90. `#` begins a comment.

A file with a mistake is called broken, and each of its bad lines is reported on standard error:

    north/s01.txt:2: the dip must be a number from 0 to 90

It keeps its earlier readings until it's mended, even across a restart or from one `--once` to the next. They follow the file if it's moved within the project during a watch.

## Domains

With `--domains`, each folder directly in the project is a domain, and the files directly in it make the domain `.`. The project and each domain get a mean bedding, a fold axis and joint sets, where their poles show them. None of those depends on `--radius`. This example has the two limbs of a fold:

    mkdir -p fold/east fold/west
    printf 'bedding 330 %s\n' 43 45 47 > fold/east/s01.txt
    printf 'joint 090 %s\n' 78 79 80 81 82 > fold/east/s02.txt
    printf 'bedding 210 %s\n' 43 45 47 > fold/west/s03.txt
    out/stereonet fold --out fold-net --domains --once

It prints:

    3 stations, 6 bedding poles, 5 joint poles
      fold axis 27 toward 000
      joint set 090/80, 5 poles
    east: 2 stations, 3 bedding poles, 5 joint poles
      mean bedding 330/45
      joint set 090/80, 5 poles
    west: 1 station, 3 bedding poles, 0 joint poles
      mean bedding 210/45

A watch prints only the first line. Either way, the page shows the results, with their marks on each domain's own nets, and grids.csv gains the columns `NAME bedding` and `NAME joints` for each domain. While there are over 50 domains, only the whole project is given. [NOTES.md](NOTES.md) has the rules for each result.

## The list of readings

With `--readings`, **net/readings.txt** lists every counted reading with its station, and is kept as current as grids.csv. For the first project above, run:

    out/stereonet mapping --out net --readings --once
    cat net/readings.txt

The list has the form of a station file, and counted alone it gives the project's grids:

    bedding 045 30  # north/s01.txt
    joint 120 85  # north/s01.txt

A line ends in `(earlier)` if it's kept for a file that's broken or can't be read.

Inside the project the list would be a station, and every reading would count twice, so keep copies of it elsewhere. For the same reason, `--readings` exits with 2 if the output folder is in the project, unless it's hidden, as `mapping/.net` is, or is in a hidden folder.

## Limits

- A link to a folder of stations is left out without a word.
- A broken file that's renamed while the program is off, or in its last half second, counts for nothing until it's mended. So does one whose folder is renamed then.
- Linux doesn't report every move, such as one into a folder that was made a moment ago. A broken file is then only recognized if it's unchanged, has kept its name, or was edited in place. So a typo that's saved by replacing the file, and is at once moved to a new folder under a new name, counts for nothing until it's mended.
- Since a file may be recognized by its name alone, a broken one that arrives from outside can get the readings of a namesake that has just left, even in place of its own station's.
- An output folder remembers one project. Another project gets nothing from its .last-good, and replaces it. A copy of a project is another project, even if its output folder is copied with it.
- A run without `--readings` leaves any old readings.txt as it is, so that list may be out of date.
- Moving thousands of folders into a new one can count too many for some seconds.
- In a very large project, edits wait while the project folder keeps being touched, though the page still looks live.

[NOTES.md](NOTES.md#limits) has some smaller ones.

## Speed

A million readings take about four seconds to count at the start, and about twelve if they're all changed or moved at once. Other edits wait meanwhile, and the last run's output stays until the first count is whole. A file that's emptied takes about two seconds to show.

These times are for 20,000 stations:

- With `--domains` and 50 domains, an edit shows in about half a second among a million readings, and in just over a second among five million. The page is then about 5 MB. With `--radius` too, an edit is as quick, but a whole count takes about half as long again.
- With `--readings`, an edit shows in just over half a second among a million readings. Among five million it takes about 1.2 s, or 1.7 s with `--domains` too, and the list is about 200 MB.

## What's proved

Stet's compiler proves the rules below for every input. They're about the readings that the program holds. That those are what the files say is only tested, and so is writing the counts out.

These are proved of the grids:

- However stations are added, replaced and removed, each count equals a recount, which is the number of poles of that kind that pass the angle test at that node.
- Adding a new station and then removing it leaves every count as it was.
- No count is negative.
- The grids that are saved use the circle that was made from the radius you asked for.
- The angle test counts a pole that's inside the circle's edge, and none that's outside, give or take 10⁻¹⁴ in the angle's cosine. That needs nodes and poles of length 1, which is proved for nodes. The prover can't follow a sine, so it's only tested for poles, as is the edge being at the radius.

These are proved of domains and their results:

- Each domain's grids are a recount of just its own stations, with the same circle. Unless there are over 50 domains, they add up to the project's at every node. Telling a station's domain from its path is only tested.
- At every radius, joint sets are searched for in the default circle's count of the joint poles. That they then come out the same is only tested.
- Each joint set has at least 5 poles and a tenth of the joint poles that were searched, and the largest comes first. A fold axis comes from at least 5 poles. Finding them is only tested.
- A level plane or an upright axis has direction 000, and an upright plane or a level axis has one under 180.

These are proved of edits and typos, for the watch and for `--once` alike:

- When a good file is counted, its readings replace that station's. A deleted file, or a link in its place, removes them. Neither changes another station.
- When a file is broken or can't be read, its station keeps its readings, unless the program decides that a move has given it others, or has taken them elsewhere. It can then be left with none. Those decisions are only tested, so it isn't proved that a typo never costs readings, or that a move never counts one twice.
- Only a file that has a problem, or that's due to be read again, can lose its readings to a move in that way.
- Each new problem that's counted is handed to the code that prints it. The printing is only tested.

These are proved of the files that it saves:

- A watch never takes its output to be current if a reading or a problem has changed since it was written. That it's soon written again, also if someone else removes or changes it, is only tested.
- The program chooses to remember just the readings that it counts, for each station that it has read and that no move has touched.
- It never saves grids.csv if remembering the readings has failed, and it saves them in a way that's meant to outlast a power cut. That the right readings reach the disk, and come back at the next start, is only tested.
- It only saves readings.txt with `--readings`, and only after checking that the list wouldn't be a station of this project. That the check answers rightly is only tested.
- The list is made from each station once, and from no other. A file's name can't add a line to it. Writing the lines is only tested.
- The program changes files only by making and locking a folder, and by saving files named .last-good, grids.csv, stereonet.html and readings.txt. That those are in the output folder is checked as it runs.

## What's only tested

Most tests run the whole program on a simulated disk, often with edits that are drawn at random. Fixed cases run on a real disk too, with up to 20,000 stations.

- **The geometry.** Tests check that poles point the right way, and that the counts agree with the true angle in degrees, on the circle's edge and across the rim too.
- **Following the files.** Two geologists make random edits, typos and moves at once, and the grids are compared with a plain recount. Random renumberings, and moves in a folder that can't be read, must never show a reading twice. Different files that look alike to the disk must each keep their own readings. In a folder that isn't watched yet, the random edits only save and move files, and fixed cases make, delete and rename them.
- **Restarts.** Random days of edits, shutdowns, kills and power cuts are compared with a plain model, and a count is failed at each of its file operations. A damaged .last-good and another project's must be noticed, and an older build's must still open.
- **The first count.** A run that starts during short saves must keep the station's readings. Every count, including a watch's first, must have the stations that nobody has touched, whatever happens around them.
- **The results.** Eigenvectors are checked against their definition, joint sets against a plain search, and each threshold and rounding at its edge. After random edits, the results must equal those of a fresh count in another order or at another radius, and each domain's must equal those of its files alone.
- **The domains.** Tests check which domains there are, their order and their summaries, and that a moved station is in its new one.
- **The list.** Lists of random names and numbers must read back as the same readings and give the same grids. After two geologists' edits, the lines, their order and their marks are compared with a plain model. A signal must leave the list in step with grids.csv, and a reader must never find it in part.
- **The output.** Tests read back the CSV, the page with its marks, and the messages. They check that the page is renewed, and is marked when the watch ends. They also check that a second copy is kept out of the output folder, and that a link there isn't followed.

No browser has drawn the page, or run the few lines of script that show its warning. Nobody has tried a network or FAT disk, or running out of Linux's watches.

## Working on it

Check a change with `stet prove --thorough` and then `stet test --thorough --scripts`. [NOTES.md](NOTES.md) has the rules that it has to keep.

Start reading at src/ledger.stet, which turns what's found on the disk into counts, with the help of src/moves/. src/watcher.stet decides when that's done, and src/publisher.stet turns a count into the output files. The tests of the whole program are in src/scenes/, by subject, and those on a real disk are in test/.
