# Reviews

## 2027-01-07, of d5325b4
Two bugs, both seen in the built program on ext4.

### 1. A typo costs a station its readings when another station is unpacked
    mkdir z
    echo 'bedding 010 30' > z/s01.txt
    echo 'bedding 020 30' > z/s02.txt
    touch -d '2027-01-06 18:00' z/*      # one time for all, as git archive gives
    (cd z; zip -q ../day.zip *)
    unzip -q day.zip s01.txt -d p
    stereonet p --out net --once
    sed -i 's/ 30/ 3o/' p/s01.txt        # a typo, saved by replacing the file
    unzip -q day.zip s02.txt -d p
    stereonet p --out net --once

**Right:** `2 stations, 2 bedding poles, 0 joint poles, 1 file needs attention`. By SPEC.md and rule 5 in NOTES.md, s01.txt keeps `bedding 010 30`. Nothing was moved, and s02.txt has other readings, so it isn't s01.txt's last good version turning up again.

**Got:** `1 station, 1 bedding pole, 0 joint poles, 1 file needs attention`, in 3 tries of 3. The typo is reported, but s01.txt's pole is gone, and the page says "Nothing from it is counted". Under the watch it was the same in 3 of 3, with the output on another disk and no pause before the second unzip.

In each failure the two files had the same size and time, and `ls -i` showed s02.txt with the inode that s01.txt had before the typo. When it got another inode, or was touched, the answer was right.

### 2. Moving many station folders into a new folder counts them twice for some seconds
Watch a project of good stations with a folder each, `p/s00000/readings.txt` and so on, with one bedding reading in each. After the first count:

    mkdir p/2026; mv p/s* p/2026/

**Right:** no count has more stations or poles than the project does. Rule 7 says that moving files never counts a reading twice, and this is neither of its accepted exceptions.

**Got:** inflated counts were saved and printed, with no warning, in 3 tries of 3 at each of these sizes:

| Stations | Highest count in any try | Too high for about |
|-|-|-|
| 3,000 | 3,955 | 0.7 s |
| 6,000 | 10,323 | 3 s |
| 20,000 | 38,205 | 11 s |

The count was right in the end each time. It was never too high with 1,000 folders, with a `p/2026` that was there from the start, or with 20,000 plain files.

### For the owner to decide
README.md or NOTES.md names each of these gaps. I tried them, and they could hurt.

A wrong net, with no warning of it:
- A link to a folder of stations, such as `p/south -> ../ext`, is left out, and `--once` exits with 0. A link with a station's name is reported. Should this be too?
- A readings.txt inside the project counts its readings again. Nobody has to copy it there: `stereonet p/north --out p/net --readings` is allowed, and a count of `p` then has north twice. So is `mv net p/net` during a watch, which doubles everything.
- With `--radius 21` or `25`, 100 joints that are all `120 60` give no joint set. With 20 they give one.
- A file that's cut short in a number counts as it stands, so `bedding 045 30` became `bedding 045 03` in the list.
- A file that got a line every 5 ms wasn't counted again in 14 s, until it paused. An edit through a hard link outside the project waited for the minute's reread.
- A run without `--readings` leaves an old list beside new grids.

A broken file's earlier readings are lost for good, though its typo is still reported, when:
- it's renamed to `a.txt.off`, or its folder to `.north`, and is renamed back a second later. NOTES.md says that the readings follow a rename within the project, and doesn't plainly except this.
- it or its folder is renamed while the program is off, or just before it's stopped.
- one run with the same `--out` names another folder by mistake, such as `p/north` for `p`. Nothing says that .last-good was replaced.
- the project is copied with its hidden output folder, as to a new laptop. The copy has none of them.
- the save that brings the typo leaves the file empty for 5 s.
- the typo is saved by replacing the file, which is at once moved to a new folder under a new name.

The two exceptions to rule 7 that the owner has accepted both happen as NOTES.md says.

A stray .txt file of 10 million lines, such as a point cloud, wrote 490 MB to standard error, and held up an edit and the page's renewal for 15 s. Should the messages for one file have a limit?

### Also tried, with nothing wrong
- 150 drawn sets of readings, with many ties and level or upright planes, against a separate count of the grids, mean bedding, fold axis and joint sets.
- 300 drawn watches on a real disk, each with eight rounds of typos, saves, moves, swaps and folder renames, and some restarts and kills. Each round's list settled to that of a plain model.
- Every byte as a line and as a separator, numbers of 400 digits, names with line breaks, markup and bytes that aren't UTF-8, and odd file times, through the list and a restart.
- Output folders in the project under many spellings and through links, the radius's limits, a .last-good cut short, `nohup`, and saves by vim and git.
- A million readings in 20,000 stations with both options. The list gave the same grids, and so did a restart with every file broken.

Not tried: files that can't be read, since the review ran as root, other kinds of disk, and the page in a browser.

## 2027-01-07, of 85ceb02
The same code again, looking where the review above didn't. Five more bugs, all seen in the built program. `--readings` was on, to show what's counted.

### 1. A broken file is given the readings of a station that has left the project
With `bedding 010 30` in p/day1/s01.txt, and `joint 200 8o` in day2/s01.txt, watch `p` and run:

    cp -r day2 p/; mv p/day1 archive/

**Right:** `0 stations, 0 bedding poles, 0 joint poles, 1 file needs attention`, by rule 1. day1 has gone, and day2/s01.txt has never been good.

**Got:** `1 station, 1 bedding pole`, listed as `bedding 010 30  # day2/s01.txt (earlier)`. The page says "Its earlier readings are still counted", and the pole outlasts a restart.

A station can lose its own readings in the same way, against rule 5. With `bedding 010 30` in p/north/s01.txt, `bedding 030 30` in p/south/s01.txt, and `bedding 030 3o` in s01.txt:

    mkdir p/west; mv p/north/s01.txt archive/; mv s01.txt p/south/

south/s01.txt should keep `030 30`, but it got north's `010 30`.

Each failed in 6 tries of 6, on ext4 and tmpfs. The first also failed with 0.2 s between its commands, but not with 0.5 s, or in the other order. NOTES.md lets a name identify a file whose move wasn't reported, but these files came from outside, and the ones that they were taken for had left.

### 2. Renaming a station in a folder that can't be read counts it twice
With `bedding 010 30` in p/north/s01.txt, watch `p`. Then close the folder to the watcher, as another geologist might with `chmod 700`, and rename the file with the right to do so:

    chmod 0 p/north; sleep 1; mv p/north/s01.txt p/north/s02.txt

**Right:** `1 station, 1 bedding pole`, by rule 7. This is neither of its accepted exceptions.

**Got:** `2 stations, 2 bedding poles`, with the reading under both names, in 6 tries of 6. Each further rename adds a copy, and renaming a subfolder doubles all its stations. The copies outlast the minute's reread and a restart, and only go when the folder can be read again. A rename over a minute after the `chmod` made no copy.

To repeat this as root, run the watcher under `setpriv --bounding-set=-dac_override,-dac_read_search`, so that file modes apply to it.

### 3. `--once` during a save costs the station its readings
With `bedding 010 30` in p/s01.txt, counted once already:

    (sleep 0.2; echo 'bedding 010 3o') > p/s01.txt &     # a save that takes 0.2 s
    sleep 0.05; stereonet p --out net --once
    wait; stereonet p --out net --once

**Right:** the last run has `1 bedding pole`, by rule 5. NOTES.md says that a file that's found empty "only counts as that 2 s later, in case it's being saved", and doesn't except `--once`. A watch that's started at the same moment keeps the pole.

**Got:** `1 station, 0 bedding poles` from both runs, in 3 tries of 3. The first exits with 0, and the earlier readings are gone for good. It takes a slow save: about 650 runs during saves by `sed -i` and vim lost nothing.

### 4. In a large project, edits never show while the project folder keeps being touched
Watch 20,000 stations of 50 readings each. Start a loop that fetches new files, here with none to fetch, and then add a line to any station:

    while sleep 0.5; do cp -au inbox/. p/; done

**Right:** the edit shows in about a second, as README.md says. That station was written once and left alone.

**Got:** it didn't show until the loop ended, 38 to 79 s later, in 3 tries of 3. The page was renewed all the while as live, and nothing was printed. `touch p` every 0.3 s did the same. With the loop at 1 s or 2 s, edits showed in under a second.

### 5. Touching the project folder as the watch starts saves an empty net
Start a watch of 20,000 stations of 50 readings each, and 0.25 s later run `touch p`, or `cp -a inbox/. p/`.

**Right:** the first count has all 20,000 stations, by rule 1. No station file changed.

**Got:** `0 stations, 0 bedding poles, 0 joint poles` was printed and saved over the last run's output, with zeros in grids.csv and an empty list. The right count came about 6.5 s later. If the watch is stopped before then, the empty net stays, though .last-good is unharmed. `touch p` did it in 3 tries of 3, and in 3 of 3 with 5,000 stations, at 0.06 s and for 1.8 s.

### For the owner to decide
NOTES.md allows each of these, or leaves it unclear, and they could hurt.

A broken file's earlier readings are lost for good when:
- its folder is replaced by `mv p/north p/old; mv new p/north; rm -r p/old`, with no pause, and the new copy has the typo. They're kept if the old folder is put aside as `p/.old`, or outside the project. A file that's put aside as `s01.old.txt` and deleted loses them too.
- it's moved into a folder that the watch has never been able to read, or is renamed in one.

And:
- Swapping two folders in one step, just after a typo in the s01.txt of each, gives both files the first one's readings. The accepted exception to rule 7 only speaks of swapping files.
- Closing the project folder to the watcher even for a moment, as with `chmod -R 644 p; chmod -R u+X p`, ends the watch with 2. It does say why.
- Renaming a folder of 5,000 stations and at once running `sed -i` on them all saved a count of 351, which came right within about a second.

### Also tried, with nothing wrong
- Files and folders that can't be read, listed or entered, through renames, restarts and `--once`, and an output folder that can't be written for a while.
- Other ways to replace or swap a whole folder, a move by link and unlink, and a folder that takes a station's name.
- Renaming, removing and moving out 20,000 station folders. The longest wait for an edit was 9 s, and the page stayed fresh.
- `--once` while other files and folders come and go, a path of 6,000 bytes, closed or full standard streams, and odd arguments.
- The page's SVG for one project, read back by a separate script: every node's color on both nets, and the places of the fold axis and the joint sets.

Not tried: network and FAT disks, running out of watches, and the page in a browser, since there's none here.
