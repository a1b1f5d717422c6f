# Reviews

## 2027-01-07, of d5325b4
Two bugs, both seen in the built program on ext4.

### 1. A typo costs a station its readings when another station is unpacked
    mkdir z
    echo 'bedding 010 30' > z/s01.txt
    echo 'bedding 020 30' > z/s02.txt
    touch -d '2027-01-06 18:00' z/*      # one time for all, as git archive gives
    (cd z; zip -q ../day.zip *)
    unzip -q day.zip s01.txt -d p
    stereonet p --out net --once
    sed -i 's/ 30/ 3o/' p/s01.txt        # a typo, saved by replacing the file
    unzip -q day.zip s02.txt -d p
    stereonet p --out net --once

**Right:** `2 stations, 2 bedding poles, 0 joint poles, 1 file needs attention`. By SPEC.md and rule 5 in NOTES.md, s01.txt keeps `bedding 010 30`. Nothing was moved, and s02.txt has other readings, so it isn't s01.txt's last good version turning up again.

**Got:** `1 station, 1 bedding pole, 0 joint poles, 1 file needs attention`, in 3 tries of 3. The typo is reported, but s01.txt's pole is gone, and the page says "Nothing from it is counted". Under the watch it was the same in 3 of 3, with the output on another disk and no pause before the second unzip.

In each failure the two files had the same size and time, and `ls -i` showed s02.txt with the inode that s01.txt had before the typo. When it got another inode, or was touched, the answer was right.

### 2. Moving many station folders into a new folder counts them twice for some seconds
Watch a project of good stations with a folder each, `p/s00000/readings.txt` and so on, with one bedding reading in each. After the first count:

    mkdir p/2026; mv p/s* p/2026/

**Right:** no count has more stations or poles than the project does. Rule 7 says that moving files never counts a reading twice, and this is neither of its accepted exceptions.

**Got:** inflated counts were saved and printed, with no warning, in 3 tries of 3 at each of these sizes:

| Stations | Highest count in any try | Too high for about |
|-|-|-|
| 3,000 | 3,955 | 0.7 s |
| 6,000 | 10,323 | 3 s |
| 20,000 | 38,205 | 11 s |

The count was right in the end each time. It was never too high with 1,000 folders, with a `p/2026` that was there from the start, or with 20,000 plain files.

### For the owner to decide
README.md or NOTES.md names each of these gaps. I tried them, and they could hurt.

A wrong net, with no warning of it:
- A link to a folder of stations, such as `p/south -> ../ext`, is left out, and `--once` exits with 0. A link with a station's name is reported. Should this be too?
- A readings.txt inside the project counts its readings again. Nobody has to copy it there: `stereonet p/north --out p/net --readings` is allowed, and a count of `p` then has north twice. So is `mv net p/net` during a watch, which doubles everything.
- With `--radius 21` or `25`, 100 joints that are all `120 60` give no joint set. With 20 they give one.
- A file that's cut short in a number counts as it stands, so `bedding 045 30` became `bedding 045 03` in the list.
- A file that got a line every 5 ms wasn't counted again in 14 s, until it paused. An edit through a hard link outside the project waited for the minute's reread.
- A run without `--readings` leaves an old list beside new grids.

A broken file's earlier readings are lost for good, though its typo is still reported, when:
- it's renamed to `a.txt.off`, or its folder to `.north`, and is renamed back a second later. NOTES.md says that the readings follow a rename within the project, and doesn't plainly except this.
- it or its folder is renamed while the program is off, or just before it's stopped.
- one run with the same `--out` names another folder by mistake, such as `p/north` for `p`. Nothing says that .last-good was replaced.
- the project is copied with its hidden output folder, as to a new laptop. The copy has none of them.
- the save that brings the typo leaves the file empty for 5 s.
- the typo is saved by replacing the file, which is at once moved to a new folder under a new name.

The two exceptions to rule 7 that the owner has accepted both happen as NOTES.md says.

A stray .txt file of 10 million lines, such as a point cloud, wrote 490 MB to standard error, and held up an edit and the page's renewal for 15 s. Should the messages for one file have a limit?

### Also tried, with nothing wrong
- 150 drawn sets of readings, with many ties and level or upright planes, against a separate count of the grids, mean bedding, fold axis and joint sets.
- 300 drawn watches on a real disk, each with eight rounds of typos, saves, moves, swaps and folder renames, and some restarts and kills. Each round's list settled to that of a plain model.
- Every byte as a line and as a separator, numbers of 400 digits, names with line breaks, markup and bytes that aren't UTF-8, and odd file times, through the list and a restart.
- Output folders in the project under many spellings and through links, the radius's limits, a .last-good cut short, `nohup`, and saves by vim and git.
- A million readings in 20,000 stations with both options. The list gave the same grids, and so did a restart with every file broken.

Not tried: files that can't be read, since the review ran as root, other kinds of disk, and the page in a browser.
