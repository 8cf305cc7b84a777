# Reviews
The owner has since decided each case below. A number that may have been cut off and a lone CR in a comment are now refused, and two files that disagree are both named. The rest stay as they are, and README.md warns of them.

## 2027-01-07, at da294c7
**No bug found.** I tried the built program on:
- **Answers.** A 60-digit model, written for this review, agrees with the right answer for every input of all three functions. It also agrees on the worst error, the verdict, the saved results and the comparison for 90 runs with planted errors, each split into shuffled, overlapping shards. README.md's C example gives the verdict shown.
- **Text.** CRLF, comments that hold numbers, a byte order mark, signs, `xxxx`, NUL, hex-like words, a 16 MB line, and 19 damaged or reformatted saved reports. Limits at the worst error, just below it and out of range. File names with line breaks, quotes and bytes that aren't UTF-8.
- **Files.** Links, folders, named pipes, writers that take 200 s, closed streams, a file replaced or rewritten while it's read, two saves at once, and the program piped into itself.
- **Size.** 65,536 one-line files took 0.7 s, and 1,000 copies of a whole run took 5 s.

### For the owner to decide
These follow from rules in NOTES.md, so they aren't bugs, but each could hurt a user.

1. **A shard that's cut off inside its last number can pass a kernel that should fail.** Take a run of exp that's right but for `d000 0005`. Whole, it exits with 1 under `--limit 0`. Let a.txt end in `d000 000`, with no line break, and b.txt begin at `d001`. Then `measure exp a.txt b.txt --limit 0` prints "Every result is correctly rounded" and exits with 0. Only an overlap catches the cut. You chose to let a last line lack its line break; should it at least get a warning?
2. **A shard that dies usually gets the run refused, and the message may point at the good line.** C's stdio writes a log in blocks, typically of 4,096 bytes. I cut a `%04x %04x` log after one to five such blocks, and gave it with a restarted shard that overlaps it. Four of the five were refused. Two of those messages name only the restarted shard, as in `"again": line 311: input 0x0199 has 0x3c00, but 0x0003 in an earlier file`. Someone who deletes that line keeps the cut result. This bears on the open question in NOTES.md. Should the message name the other file too?
3. **A limit can let through infinity for a finite answer.** Take a run of exp that's right but for `498b 7c00`, which is Infinity for 65,248. That's 9 ulp, so `--limit normal=10` exits with 0. README.md warns only of the reverse, which `overflow=0` catches. This one is in `normal`, and only a tighter limit on that whole section catches it.

## 2027-01-07, a second review, at cb02495
**No bug found.** I looked where the review above didn't:
- **The release build.** It's built as README.md says. All nine kernels agree on every input with a Python model of their arithmetic. So does the text of 150 reports, with its histograms and printed values, and so do the figures and listed inputs of 147 comparisons.
- **The command line.** Options in any place, repeated, misspelled or with their value left out, `--`, files named `-`, `-1` and `help`, and 24 odd limits. No mistake made it drop a limit without saying so.
- **Streams and saving.** Standard input as a terminal, a socket, a non-blocking pipe and a file that's partly read. `--save` to descriptors, through links and under a limit on file size. 600 saves that were sent a signal each left the old report or the new one.
- **Size.** 11 hostile reports of up to 16 MiB took under 0.1 s each. 16,384 shards in folders of their own, or behind links, took 1 s at most.
- **Extending it.** In a copy, a new kernel and a new function both work, and older reports still compare. A new function also needs `stet accept`, which README.md leaves out, but the failed release says so.

### For the owner to decide
These too follow from rules in NOTES.md. Each run is of exp, and is right but for the line that's given.

1. **`subnormals=any` excuses more than flushing tiny results to zero.** That section also has the 2,046 subnormal inputs, whose answer is 1. With `0001 0000`, which is 0 in place of 1, `--limit subnormals=any` prints "Within the limits" and exits with 0. Should subnormal inputs and subnormal answers have separate limits?
2. **`compare` sees only an error's size, so a result can turn negative or infinite and pass.** Going from `cd00 0001` to `cd00 8001` makes exp(-20) negative, and going from `498b 7bee` to `498b 7c00` turns 64,960 into Infinity. Both print "No regression" and exit with 0, since the errors stay at 1 and 9 ulp. Should a new wrong sign or a new infinity count as worse?
3. **A refused run leaves the last run's saved report in place.** With an after.json from a good run, I gave `measure` two of four shards and `--save after.json`. It exited with 2, and `compare before.json after.json` then printed "No regression" and exited with 0. Only a script that ignores the 2 is misled.
4. **A comment can hide damage to a log.** If a log that's cut at `3fff 47` is joined by `cat` to one that begins `# shard 2`, the line is `3fff 47# shard 2`, and 0x0047 is measured without a warning. A warning about a missing last line break, as the review above asks, wouldn't catch that. And a shard that begins with a comment and ends its lines in CR alone is one long comment. It counts as empty, so its `bc00 7e00` was ignored when other files covered the run. Should a file with no results get a warning?
