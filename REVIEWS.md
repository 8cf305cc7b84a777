# Reviews

## 2027-01-07, at da294c7
**No bug found.** I tried the built program on:
- **Answers.** A 60-digit model, written for this review, agrees with the right answer for every input of all three functions. It also agrees on the worst error, the verdict, the saved results and the comparison for 90 runs with planted errors, each split into shuffled, overlapping shards. README.md's C example gives the verdict shown.
- **Text.** CRLF, comments that hold numbers, a byte order mark, signs, `xxxx`, NUL, hex-like words, a 16 MB line, and 19 damaged or reformatted saved reports. Limits at the worst error, just below it and out of range. File names with line breaks, quotes and bytes that aren't UTF-8.
- **Files.** Links, folders, named pipes, writers that take 200 s, closed streams, a file replaced or rewritten while it's read, two saves at once, and the program piped into itself.
- **Size.** 65,536 one-line files took 0.7 s, and 1,000 copies of a whole run took 5 s.

### For the owner to decide
These follow from rules in NOTES.md, so they aren't bugs, but each could hurt a user.

1. **A shard that's cut off inside its last number can pass a kernel that should fail.** Take a run of exp that's right but for `d000 0005`. Whole, it exits with 1 under `--limit 0`. Let a.txt end in `d000 000`, with no line break, and b.txt begin at `d001`. Then `measure exp a.txt b.txt --limit 0` prints "Every result is correctly rounded" and exits with 0. Only an overlap catches the cut. You chose to let a last line lack its line break; should it at least get a warning?
2. **A shard that dies usually gets the run refused, and the message may point at the good line.** C's stdio writes a log in blocks, typically of 4,096 bytes. I cut a `%04x %04x` log after one to five such blocks, and gave it with a restarted shard that overlaps it. Four of the five were refused. Two of those messages name only the restarted shard, as in `"again": line 311: input 0x0199 has 0x3c00, but 0x0003 in an earlier file`. Someone who deletes that line keeps the cut result. This bears on the open question in NOTES.md. Should the message name the other file too?
3. **A limit can let through infinity for a finite answer.** Take a run of exp that's right but for `498b 7c00`, which is Infinity for 65,248. That's 9 ulp, so `--limit normal=10` exits with 0. README.md warns only of the reverse, which `overflow=0` catches. This one is in `normal`, and only a tighter limit on that whole section catches it.
