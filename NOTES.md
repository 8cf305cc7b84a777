# Notes

## Open questions
None.

## Rules that must always hold
1. An error is 0 ulp exactly when the result is the correctly rounded value.
2. An expected NaN and a returned NaN agree, whatever their payloads. A NaN never agrees with a number.
3. Each of the 65,536 patterns is run, and is counted in exactly one section. No edge case is counted as normal.
4. The worst error reported is never below any measured error, and the input shown really has that error.
5. A comparison never passes if an input has got worse, and never fails if none has.
6. A report comes only from a file, or several together, that give each of the 65,536 inputs exactly one result, and measures just those results. None is guessed, dropped or shifted.
7. The same results get the same report, but for the name, however they arrive. So however a good file of pairs is split just after its line breaks, the parts get the report of the whole.
8. With limits, a command exits with 0 only if no input is over, and with 1 only if one is.
9. A good log that's cut off at any byte is either refused, or gives only results that the whole log gave.

## Other rules
- A zero of the wrong sign is 1 ulp, since it isn't the correctly rounded value.
- Infinity comes right after 65,504, so a kernel that returns 65,504 for exp(1000) is off by 1 ulp.
- An input that's a zero, an infinity or a NaN is counted in that section, whatever its answer.
- Any other input goes in the first of these that fits: nans if the right answer is a NaN, overflow if it rounds to infinity, subnormals if the input or the answer is subnormal, zeros if the answer rounds to zero, and otherwise normal. What the kernel returned never decides the section.
- Underflow has no section of its own. So exp's `zeros` has the two zeros and 12,202 inputs that underflow.
- The overall worst error covers the edge sections too. Of equal errors, the input with the lowest bit pattern is shown.
- A histogram's buckets double in width, and empty ones aren't printed.
- Without `--limit`, `check` and `measure` exit with 0 however large the errors are.
- `--save` replaces the file if it exists, even one that's being measured. The file is JSON, with `kernel`, `function` and `results`, which has the bits of each result in the order of the inputs' bits.
- `--save` refuses a named pipe or `>(gzip)` with 2, since a save replaces the file whole. `--save /dev/stdout` prints the JSON and then the report.
- A regression is any input whose error has grown, even if the kernel is better on the whole. So going from `exp-half` to `exp-single` is one, with 46 inputs worse and 8,617 better.
- `compare` lists at most ten of the inputs that got worse, those with the largest errors now. Of equal errors, the lowest bit pattern comes first.
- An input counts as `better` if its error fell at all, even if it's still above 0.
- A text file or a saved report that's too large gets the message `"NAME": it's over 16 MiB`. Every message that quotes standard input's name calls it `"stdin"`. A path such as /dev/stdin is quoted as typed.
- A command that can't print its output exits with 2, whatever its verdict would have been. `--save` has saved its file by then.

### Measuring a file
- A kernel's name is `--name`, or else FILE as typed, or `stdin` for `-`. It's saved as it is, and printed with U+FFFD in place of each control character.
- A number is one to four hex digits, with an optional `0x`, in either case. Only spaces and tabs separate or surround numbers. `#` or `//` begins a comment, which may hold any bytes but a stray CR.
- Lines end in LF or CRLF, which the last may lack. Any other CR makes a bad line, even in a comment or as the last byte. So does a byte order mark outside a comment.
- A number of fewer than four digits, not counting `0x`, has to be followed by a space, a tab or a line break. Otherwise its line is bad, and the message says that it may have been cut off. That goes ahead of any other complaint about the line, unless it has a third number, a stray character or a word that's no number, such as a bare `0x`.
- Either every line with a number is `RESULT`, in order from input 0x0000, or every one is `INPUT RESULT`, in any order. The first decides which.
- A repeated input is a bad line, even with the same result, and so is a 65,537th result. The message gives the first bad line, counting every line from 1. Failing that, it says how many inputs are missing, and the lowest.
- A raw file is exactly 131,072 bytes, low byte first. The message for another size gives both, or says that the file is over 16 MiB.
- A file or standard input that's refused, or is over 16 MiB, exits with 2, with no report printed or saved.

### Measuring several files
- Each is read by the rules for lines above, but every line with a number is `INPUT RESULT`. A file may have any of the inputs, or none, and may be named twice.
- An input that's in several files, with the same bits for its result, is counted once. Within one file, a repeated input is still a bad line.
- Files that give one input different bits are refused, even for two NaNs. The later line is the bad one, and the message also gives the first file that has that input, with its line.
- Files are read in the order given, and each may have 16 MiB. The message names the file that has the first bad line or can't be read, and counts from that file's first line. Failing that, it says how many inputs are in no file, and the lowest. These exit with 2, with no report printed or saved.
- The kernel's name is `--name`, or else the first file's and the number of others, as in `part1.txt and 3 more` or `stdin and 1,023 more`.
- A second `-`, or `--raw` with several files, exits with 2 before anything is read.

### Limits
- `--limit` has items between commas, in any order: `SECTION=N`, and a bare `N` for the sections that aren't named. A section that no item covers is held to 0.
- N is `any`, or decimal digits for 0 to 65535. Leading zeros are allowed, and signs, spaces and capitals aren't.
- An input is over if its error exceeds its section's limit. A NaN mismatch exceeds every number, and only `any` allows it.
- An unknown or repeated section, two bare items, an empty item, a bad N or a second `--limit` exits with 2, before anything is read, printed or saved. Of any other option that's repeated, the last counts.
- `--save` saves whether or not an input is over, and limits aren't saved.
