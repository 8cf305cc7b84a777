# Notes

## Open questions
None.

## Rules that must always hold
1. An error is 0 ulp exactly when the result is the correctly rounded value.
2. An expected NaN and a returned NaN agree, whatever their payloads. A NaN never agrees with a number.
3. Each of the 65,536 patterns is run, and is counted in exactly one section. No edge case is counted as normal.
4. The worst error reported is never below any measured error, and the input shown really has that error.
5. A comparison never passes if an input has got worse, and never fails if none has.
6. A report comes only from a file, or several together, that give each of the 65,536 inputs exactly one result, and measures just those results. None is guessed, dropped or shifted.
7. The same results get the same report, but for the name, however they arrive. So however a good file of pairs is split just after its line breaks, the parts get the report of the whole.
8. With limits, a command exits with 0 only if no input is over, and with 1 only if one is.
9. A good log that's cut off at any byte is either refused, or gives only results that the whole log gave.

## Other rules
SPEC.md and README.md give the rest.

### Reports and comparisons
- An input that's a zero, an infinity or a NaN is counted in that section, whatever its answer. Any other goes in the first of these that fits: nans if the right answer is a NaN, overflow if it rounds to infinity, subnormals if the input or the answer is subnormal, zeros if the answer rounds to zero, and otherwise normal. So underflow is in `zeros`, and what the kernel returned never decides the section.
- The overall worst error covers the edge sections too.
- Of equal errors, the input with the lowest bit pattern comes first, in a report and in the list that `compare` prints.
- A histogram's buckets double in width, and empty ones aren't printed.
- An input counts as `better` if its error fell at all, even if it's still above 0.
- Without `--name`, a kernel is named after its first FILE as typed, or `stdin` for `-`. A name is saved as it is, and printed with U+FFFD in place of each control character.

### Saving
- A saved report is JSON, with `kernel`, `function` and `results`, which has the bits of each result in the order of the inputs' bits. Limits aren't saved.
- `--save` replaces the file whole, even one that's being measured. So it refuses a named pipe or `>(gzip)`. `--save /dev/stdout` prints the JSON and then the report.

### Lines of text
- Hex digits and `0x` may be in either case. Only spaces and tabs separate or surround numbers, so a byte order mark makes a bad line. A comment may hold any bytes but a stray CR.
- The first line with a number decides whether a single file has `RESULT` or `INPUT RESULT`. A 65,537th result is a bad line, and so is a repeated input, even with the same result.
- Lines are counted from 1 in each file, including blank lines and comments.
- A line with several faults is refused for the first of these: a stray character, a third number or a word that's no number, such as a bare `0x`; a number that may have been cut off; a CR in its comment; `RESULT` where `INPUT RESULT` is expected, or the reverse; a repeated input; and a clash with an earlier file.

### The command line and trouble
- A limit's N may have leading zeros, but no sign, space or capital. An unknown or repeated section, two bare items and an empty item are refused.
- A second `--limit` is refused. Of any other option that's repeated, the last counts. A FILE may be named twice.
- A command line and its limits are checked before anything is read. A command that's refused, for those or for its input, prints no report and saves nothing. One that can't print exits with 2 whatever its verdict, and has saved its file by then.
- Input that's too large gets the message `"NAME": it's over 16 MiB`, but with `--raw` the message gives the size that's expected, as for any other wrong size.
- A message that quotes standard input's name calls it `"stdin"`. A path such as /dev/stdin is quoted as typed.
