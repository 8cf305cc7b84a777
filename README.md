# ulpcheck

ulpcheck tells you exactly how wrong a half-float math kernel can be. It takes the kernel's result for each of the 65,536 inputs, and compares it with the right answer, which is a double-precision reference rounded to a half float. It prints the worst error and the input that caused it. Normal numbers, zeros, subnormals, infinities, NaNs and overflow each get a section of their own, so a bad edge case can't hide.

An error is counted in units in the last place (ulp), which are the steps through the half floats from the result to the right answer. Infinity is one step after 65,504, and a zero of the wrong sign is 1 ulp. A NaN in place of a number, or the reverse, is a *NaN mismatch*, which is worse than any other error.

## Checking a kernel
Build the program, list its nine kernels for `exp`, `rsqrt` and `sigmoid`, and check one:

    stet release -o out/ulpcheck
    out/ulpcheck list
    out/ulpcheck check exp-half

The report begins like this:

    exp-half: exp on all 65,536 inputs

    Worst error: 716 ulp, in subnormals
      input      0xc908 (-10.0625)
      returned   0x0000 (0)
      expected   0x02cc (0.000042676926)
      reference  0.00004264928706969257

    normal: 35,431 inputs, worst 10 ulp
      input 0x4880 (9), returned 0x6fe0 (8064), expected 0x6fea (8104)
                  0 ulp  27,629  ################################
                  1 ulp   5,049  ######
                2-3 ulp   1,924  ###
                4-7 ulp     736  #
               8-15 ulp      93  #

A command exits with 0 however large the errors are, unless you give it limits or compare two reports. It exits with 2 for a wrong argument, or a file that it can't use. It refuses any file, or standard input, that's over 16 MiB.

## Measuring your own kernel
A kernel in C, on a GPU or in hardware only has to write out its 65,536 results. Save this as dump.c:

    #include <math.h>
    #include <stdint.h>
    #include <stdio.h>
    #include <string.h>

    _Float16 my_exp(_Float16 x) { return expf(x); }  // Your kernel goes here.

    int main(void) {
      for (unsigned input = 0; input <= 0xffff; input++) {
        uint16_t bits = input;
        _Float16 x;
        memcpy(&x, &bits, 2);
        _Float16 y = my_exp(x);
        memcpy(&bits, &y, 2);
        printf("%04x %04x\n", input, bits);
      }
    }

Run it, and hold its results to limits:

    cc dump.c -lm -o dump
    ./dump > results.txt
    out/ulpcheck measure exp results.txt --name my_exp --limit normal=1,subnormals=1

That prints the report that `check` would, and then the verdict:

    Limits
      normal: at most 1 ulp, 0 over
      zeros: at most 0 ulp, 0 over
      subnormals: at most 1 ulp, 0 over
      infinities: at most 0 ulp, 0 over
      nans: at most 0 ulp, 0 over
      overflow: at most 0 ulp, 0 over
    Within the limits.

If any input is over its limit, the command exits with 1, which can fail a build.

### The file
Give `-` to read standard input. A file that breaks these rules is refused, with its first bad line, its missing inputs or its wrong size.
- Either every line is `INPUT RESULT`, in any order, or every line is `RESULT`, in order from input 0x0000. Each input needs exactly one result.
- A number is one to four hex digits, with an optional `0x`. Blank lines are skipped, and `#` or `//` begins a comment.
- Lines end in LF or CRLF, which the last may lack. Any other CR makes a bad line, even in a comment.
- A number of fewer than four digits, not counting `0x`, needs a space, a tab or a line break after it, since otherwise it may have been cut off. If a log died in its last line, delete that line. Don't just add a line break, as an editor may, or the cut number will be measured as it stands.
- With `--raw`, the file is instead exactly 131,072 bytes, with the results in order, low byte first.

### Limits
`--limit` works for `check` too. Between commas, it takes `SECTION=N` for one section, and a bare `N` for all that aren't named. N is 0 to 65535 ulp, or `any`. A section that no item covers is held to 0, and only `any` allows a NaN mismatch.

A limit can let through more than you meant:
- Returning 65,504 in place of infinity is only 1 ulp, even for exp(1000). To catch it, write `--limit 1,overflow=0`. For exp(Infinity) and rsqrt(0), add `infinities=0` and `zeros=0`.
- Infinity in place of a finite answer is counted in steps too. Infinity for 65,248 is 9 ulp, which passes `normal=10`.
- `subnormals=any` also excuses subnormal inputs, so exp could return 0 for one in place of 1. `subnormals=1023` is the tighter way to allow flushing tiny results to zero.

### A run that was split
If a run was split into shards, give `measure` all of their logs, as in `measure exp part1.txt part2.txt part3.txt`. It reads them in that order, and prints one report for `part1.txt and 2 more`.
- Give the logs separately, since joining them with `cat` can hide a cut. A cut comment swallows the next log's first line, and a cut `3f` joined to `0 3c00` reads as input 0x3f0.
- Every line with a number has to be `INPUT RESULT`. A file may have any of the inputs, or none, but each input has to be in some file. Only one file may be `-`, and `--raw` takes only one file.
- Files may overlap, but have to give an input the same bits, even for a NaN. Otherwise the message gives the later line and the first to have that input, since either may be the wrong one.
- Within one file, a repeated input is still a bad line, so give a restarted shard a new log.

## Catching regressions
`check` and `measure` can save a report, even one that's over its limits. `compare` takes two for the same function:

    out/ulpcheck check exp-single --save before.json
    out/ulpcheck check exp-half --save after.json
    out/ulpcheck compare before.json after.json

If any input got worse, even though the kernel is better on the whole, it exits with 1 and lists up to ten with the largest errors.
- `compare` goes only by an error's size. A result that turns negative or infinite is "No regression" if it's no more steps from the right answer than before.
- A refused run leaves an older saved report in place. So a script has to stop at exit code 2, or it may compare the last run's report.

## Adding a kernel or a function
Add a kernel to src/kernels.stet, as a function from one half float to another. Take any bits from that input, since converting it to an F32 loses a NaN's sign and payload.

A new function goes in src/reference.stet and test/model.py. Saved reports name their function, so then run `stet accept`, and commit what it writes. NOTES.md has the rules that a change must keep.

## What's proved
These hold for any results that a kernel returns or a file holds. What they say of a command holds unless it stops with 2, for one of the reasons under "Trouble".
- **Errors.** An error is 0 ulp exactly when the result is the right answer, or both are NaNs. Any other error is as the top of this page says.
- **Reports.** Each input is counted once, in its own section. The worst error that's printed, overall and for each section, belongs to a real input, and no input there has a larger one.
- **Files.** Once files have been read, their results are accepted exactly when their contents follow the rules above, and none is guessed, dropped or shifted. Text is otherwise refused at its first bad line, or else with the right count of missing inputs and the lowest of them.
- **Cut and split logs.** A good log that's cut off at any byte is refused, or gives only results that the whole log has. However a good file of pairs is split just after its line breaks, the parts give the results of the whole.
- **Limits.** With limits, a command exits with 1 if some input is over its section's limit, and with 0 if none is.
- **Comparisons.** `compare` exits with 1 if some input's error has grown, and with 0 if none has. Of the inputs that got worse, none that it leaves out has a larger error than one that it lists.
- **Saving.** `--save` saves the results that were measured, in a form that `compare` reads back unchanged. No command changes any other file.
- **Trouble.** A command exits with 2 exactly when its arguments or its input are refused, or it can't read, save or print. If its limits or its results are refused, it saves and reports nothing. Parsing a damaged log or report can't crash.

## What's only tested
- The right answer is the correctly rounded value. test/model.py checks every input of each function against a 50-digit model, and also checks whole reports, verdicts and comparisons.
- No built-in kernel crashes on any input, and a kernel is handed each NaN with its own bits. What each kernel computes is only spot-checked.
- The command line is read rightly, including the text of a `--limit`, and a damaged report is refused.
- The rest of the text is right. That includes the histograms, the printed values, which of two equal errors is shown, the help, and the wording, names and numbers in messages.
- A file of exactly 16 MiB is accepted, and a saved report fits in that.
- `--save` leaves the old report or the new one, and never a part, after a crash, a failing disk or a second run at the same time.
