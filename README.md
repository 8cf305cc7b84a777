# ulpcheck

Runs a half-float math kernel on all 65,536 inputs, and compares each result with a double-precision reference. It prints the worst error in units in the last place (ulp) and the input that caused it. Normal numbers, zeros, subnormals, infinities, NaNs and overflow each get a section with its own worst error and histogram.

An error is the number of half floats from the result to the correctly rounded value. A NaN in place of a number, or a number in place of a NaN, is a *NaN mismatch*, which is worse than any other error.

## Running it

    stet release -o out/ulpcheck
    out/ulpcheck list              # nine kernels, for exp, rsqrt and sigmoid
    out/ulpcheck check exp-half

The report begins like this:

    exp-half: exp on all 65,536 inputs

    Worst error: 716 ulp, in subnormals
      input      0xc908 (-10.0625)
      returned   0x0000 (0)
      expected   0x02cc (0.000042676926)
      reference  0.00004264928706969257

    normal: 35,431 inputs, worst 10 ulp
      input 0x4880 (9), returned 0x6fe0 (8064), expected 0x6fea (8104)
                  0 ulp  27,629  ################################
                  1 ulp   5,049  ######
                2-3 ulp   1,924  ###
                4-7 ulp     736  #
               8-15 ulp      93  #

To catch regressions, save a report, and compare a later one for the same function with it:

    out/ulpcheck check exp-single --save before.json
    out/ulpcheck check exp-half --save after.json
    out/ulpcheck compare before.json after.json

A saved report holds every result, so they're compared input by input. It takes about 400 KB, and a file over 16 MiB is refused. `compare` exits with 1 if any input got worse, and with 0 if none did. Any command exits with 2 for a wrong argument or a file that it can't use.
- `compare` goes only by an error's size. A result that turns negative or infinite is "No regression" if it's no more steps from the right answer than before.
- A refused run leaves an older saved report in place. So a script has to stop at exit code 2, or it may compare the last run's report.

To build in another kernel, add it to src/kernels.stet, as a function from one half float to another. Take any bits from that input, since converting it to an F32 loses a NaN's sign and payload. A new function goes in src/reference.stet and test/model.py.

## Measuring your own kernel
A kernel in C, on a GPU or in hardware only has to write out its 65,536 results. Here's a test loop in C, dump.c:

    #include <math.h>
    #include <stdint.h>
    #include <stdio.h>
    #include <string.h>

    _Float16 my_exp(_Float16 x) { return expf(x); }  // Your kernel goes here.

    int main(void) {
      for (unsigned input = 0; input <= 0xffff; input++) {
        uint16_t bits = input;
        _Float16 x;
        memcpy(&x, &bits, 2);
        _Float16 y = my_exp(x);
        memcpy(&bits, &y, 2);
        printf("%04x %04x\n", input, bits);
      }
    }

Run it, and hold its results to limits. The function is `exp`, `rsqrt` or `sigmoid`.

    cc dump.c -lm -o dump
    ./dump > results.txt
    out/ulpcheck measure exp results.txt --name my_exp --limit normal=1,subnormals=1

That prints the report that `check` would, and then the verdict:

    Limits
      normal: at most 1 ulp, 0 over
      zeros: at most 0 ulp, 0 over
      subnormals: at most 1 ulp, 0 over
      infinities: at most 0 ulp, 0 over
      nans: at most 0 ulp, 0 over
      overflow: at most 0 ulp, 0 over
    Within the limits.

It exits with 0. If any input is over, the last line is like `Over the limits: 2 inputs.` and it exits with 1, which fails the build. `--save` saves either way, and `compare` takes that report like any other.

**The file** may be `-`, as in `./dump | out/ulpcheck measure exp -`, and may have up to 16 MiB.
- Either every line is `INPUT RESULT`, in any order, or every line is `RESULT`, in order from input 0x0000.
- A number is one to four hex digits, with an optional `0x`. Blank lines are skipped, and `#` or `//` begins a comment.
- Lines end in LF or CRLF. A CR that no LF follows makes a bad line, even in a comment.
- A number of fewer than four digits, not counting `0x`, needs a space, a tab or a line break after it, or else it may have been cut off. A last line that ends in four digits needs no line break. This can't catch a cut number that has since gained a space or a line break, as from an editor: that's measured as it stands.
- With `--raw`, the file is instead exactly 131,072 bytes: the results in order, low byte first.
- Anything else exits with 2, and the message gives the first bad line, the inputs that are missing, or a raw file's size.

**`--limit`** works for `check` too. It takes items between commas: `SECTION=N` for one section, and a bare `N` for all that aren't named. N is 0 to 65535 ulp, or `any`.
- A section that no item covers is held to 0.
- A NaN mismatch exceeds every number, and only `any` allows it.
- Returning 65,504 in place of infinity is only 1 ulp, even for exp(1000), so `--limit 1` lets it through. `overflow=0` catches it, as in `--limit 1,overflow=0`. For exp(Infinity) and rsqrt(0), which go by their inputs, that takes `infinities=0` and `zeros=0`.
- Infinity in place of a finite answer is counted in steps too, so a limit can let it through. Infinity for 65,248 is 9 ulp, which passes `normal=10`.
- `subnormals=any` also excuses subnormal inputs, so exp could return 0 for one in place of 1. `subnormals=1023` is the tighter way to allow flushing tiny results to zero.

## Measuring a run that was split
If a slow simulator's run is split into shards, give `measure` all of their logs:

    out/ulpcheck measure exp part1.txt part2.txt part3.txt part4.txt --limit normal=1 --save run.json

That prints one report, which is named after the first file unless there's a `--name`:

    part1.txt and 3 more: exp on all 65,536 inputs

- Every line with a number has to be `INPUT RESULT`. A file may have any of the inputs, or none, and up to 16 MiB. One file may be `-`, and `--raw` takes only a single file.
- Files may overlap, and an input that's in several is counted once. They have to give it the same bits, even for a NaN, since keeping either of two results could hide an error. Within one file, a repeated input is still a bad line, so give a restarted shard a new log.
- Files are read in the order given. The first bad line or unreadable file exits with 2, and so does an input that's in no file. No report is printed or saved, and the message is like one of these:

      ulpcheck: "part2.txt": line 4: input 0x4000 already has a result
      ulpcheck: "part1.txt": line 16385: the last number may have been cut off, since it has fewer than four digits and no space, tab or line break after it
      ulpcheck: "part2.txt": line 1: input 0x4000 has 0x4764, but 0x0047 in "part1.txt", line 16385
      ulpcheck: 16,367 inputs are in no file, and the lowest is 0x4001

  In the second, a shard died in the middle of its last line. Delete that line, and measure again. Don't just add a line break, or the cut number will count as a result, as it has in the third. That one gives both lines, since either may be the wrong one. If several earlier files have the input, it names the first.

## What's proved
These hold for any results that a kernel returns or a file holds. "The right answer" is the double-precision reference, rounded to a half float. A command prints, saves and exits as they say, unless it stops with 2 for one of the reasons under "Trouble".

Reading the command line, including `--raw` and the text of a `--limit`, is only tested. So are the messages for trouble, with the file names and numbers in them.

**An error**
- It's 0 ulp exactly when the result has the bits of the right answer, or both are NaNs, whatever their payloads. It's a NaN mismatch exactly when just one is a NaN.
- Any other error is the number of steps through the half floats, in order of value, from one to the other. Zero is one value on the way, and infinity comes right after 65,504. A zero of the wrong sign is 1 ulp.

**A report**
- Each of the 65,536 patterns is measured once, and is counted in exactly one section, the one that NOTES.md gives. That's `normal` exactly when the input and its right answer are both normal numbers. Each is counted in the histogram bucket that its error falls in. Printing the histograms is only tested.
- The worst error, overall and in each section, is never below a measured one, and belongs to an input that was measured there.
- `check` and `measure` print the overall worst error, and each section's count and worst error. A worst error above 0 comes with its input. Without `--limit`, they exit with 0.
- `--save` saves the same results to the file that was named, in a form that `compare` reads back unchanged.

**A file of results**

Here and under "Several files", a file is one that can be read and has at most 16 MiB.
- A single text file is accepted exactly when it gives each of the 65,536 inputs one result, and its lines are all `INPUT RESULT` or all `RESULT`, apart from comments and blank lines, with a blank or a line break after each short number, and an LF after each CR. Those are the results that are measured, each for its own input.
- Otherwise it's refused at its first bad line. If no line is bad, it's refused with the right number of missing inputs, and the lowest of them.
- A good text file that's cut off at any byte is either refused, or gives just the results of the whole file.
- A raw file is accepted exactly when it has 131,072 bytes, and each result is its two bytes, low byte first.
- The report, the verdict and the saved file depend on just the results, the function, the name and the limits, whether the results came from a built-in kernel, a file, several files or standard input.

**Several files**
- They're accepted exactly when every line is `INPUT RESULT`, a comment or blank, no file repeats an input, no two files give an input different results, and each of the 65,536 inputs is in some file. Those are the results that are measured, in whatever order the files come.
- However a good file of pairs is split just after its line breaks, the parts give the results of the whole.
- A good log that's cut off at any byte is either refused, or adds only results that the whole log has.
- Files are read in the order given, and none is read after one that's bad or can't be read. A bad file is refused at its first bad line. If none is bad but some inputs are in no file, the run is refused with the right number of those, and the lowest of them.

**Limits**
- Each section is held to its own `SECTION=N`, or else to the bare `N`, or else to 0, in whatever order the items come. A repeated section or two bare items are refused.
- An input is over exactly when its error is above its section's number, or is a NaN mismatch in a section that has a number.
- A command with limits prints the usual report, and each section's limit with how many inputs are over it. If any input is over, it prints "Over the limits" with their total, and exits with 1. If none is, it prints "Within the limits" and exits with 0.

**A comparison**
- If some input's error has grown from the first file to the second, `compare` prints "Regression" and exits with 1. If none has, it prints "No regression" and exits with 0.
- Each section's row has its worst error in each report, and the numbers of inputs whose error fell or grew, by any amount.
- It lists ten of the inputs that got worse, or all if there are fewer, each once and with the largest new error first. It says how many it left out, and none of those has a larger error.

**Trouble**
- A command line that's refused exits with 2, and so does help that can't be printed. Otherwise a command exits with 2 exactly when its limits are refused, a file or standard input can't be read, a file can't be saved, its input is refused as a report or as results, the functions differ, or it can't print.
- If its limits or its results are refused or can't be read, a command prints no report and saves nothing.
- `check` and `measure` save before they print, so lost output never costs the file. No command changes a file in any other way.
- No command takes in more than 16 MiB of a file or of standard input. That `compare` and `measure` accept that much, and that a saved report fits in it, is only tested.
- Parsing a saved report or a file of results, however damaged, can't crash. Nor can working out the text of a report, a verdict or a comparison from the results, short of running out of memory.

## What's only tested
- That the rounded reference is the correctly rounded value. It's checked on every input of each function against a 50-digit model, in test/model.py.
- That no kernel crashes. Each is run on every input. If one did, `check` would stop without a report.
- That a kernel is handed each NaN with its own bits, which is tried on `exp-half`. What each kernel computes is only spot-checked.
- The rest of the text: the histograms, the returned, expected and reference values, setting a comparison's rows out as a table, the kernels' names, and `list`. So is how a half float is spelled, which is read back for every pattern.
- That of equal errors, the input with the lowest bits is the one that's printed. The model checks this, with the figures of all nine reports and of 90 comparisons.
- The whole way from a file to a verdict. The model checks 108 lists of limits on raw files, 124 untidy or damaged text files, and 40 runs that are split with overlaps, gaps or damage.
- That a cut log is refused or unharmed when `cat` has joined it to a comment, which is tried on drawn logs.
- That two files that disagree are named with the right lines, which is tried on drawn files.
- Which command lines, such as one with a second `-`, which items of a `--limit` and which damaged reports are refused, the help, and the messages for trouble.
- That `--save` leaves the old report or the new one, and never a part, after a crash, a failing disk or a second run at the same time.
