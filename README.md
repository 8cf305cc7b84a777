# ulpcheck

Runs a half-float math kernel on all 65,536 inputs, and compares each result with a double-precision reference. It prints the worst error in units in the last place (ulp) and the input that caused it. Normal numbers, zeros, subnormals, infinities, NaNs and overflow each get a section with its own worst error and histogram.

An error is the number of half floats from the result to the correctly rounded value. A NaN in place of a number, or a number in place of a NaN, is a *NaN mismatch*, which is worse than any other error.

## Running it

    stet release -o out/ulpcheck
    out/ulpcheck list              # nine kernels, for exp, rsqrt and sigmoid
    out/ulpcheck check exp-half

The report begins like this:

    exp-half: exp on all 65,536 inputs

    Worst error: 716 ulp, in subnormals
      input      0xc908 (-10.0625)
      returned   0x0000 (0)
      expected   0x02cc (0.000042676926)
      reference  0.00004264928706969257

    normal: 35,431 inputs, worst 10 ulp
      input 0x4880 (9), returned 0x6fe0 (8064), expected 0x6fea (8104)
                  0 ulp  27,629  ################################
                  1 ulp   5,049  ######
                2-3 ulp   1,924  ###
                4-7 ulp     736  #
               8-15 ulp      93  #

To catch regressions, save a report, and compare a later one for the same function with it:

    out/ulpcheck check exp-single --save before.json
    out/ulpcheck check exp-half --save after.json
    out/ulpcheck compare before.json after.json

A saved report holds every result, so they're compared input by input. It takes about 400 KB, and a file over 16 MiB is refused. `compare` exits with 1 if any input got worse, and with 0 if none did. Any command exits with 2 for a wrong argument or a file that it can't use.

To check a kernel of your own, add it to src/kernels.stet, as a function from one half float to another. Take any bits from that input, since converting it to an F32 loses a NaN's sign and payload. A new function goes in src/reference.stet and test/model.py.

## What's proved
These hold for any results that a kernel returns or a saved report holds. "The right answer" is the double-precision reference, rounded to a half float.

**An error**
- It's 0 ulp exactly when the result has the bits of the right answer, or both are NaNs, whatever their payloads. It's a NaN mismatch exactly when just one is a NaN.
- Any other error is the number of steps through the half floats, in order of value, from one to the other. Zero is one value on the way, and infinity comes right after 65,504. A zero of the wrong sign is 1 ulp.

**A report**
- Each of the 65,536 patterns is measured once, and is counted in exactly one section, the one that NOTES.md gives. That's `normal` exactly when the input and its right answer are both normal numbers. Each is counted in the histogram bucket that its error falls in. Printing the histograms is only tested.
- The worst error, overall and in each section, is never below a measured one, and belongs to an input that was measured there.
- When `check` succeeds, it exits with 0, and has printed that worst error and each section's count and worst error, each with its input if the error is above 0. With `--save`, it has saved the same results to the file that was named, in a form that `compare` reads back unchanged. That it fits in 16 MiB is only tested.

**A comparison**
- Unless it meets trouble, `compare` prints "Regression" and exits with 1 if some input's error has grown from the first file to the second, and prints "No regression" and exits with 0 if none has.
- Each section's row has its worst error in each report, and the numbers of inputs whose error fell or grew, by any amount.
- It lists ten of the inputs that got worse, or all if there are fewer, each once and with the largest error first. None that it leaves out has a larger error, and it says how many those are.

**Trouble**
- A command line that's refused exits with 2, and so does help that can't be printed. Otherwise a command exits with 2 exactly when a file can't be read or saved, a file is refused as a report, the functions differ, or it can't print.
- `check` saves before it prints, so lost output never costs the file. No command changes a file in any other way.
- No command takes in more than 16 MiB of a file. That `compare` accepts that much is only tested.
- Reading a file, however damaged, can't crash. Nor can working out the text of a report or a comparison from the results, short of running out of memory.

## What's only tested
- That the rounded reference is the correctly rounded value. It's checked on every input of each function against a 50-digit model, in test/model.py.
- That no kernel crashes. Each is run on every input. If one did, `check` would stop without a report.
- That a kernel is handed each NaN with its own bits, which is tried on `exp-half`. What each kernel computes is only spot-checked.
- The rest of the text: the histograms, the returned, expected and reference values, setting a comparison's rows out as a table, the kernels' names, and `list`. So is how a half float is spelled, which is read back for every pattern.
- That of equal errors, the input with the lowest bits is the one that's printed. The model checks this, with the figures of all nine reports and of 90 comparisons.
- Which command lines and which damaged reports are refused, the help, and the messages for trouble.
- That `--save` leaves the old report or the new one, and never a part, after a crash, a failing disk or a second run at the same time.
