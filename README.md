# ulpcheck

Runs a half-float math kernel on all 65,536 inputs, and compares each result with a double-precision reference. It prints the worst error in units in the last place (ulp) and the input that caused it. Normal numbers, zeros, subnormals, infinities, NaNs and overflow each get a section with its own worst error and histogram.

An error is the number of half floats from the result to the correctly rounded value. A NaN in place of a number, or a number in place of a NaN, is a *NaN mismatch*, which is worse than any other error.

## Running it

    stet release -o out/ulpcheck
    out/ulpcheck list              # nine kernels, for exp, rsqrt and sigmoid
    out/ulpcheck check exp-half

The report begins like this:

    exp-half: exp on all 65,536 inputs

    Worst error: 716 ulp, in subnormals
      input      0xc908 (-10.0625)
      returned   0x0000 (0)
      expected   0x02cc (0.000042676926)
      reference  0.00004264928706969257

    normal: 35,431 inputs, worst 10 ulp
      input 0x4880 (9), returned 0x6fe0 (8064), expected 0x6fea (8104)
                  0 ulp  27,629  ################################
                  1 ulp   5,049  ######
                2-3 ulp   1,924  ###
                4-7 ulp     736  #
               8-15 ulp      93  #

To catch regressions, save a report, and compare a later one for the same function with it:

    out/ulpcheck check exp-single --save before.json
    out/ulpcheck check exp-half --save after.json
    out/ulpcheck compare before.json after.json

A saved report holds every result, so they're compared input by input. `compare` exits with 1 if any input got worse, and with 0 if none did. Any command exits with 2 for a wrong argument or a file that it can't use.

To check a kernel of your own, add it to src/kernels.stet. A new function goes in src/reference.stet and test/model.py.

## What's proved
- An error is 0 ulp exactly when the result has the bits of the rounded reference, or both are NaNs, whatever their payloads. It's a NaN mismatch exactly when just one is a NaN.
- Each of the 65,536 patterns is measured once, and is counted in exactly one section. That's `normal` exactly when the input and its right answer are both normal numbers. Each histogram adds up to its section's count.
- The worst error, overall and in each section, is never below a measured one, and belongs to an input that was measured there.
- A comparison finds a regression exactly when some input's error has grown, and is refused exactly when the functions differ.

## What's only tested
- That the rounded reference is the correctly rounded value. It's checked on every input of each function against a 50-digit model, in test/model.py.
- The size of an error above 0, which edge section an input goes in, the histograms' buckets, and the printed report. The same model checks these for every kernel.
- That no kernel crashes on any input.
- Reading a saved report, refusing a damaged one, the text of a comparison, and the exit codes.
