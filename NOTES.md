# Notes

## Open questions
- **What is a regression?** The spec doesn't say. Here it's any input whose error has grown, even if the kernel is better on the whole, since a summary can hide one input that broke. So going from `exp-half` to `exp-single` is a regression, with 46 inputs worse and 8,617 better. The alternative is to fail only if a section's worst error has grown.
- **Is a zero of the wrong sign an error?** Here it's 1 ulp, since it isn't the correctly rounded value.
- **Does an edge case mean the input or the answer?** Here it's either. A normal input whose right answer is subnormal is counted under subnormals. So exp's `zeros` section has the two zeros and 12,202 inputs that underflow. The alternative is a section for underflow.
- **Is a finite result in place of infinity a small error?** Here it's measured as if infinity came right after 65,504, so a kernel that returns 65,504 for exp(1000) is off by 1 ulp. The alternative is an error of its own, like a NaN mismatch.
- **Should `--save` write to a pipe?** Here a named pipe or `>(gzip)` is refused with 2, since a save replaces the file whole, though `compare` reads from one. `--save /dev/stdout` prints the JSON and then the report.

## Rules that must always hold
1. An error is 0 ulp exactly when the result is the correctly rounded value.
2. An expected NaN and a returned NaN agree, whatever their payloads. A NaN never agrees with a number.
3. Each of the 65,536 patterns is run, and is counted in exactly one section. No edge case is counted as normal.
4. The worst error reported is never below any measured error, and the input shown really has that error.
5. A comparison never passes if an input has got worse, and never fails if none has.

## Other rules
- An input that's a zero, an infinity or a NaN is counted in that section, whatever its answer.
- Any other input goes in the first of these that fits: nans if the right answer is a NaN, overflow if it rounds to infinity, subnormals if the input or the answer is subnormal, zeros if the answer rounds to zero, and otherwise normal. What the kernel returned never decides the section.
- The overall worst error covers the edge sections too. Of equal errors, the input with the lowest bit pattern is shown.
- A histogram's buckets double in width, and empty ones aren't printed.
- `check` exits with 0 however large the errors are.
- `--save` replaces the file if it exists. The file is JSON, with `kernel`, `function` and `results`, which has the bits of each result in the order of the inputs' bits.
- `compare` lists at most ten of the inputs that got worse, those with the largest errors now. Of equal errors, the lowest bit pattern comes first.
- An input counts as `better` if its error fell at all, even if it's still above 0.
- A command that can't print its output exits with 2, whatever its verdict would have been. `--save` has saved its file by then.
