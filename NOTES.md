# Notes

## Open questions
- **What is a regression?** The spec doesn't say. Here it's any input whose error has grown, even if the kernel is better on the whole, since a summary can hide one input that broke.
- **Is a zero of the wrong sign an error?** Here it's 1 ulp, since it isn't the correctly rounded value.
- **Does an edge case mean the input or the answer?** Here it's either. A normal input whose right answer is subnormal is counted under subnormals.

## Rules that must always hold
1. An error is 0 ulp exactly when the result is the correctly rounded value.
2. An expected NaN and a returned NaN agree, whatever their payloads. A NaN never agrees with a number.
3. Each of the 65,536 patterns is run, and is counted in exactly one section. No edge case is counted as normal.
4. The worst error reported is never below any measured error, and the input shown really has that error.
5. A comparison never passes if an input has got worse, and never fails if none has.
