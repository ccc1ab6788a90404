# Notes

## Open questions about the spec
- **How do reviewers give ranges?** SPEC.md doesn't say. They go on the command line or in a file of their own, since a reviewer shouldn't have to edit the source under review.
- **What is "self-contained"?** Taken to mean that the function calls nothing of its own and changes nothing outside itself. Any other function is reported as not analyzed, and its operations are unproven.
- **Which operations are marked?** SPEC.md names additions, conversions, divisions and indexes. Subtractions, multiplications, negations, remainders and shifts can go wrong in the same ways, so they're marked too.

## Rules that must always hold
1. A range never leaves out a value that can occur for the inputs that I declared.
2. Bounds are exact whole numbers. Nothing overflows or is rounded inside the checker.
3. An operation is called safe only when its entire range fits: it can't overflow, lose a value, divide by zero or index outside its array.
4. Nothing passes in silence. Code that the checker can't follow is reported, and so is a range of mine that it can't use.
5. Every loop settles, so I always get a report.
