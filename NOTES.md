# Notes

## Open questions
SPEC.md is silent on these. Each has the answer that the program gives today.
- **What do the logs look like?** An entry begins at a line with a timestamp, and takes in the lines
  after it that have none.
- **What is a clock correction?** A fixed shift, for a whole log or for a range of its lines. A clock
  that drifts has to be corrected in steps.
- **What is "source position" across logs?** The log's place on the command line, and then the line.
- **When does a clock "seem to have jumped"?** When corrected time takes a large step that isn't soon
  undone. A long silence looks the same as a jump forward, and is noted too.

## Rules that must always hold
1. Every entry of my logs is in the timeline exactly once.
2. The timeline is in order of corrected time, and then of source position.
3. An entry's text is unchanged, and a multiline entry stays in one piece.
4. A log that's already in order of corrected time spills nothing.
5. An entry is spilled only if it strays further than its log's window reaches.
6. The windows together are never given more memory than I allowed.
7. How much memory I allow never changes the timeline.
