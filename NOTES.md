# Notes

## Open questions about the spec
- **What is "recent compression worsens"?** The input is cut into windows. Here it means that the
  last window took over a quarter more room than the best one since the machine filled. So a machine
  that filled up on noise, and then does badly but steadily on what follows, is never reset, though
  a new one would do better. The spec allows no reset without a worsening, so that's left as it is.
- **Which are the "usage thresholds"?** They're taken to be Cormack and Horspool's: how often the
  route being followed has been used, and how often its target has been reached by other routes.
  Both are read from the counts as they stand before the bit is counted.

## Rules that must always hold
1. I get my file back bit for bit, however many times the model was reset.
2. A state is cloned only when both usage thresholds are met.
3. Cloning neither makes nor loses a count: the two states add up to the one before.
4. The machine never outgrows its array, and goes on predicting and learning when it's full.
5. The machine is reset only when it's full and recent compression has worsened.
6. A damaged file is refused, and a failed run never spoils a file that I already had.
7. The report tells me what compressing really does, down to the byte.
