# Notes

## Open questions about the spec
None.

## Rules that must always hold
1. I get my file back bit for bit, however many times the model was reset. A range is exactly its
   bytes at those offsets, from a file or a pipe, on any number of cores.
2. A state is cloned only when both usage thresholds are met.
3. Cloning neither makes nor loses a count: the two states add up to the one before.
4. The machine never outgrows its array, and goes on predicting and learning when it's full.
5. The machine is reset only when it's full and recent compression has worsened.
6. `decompress` refuses a damaged file, even if a whole segment is missing, repeated, moved or from
   another file, and even if I ask for a range that the damage isn't in. Whatever my original holds,
   accidental damage passes only by a chance of about one in four billion, here or in a salvage. Old
   files have the limit in README.md.
7. Within README.md's limits, every byte that `salvage` gives and doesn't list as lost is my
   original's, in its place, even if my original itself holds compressed files. Overwritten bytes
   cost me only the segments that they touch.
8. My old files, with or without segments, still decompress, give ranges and salvage.
9. The report tells me what compressing really does, down to the byte.
10. The compressed file and the report are the same on any number of cores.
11. With segments and any window, several cores take about as long as one, or less, except as
    README.md says of a file that has just one segment.
12. If `compress` succeeds on a regular file, its size didn't change while it was read, and I get
    all of it back.
13. A failed run never spoils a file that I already had, and `salvage` never replaces one.
14. No command removes its INPUT, or writes its output there, however either is named or redirected.
15. What's being written is private until it's complete. It then gets the permissions of the file
    that has OUTPUT's name at that time. If there's none, it's new, and never lets in anyone whom
    the INPUT's own permissions shut out, even for a moment.

## Other rules that a user would notice
- The "usage thresholds" are Cormack and Horspool's, and are `--route` and `--others`. Both are
  compared with the counts as they stand before the bit is counted.
- A machine that filled up on noise, and then does badly but steadily on what follows, isn't reset,
  though a new one would do better. That has a cost: 60 copies of a 100 KB block take 0.8 MB alone,
  and 2.0 MB after 4 MB of noise.
- The starting machine knows only that bytes have eight bits, and remembers the previous byte.
- A state's counts are halved when one passes 64 visits, so old evidence fades. That's separate from
  cloning, and is why a threshold can't be over 32.
- A window that coding wouldn't shrink is stored, and counts as 8 bits per byte. So a file grows by
  at most 25 bytes, plus 9 for each whole window. With `--segment`, 40 for each segment take the
  place of 16 of those 25.
- The INPUT's owner and times aren't copied.
- A new OUTPUT gets the permissions that the INPUT has at the end of the run. That includes its
  POSIX access list, or its lack of one, whatever the folder's default list says.
- A new OUTPUT stays private if the INPUT is someone else's and gives its owner fewer rights than
  others, as mode 044 does, or if it has an access list and its group can't be kept.
- A file that's replaced also passes on its owner, where I may give a file away, and its extended
  attributes, except those that vouch for its old bytes, such as capabilities.
- If a link or a pipe takes OUTPUT's name during a run, it's replaced, and OUTPUT counts as new.
- An OUTPUT that I may not write, at the start of a run or at its end, isn't replaced, even if it's
  an earlier run's copy of a read-only INPUT.
- A kill or a power cut at the very end of a run may leave a complete OUTPUT that's still private.
- If the very last step fails, which is the sync of OUTPUT's folder, the exit code is 2 though the
  complete new file has already replaced the old one.
- It's the file that was opened whose size counts. Renaming, removing or replacing INPUT during a
  run is no error.
- When damage is found while writing to a pipe, some of the good windows before it may have been
  written already.
- A damaged file is refused as damaged, with code 1, even if `--from` also seems to be beyond its
  end, or `--length` is 0.
- A hard link to OUTPUT's hidden file is refused as INPUT too, though it would keep the data. So is
  a numbered hidden file that this run would only remove if others were saving that OUTPUT as well.
- Two compressed files that are joined together are refused.
- A report's rows leave out the headers, and its last line includes them. Without `--every`, a file
  gets about 32 rows, and a pipe gets one for each window. A row is never finer than a window, and
  ends early where the machine fills or is reset, or a segment ends.
- In a report, each segment after the first begins with a line such as `segment 2`, and the totals
  count the segments, with commas like its other numbers. A segment's new machine isn't a reset.
- Damage to a segment's header comes before all of its windows, so `salvage` loses that segment.
- `salvage` stops at the file's end mark, and never looks for segments in what follows. It doesn't
  look for them in a file whose header says that it has none, either.
- `salvage` says "nothing was lost" only if it lists no loss. A loss is always in "bytes", even if
  it's 1.
- An empty original with any damage gives "nothing could be salvaged", since no byte was restored.
- `salvage` also refuses a link to a regular file, and a file that takes OUTPUT's name during the
  run. It writes to /dev/stdout as it does to `-`, even if that's redirected to a file.
- While a salvage is saving its OUTPUT, another run to that name fails with "busy".
