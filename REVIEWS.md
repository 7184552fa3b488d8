# Reviews

## 2027-01-08, at 0039c14
Two bugs were found, and both need an unusual case. No range of an undamaged file was wrong.

### What was tried
- 1,000 generated files of up to 2.5 MB, with mixed options, through files and pipes on one to four
  cores. Each had eight ranges, mostly at the edges of windows, segments and the file, and up to
  four damaged copies, for a range and a salvage. All matched an independent model.
- Empty files, the largest numbers, ranges of 100 MB and 1 GB files, and the largest machine.
- Links, `..` through a link, odd names, standard input at an offset, closed and full streams, files
  in /proc and /sys, permissions, signals, and piping dmc into itself.
- An input that's replaced, overwritten or grown during a run, and one compressed file in another.
- Not tried: another user's files, since this ran as root, and sizes over 4 GiB.

### Bug 1: damage goes unnoticed if the original is made of pages that end in their own CRC-32
The original here is like an encrypted store: pages of 4,096 bytes that don't compress, each with
its checksum last. The damage is one page written over another.

    python3 -c '
    import os, zlib
    with open("a", "wb") as a:
        for _ in range(100):
            page = os.urandom(4092)
            a.write(page + zlib.crc32(page).to_bytes(4, "little"))'
    dmc compress a a.dmc
    dd if=a.dmc of=a.dmc bs=1 skip=4121 seek=25 count=4096 conv=notrunc
    dmc decompress a.dmc back; echo $?; cmp a back

- **Right:** code 1 and no OUTPUT, by rule 6 of NOTES.md. `salvage` shouldn't give that window, by
  rule 11.
- **Seen:** both commands exit with 0 in silence, and the first page of the output is the second
  page's bytes. It's no one-in-2^32 chance, since it happens with any random pages.
- The first 32,793 bytes of one such compressed file, followed by the rest of another, are accepted
  too, and give a mix of the two originals.
- With `--segment 131072`, `decompress` refuses both of those, but `salvage` gives the overwritten
  page without listing it as lost. And both commands exit with 0, with wrong bytes, if that file's
  last 4,096 bytes are overwritten by the 4,096 before them.

The damage has to line up with the pages, so an accident will seldom do this.

### Bug 2: `report` writes to its INPUT if standard output is redirected there
    seq 1000 > b; dmc report b >> b
    seq 1000 > b; dmc report - < b 1<> b

- **Right:** a refusal, with b unchanged, as `dmc compress b - >> b` gives. NOTES.md says "No command
  writes to its INPUT, even by a `-` that's redirected to or from the file."
- **Seen:** both exit with 0. The first makes b 204 bytes longer, and the second writes the table
  over its first 204 bytes. With `seq 100000`, the first fails with "changed size", but has already
  added its rows to b.

### For the owner to decide
README.md or NOTES.md names each of these, and each could hurt.
1. **A short range can be slow, since the whole file is checked** (the open question in NOTES.md).
   - The first 512 bytes of a 100 MB file without segments took 25 s to a pipe. Restoring 80 MB of
     it to a file took 7 s. The ticket's partition table is this case.
   - With 1 GB of noise in 256 KiB segments, 512 bytes took 0.75 s from the cache. Three segments
     take 0.13 s, so that misses the ticket's "two or three", and by more as the file grows.
   - The ticket's own case, 100 MB in 4 MiB segments, took 1.2 to 1.9 s.
2. **A range is refused for damage that's outside it,** even junk after the file's end. The only way
   to those bytes is then to salvage the whole file.
3. **`salvage` can say "nothing was lost" of another file's bytes.** With a shorter compressed file
   written over the start of mine, it gave that file's 108,894 bytes and none of my 588,895.
4. **One removed byte costs every later segment.** With byte 1,000 removed from a file of nine
   segments, nothing could be salvaged.
5. **An input that's rewritten at the same size is compressed as a mix,** with code 0. What came back
   was neither the old file nor the new. A disk image that's in use is such a file.
6. **A machine that filled on noise isn't reset.** 6 MB of repeats took 0.3 MB alone, and 2.2 MB
   after 4 MB of noise. The owner has accepted this already.

## 2027-01-08, second review, at aab4f98
Two more bugs were found, and both need an unusual case. No command gave a wrong byte. The code is
the same as at 0039c14, so the two bugs above are still open, and these are numbered after them.

### What was tried
- A 5.1 GB file that compresses to 4.9 GB, with and without segments, and ranges beyond 4 GiB. With
  segments, it was also restored whole, and salvaged with a hole of 4.2 GB. All the bytes were right.
- 1,500 generated files, on up to 16 cores. Each report's rows, resets and totals matched the
  compressed file and the rule for resets. Each file had up to five damaged copies, with up to 30
  zeroed or misplaced sectors, blocks or headers. `decompress` refused them all, and `salvage`
  matched an independent model.
- 505 runs with one system call failing, by strace, then reads that go on failing, and limits on
  file size, open files and memory. OUTPUT was always as it had been, or complete.
- Several runs to one OUTPUT at once, an OUTPUT that changes during a run, and what a kill leaves.
- Files of another owner or group, a setgid folder, an existing OUTPUT with an access list, names
  in /dev/fd and /proc, non-blocking pipes, ignored signals, and tiny windows and segments.
- Not tried: running as anyone but root, and a block device.

### Bug 3: a run deletes its INPUT if that's what a killed run left of the same OUTPUT
A killed `compress` leaves a hidden file, which may be the only copy of what was piped in. Here the
user tries to get the data back from it, under the name that it was meant to have.

    { seq 1000000; sleep 2; } | timeout -s KILL 1 dmc compress - backup --segment 100000
    dmc salvage .backup.*.saving~ - | wc -c       # 6,815,744 bytes can be restored
    dmc decompress .backup.*.saving~ backup; echo $?; ls -A

- **Right:** code 1, with the hidden file still there to be salvaged. NOTES.md says "The INPUT is
  never removed", and rule 6 that "A failed run never spoils a file that I already had."
- **Seen:** "the file is cut short" and code 1, and the folder is then empty. Nothing says that the
  INPUT was deleted.
- `salvage` and `compress` with those two names delete it too, though they save an OUTPUT. A salvage
  to another name keeps it.

### Bug 4: with `--segment` and a tiny window, four cores take ten times as long as one
    seq 10000000 > a      # 79 MB
    time STET_CORES=1 dmc compress a a.dmc --window 1 --segment 1048576
    time dmc compress a a.dmc --window 1 --segment 1048576

- **Right:** about the time of one core, or less. The options are allowed, and README.md says that
  data in segments gains from more cores.
- **Seen:** 11 s on one core, and 116 s with all four busy. The bytes are the same. Without
  `--segment` it takes 15 s. `report` is as slow: 134 s against 12 s, on 90 MB.
- With `--window 16`, 100 MB of zeros took 8.9 s against 1.7 s. At 64, little is lost.

Such windows compress badly or not at all, so only someone who's trying out the options will see it.

### For the owner to decide
These follow on from the six above. README.md allows each, or can be read to.

7. **One unreadable stretch of INPUT costs the whole salvage.** With reads failing from partway
   through a file of seven segments, `salvage` exited with 2 and saved nothing, not even the
   segments before that. A failing disk is a likely reason to want a salvage.
8. **An existing OUTPUT gets the permissions that it had when the run began.** With an INPUT of mode
   600 and an OUTPUT of 644, a `chmod 600` of OUTPUT during the run was undone at its end. Removing
   OUTPUT during the run also gave a file of 644, which is against rule 10 if that counts as new.
9. **Code 2 doesn't always mean that the old OUTPUT is still there.** When the folder's sync failed,
   the complete new file had already replaced it. The message is the same as for a failure that
   leaves the old one.
