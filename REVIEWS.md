# Reviews
Two of these bugs are still open: 5 of the later review, and 3 of the earlier. The owner has settled
the earlier one's bug 2 as meant, and the rest are fixed.

## 2027-01-09, of 83859a5
Five more bugs, all seen in the built program. The code is the same as in the review below, so its
four are still open. Rectangles and the wait are as they are there.

### Bugs
**1. A border can come apart from end to end with no warning, or be called repaired.**
- Input: start with w.area (0, 0)-(10, 10) and e.area (10, 0)-(20, 10). Save w.area as (0, -1)-(9, 11)
  at 0 s, and e.area as (11, 0)-(20, 10) at 1 s.
- Right: a warning at about 2.2 s. Both areas gave up ground, and their edges face each other across
  it, which NOTES.md calls a gap. It does come if w is saved as (0, 0)-(9, 10). README.md lets off two
  areas that both grow outward, but e only shrinks, and the gap is on ground that was covered.
- Seen: no output, no fault open and an empty to-do file. With e saved first and w 3 s later, the
  warning comes, and then `fault 1 is repaired`, by the save that made the gap twice as wide.
- A slip of one unit in a matching edit is missed too, if both ends of the border move out to sea.
  Start with (0, 0)-(100, 100) and (100, 0)-(200, 100). Move their border to (90, -5)-(110, 105) in the
  first, and to (90, -5)-(111, 105) in the second. Here both grow, but the sliver runs across the map.

**2. Undoing a mistake in time brings a warning, on a map that's just as it was at the start.**
- Input: start with w.area (0, 0)-(10, 10), n.area (0, 10)-(10, 20) and ne.area (10, 10)-(20, 20). Save
  w.area as (2, 0)-(12, 10) at 0 s, which parts it from some of n. Put it back at 1 s.
- Right: nothing (rule 2). NOTES.md says that "an edge doesn't lose its partner if the edit that first
  gave it one is undone while that edit is still at fault".
- Seen: at 3.2 s, `fault 2`, with `ne.area from (10, 10) to (12, 10) has lost its partner in w.area`
  and `w.area from (10, 0) to (10, 10) borders a gap`. It stays open and in the to-do file, with nothing
  to repair. The same happens if the undoing comes after the first warning.

**3. A second wrong try at many lakes or islands holds up all warnings for minutes.**
- Input: for i and j from 0 to 99, an island's file is (100i + 30, 100j + 30)-(100i + 60, 100j + 60).
  sea.area is (0, 0)-(10000, 10000), with a hole for each. Save the sea with its holes moved by (1, 1).
  After the warnings, save all the islands moved by (2, 2). Then save an unusable file, to time it.
- Right: a few seconds. The first save takes 2 s, and README.md gives 4 s for moving 30,000 overlaps.
- Seen: the unusable file's warning came after 343 s, and not 2.2 s. With 4,900 islands it took 92 s,
  and with 2,500 it took 21 s. Moving just the holes a second time, with 10,000, took over 20 s.

**4. Trimming an evenly toothed coast takes minutes, where README.md gives 1 s.**
- Input: w.area and e.area lie side by side, from y = 0 up to a coast with the corners
  (10i, 10000 + 50 (i mod 2)). w has i from 0 to 4,000, and e from 4,000 to 8,000. Save both at once,
  with the coast 5 units lower.
- Right: about the "1 s for 4,000 corners each" of README.md. An uneven coast of 2,000 takes no time.
- Seen: nothing was printed for 390 s, not even another file's warning. With 2,000 corners each it was
  54 s, and with 1,000 it was 7 s.

**5. A file that's being written when the watcher starts is read half done.**
- Input: nine squares of side 10 fill (0, 0)-(30, 30). Write three corners of the middle one's file, and
  keep it open. Start the watcher, and 5 s later write the fourth corner and close the file.
- Right: nothing, as when the same save begins after the start. NOTES.md says that such a file isn't
  read until it's closed, or has been still for 10 s.
- Seen: a warning at 2 s of a triangular gap, `already there at the start`, and its repair at 5.2 s.
  It takes a save that outlasts the wait, so it's unlikely with the usual 30 s.

### For the owner to decide
- README.md says that a meant inlet may be warned about. It takes little: lowering a rough coast by
  5 units in two files did it in 4 tries of 8. The warning then lists both whole coasts as a gap, in
  3,957 lines for 2,000 corners each, and hides where the inlet is.
- If an area is renamed while it's at fault, the warning names both files. It says `has lost its
  partner in w.area`, after the note that w.area is now v.area.
- The watcher exits with 1 as soon as the map's folder can't be read, however briefly. It also does
  if a folder above is replaced and the old copy is then deleted, though the map is there.
- 300 copies of one area give 360,000 lines of warning, and take 19 s and 650 MB.

### Tried, with nothing else found
- Files, folders and to-do files that can't be read or written, from the start and later, with the
  watcher held to their modes. A limit on file size stood in for a full disk, which is still untried.
- 2,400 random runs of up to six edits under way at once, some left unfinished: inland, on the coast
  and among parts. Each unfinished one was warned about on time, and no other.
- 6,000 runs of typos that were then undone, which found bug 2. 6,000 of a border that's moved where it
  meets the coast, rightly or with a slip, which found bug 1.
- 6,000 runs of areas with holes, islands and rings that touch, with and without an outline.
- Saves by vim, sed and git, a map that's reached by a link, Windows line endings, signs and leading
  zeros. Splits and mergers that were late, undone, mistyped or beside another fault.
- Shifting, scaling or half removing a map of 720,000 corners took about 10 s at most.

## 2027-01-09, of e812a52
Four bugs, all seen in the built program. A rectangle is given by two opposite corners, and the wait
is 2 s unless it says otherwise.

### Bugs
**1. An edge loses its partner with no warning, if a new area has a fault somewhere else.**
- Input: start with a.area (0, 0)-(10, 10) and b.area (1000, 0)-(1010, 10). At 0 s create n.area
  (10, 0)-(1001, 10), which meets a exactly and overlaps b by one unit. At 5 s, after that warning,
  mistype one of n's corners: (10, 10) becomes (11, 10). At 8 s repair the overlap, by saving b.area
  as (1001, 0)-(1010, 10).
- Right: a warning at about 7.2 s, that a.area from (10, 0) to (10, 10) has lost its partner in
  n.area (rules 1 and 4). It does come if n never overlapped b, or if n was there at the start. NOTES.md
  lets off an edit that's undone, but n is still there, and only one corner has moved.
- Seen: only the overlap's warning and `fault 1 is repaired`. The to-do file ends up empty and no
  fault is open, with the sliver still between a and n. A restart would take it for the outer edge.

**2. Moving an overlap along a shared border puts off its warning.**
- Input: start with w.area (0, 0)-(10, 100) and e.area (10, 0)-(20, 100). Save w.area with a tooth
  (10, y)-(12, y + 2) on its east side, at 0, 1.5, 3, 4.5 and 6 s, with y = 10, 20, 30, 40 and 50.
- Right: `fault 1` at about 2.2 s, opened by save 1. NOTES.md says that "drawing back one tooth of a
  ring and lowering another, in one save, counts as a move", which keeps its wait (rule 3). That's what
  happens if e.area begins at x = 11, so that the two have no border in common.
- Seen: nothing until 8.2 s, and then `fault 5`, opened by save 5, though w overlapped e throughout.
- The owner may prefer this, since each save does put one stretch right. If so, that line of NOTES.md
  is what's wrong.

**3. A gap that a new file fills is said to be repaired by the wrong saves.**
- Input, with a wait of 1 s: start with t0.area to t1999.area, where `ti` is (10i, 0)-(10i + 10, 10)
  with the hole (10i + 3, 3)-(10i + 6, 6). After the warnings, `cp` in a lake's file for each hole.
- Right: each repair names its own lake's save, in 4,000 lines altogether.
- Seen: each repair names all 2,000 saves. That's 4,002,000 lines and 630 MB of memory. Three lakes
  are enough to show it. Moving in 5,000 printed 12.5 million lines, or 820 MB, and took 1.1 GB.
- The real repair can be left out, too. Start with t.area (0, 0)-(10, 10), with the hole (3, 3)-(6, 6).
  After the warning, create lake.area (3, 3)-(6, 6), and at once move t's north side to y = 12. It
  prints only `by save 2: t.area changed`, which did nothing to the gap.

**4. `--todo` empties an area's file that's reached through a link in the map.**
- Input: master/x.area is (20, 0)-(30, 10), and map/x.area is a symbolic link to ../master/x.area.
  Run `main map --todo map/x.area`.
- Right: exit 1, with nothing changed. NOTES.md says that a `NAME.area` anywhere in the watched folder
  counts as a file that can't be written (rule 7).
- Seen: it starts watching, and master/x.area has 0 bytes. This takes a slip on the command line, but
  it's the slip that the refusal is there for.

### Known gaps, for the owner to decide
README.md or NOTES.md names each of these. All were seen, and could hurt.
- **A restart loses a gap that opens onto the outside, and now empties its only record.** Draw w.area
  back from e.area, wait for the warning, and restart. The to-do file is empty, and the gap is still there.
- Such a gap is also forgotten if the area across it is taken out for longer than the wait and put
  back, when the map has no other areas. It's called repaired.
- A one-unit sliver between two areas that both grew outward gets no warning, and nor does a wide
  notch. A sharp inlet that's meant gets one, and so does removing an area at the map's edge. The only
  way to accept those is a restart, which drops the real gaps above too.
- With `--parts`, a folder of parts that's a symbolic link is passed over without a word. Its parts
  covered half their area, and the to-do file was empty.
- Renaming a folder onto an empty one starts its faults' waits again: the warning came at 3.9 s, and
  not 2 s. So does renaming an unusable file by way of another ending.
- A repair that's written in time, by a program that then keeps the file open, still gets a warning.
- After a SIGKILL with a stalled reader, the to-do file had 3,000 faults, of which 672 were printed.

One more isn't named anywhere. With `--todo log > log`, standard output goes to a file that's been
replaced, so repairs and notes are lost without a word.

### Tried, with nothing found
- 1,500 random runs of saves, removals, renamings, moves, copies and swaps of files and nested folders.
  The to-do file matched the output, and a restart found the same unusable files and faulty parts' folders.
- 5,000 random runs of crossing polygons, with and without an outline, some out to 10^15. None
  panicked, and each edge that a restart found at fault was in the to-do file.
- 4,200 runs of matching edits, splits and mergers on a mesh of triangles, inland, on the coast and
  among parts. Those in time got no warning, and those that were late were all repaired.
- Odd names (not UTF-8, a newline, `a.area.area`, 245 bytes), a pipe or a folder with an area's name,
  waits of 0 s and of centuries, `nohup`, and other ways to point `--todo` at an area or a device.
- 8,000 separate gaps on one river, moved and turned into overlaps, took under 3 s a save. Copying in
  and resurveying 10,000 areas in random order took about as long.

Not tried: files and folders that can't be read or written, since the review ran as root, a full
disk, and the slow trimming of a coast that README.md gives.
