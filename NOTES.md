# Notes

## Rules that must always hold
README.md gives the exceptions, most of them under Limits.

1. If my saves leave an overlap, an enclosed gap, an edge that lost its partner or a strip of bare
   ground along a shared border, and nobody repairs it, I'm warned. Widening a strip never repairs
   it, unless both areas leave all of their ground. Lifting an overlap clear of a long, untouched
   outer edge opens no such strip, and is a repair.
2. If I repair a fault within the waiting period, I'm not warned about it, whatever is wrong
   elsewhere on the same edge. That includes undoing a mistake, and with `--parts`, bringing every
   level into line. Removing a sound new area from beside a neighbor is no undoing, and nor is
   opening a repaired gap again once the area that filled it is sound. Each is a fault, however soon
   I do it.
3. No further save, of an area or of its parts, and no renaming, of a file or of a folder, puts off
   the warning for a fault that remains, even one that changes its shape. An empty folder that's
   renamed apart from its area's file ends its gap, so that doesn't remain.
4. Borders are compared exactly: one unit off is a fault, however large the coordinates.
5. An extra point along a straight edge changes nothing.
6. A warning gives the coordinates of its own fault, islands included, and the saves that opened it.
7. The watcher never changes my files. It writes only the to-do file, if I ask for one, and never a
   file that's named like an area.
8. With `--parts`, if no fault is open, each area's parts cover its ground exactly once, and nothing
   else. That depends on the files alone, so a restart forgives nothing.
9. Whenever I read the to-do file, I get a whole list, and never part of an update. It has exactly the
   faults that I've been warned about, and haven't been told are repaired.

## Other rules
These are the ones that neither SPEC.md nor README.md gives.

### Files and saves
- An area's rings may touch at points, but may not cross or share an edge.
- Names that begin with a dot are ignored, and so are subfolders without `--parts`. A symbolic link
  with an area's name is an unusable file, since saves to its target wouldn't be noticed. Any other
  link is ignored.
- A file that can't be read, or isn't an outline, is a fault with the usual wait. Its last usable
  outline stands in for it meanwhile. If it's renamed, that outline goes along and gets a renaming's
  note, and the fault is changed by the new name's save.
- A file is read about 0.2 s after it's saved, and a fault's wait counts from then. Saves within that
  time are checked together, and several saves of one file count as one.
- A file counts as removed once it's been missing for 0.2 s, so that an editor's way of saving isn't
  taken for a removal. Waiting for that, or for a save that's under way, can make a warning a
  fraction of a second late, and so can a flood of saves.
- After the start, a file that's being written isn't read until it's closed, or has been still for
  10 s. One that's rewritten in place with no pause at all may not be caught whole for some seconds,
  or until that stops. Open faults don't wait for it.
- A save that Linux doesn't report, as through a hard link in another folder or after a folder above
  was replaced, is found within 10 s by the file's size, time and identity.

### The outer edge and undoing
- Ground that was covered and is left bare is a gap when two areas' edges face each other across it,
  however far they run on. They do if they're at less than a right angle, and either meet or are
  joined by a straight line over that ground. An outer edge faces nothing if no edit has redrawn it
  and it runs on past that ground both ways.
- Such ground is also a gap if two areas have both left their border, and no longer have a shore in
  common. Otherwise it makes a new outer edge.
- Ground that's given up at the outer edge is remembered for one waiting period, in case it's the
  first half of a split.
- When a save is undone in one place, no edge loses the first partner that the save gave it there,
  and the ground that's given back is no gap. While its area is at fault, the banks of a gap that it
  filled lose no partner either, since the area's own mistake may have made that gap.
- A save can be undone for as long as it, or a later save of its area, is at fault anywhere. One that
  isn't at fault can be undone within the waiting period, unless it created the area.

### Telling faults apart
- A fault stays the same one while it keeps any stretch of unmatched edge or any of its empty or
  overlapped ground, or is moved without one side coming to meet the other. If both sides are redrawn
  at once, a new fault between those areas keeps the old deadline if one unbroken edit reaches both.
- Overlaps that lie apart, with only an edge in common, are separate faults, even if one save made
  both. A chain of overlaps and gaps that touch, as along a redrawn river, is one.
- An overlap that one side moves clear of its old ground goes on as just one new overlap, the nearest.
  It doesn't take over another fault of the same areas. One that's narrowed into two stays one.
- A save that puts one stretch of a shared border right, and spoils another that lies apart from it,
  begins a new fault with a new wait. Where the areas share no border, a save that ends an overlap
  and begins another has moved it, as when one tooth of a ring is drawn back and another is lowered.
  It keeps its wait, unless the new one is on another ring that was there before.
- Ground that faults come to share belongs to the oldest. One that's swallowed by another stays open
  too, and both give the same coordinates.
- Faults that only touch have their own waits. One that's repaired and made again starts a new wait.

### Warnings and notes
- A fault is warned about once. If it then changes, it's warned about again after another wait,
  unless it's been changed back. Its repair is reported only if it was warned about.
- Faults that are there at the start get the usual wait, and name no save.
- Of saves that are checked together, a fault names those that drew one of its edges, took the ground
  behind one, or emptied the ground in front.
- Faults and saves are numbered from 1 in each run. A fault that's repaired in time uses up a
  number, and a save that changes no shape doesn't.
- A line of a warning may give the whole of a crossed edge, with only its own fault's crossings.
  Cutting or lengthening that edge elsewhere doesn't change the fault.
- A crossing between whole-number points is printed as "near" the closest one. Only the printing is
  rounded.
- A split or a merger gets its note when its saves leave exactly the same ground covered. If another
  edit to its borders comes between those saves, it waits for that edit's other half too. Neighbors
  that are split, merged or renamed at the same time share one note, which says "regrouped".
- A signal stops the watcher without warning about faults that are still waiting. It says how many
  are open.

### With `--parts`
- Areas aren't compared with those in another folder, and each fault belongs to one folder. A save of
  an area can open, change or repair one among its parts.
- An edge that follows the area's outline from inside has its partner, and can lose it. One that
  crosses the outline is given as crossing the area's file, and the outline as crossing the part.
- While an area's file is unusable or missing, its parts are held to its last usable outline. A
  folder that's made after the file was removed has none. With no outline, parts have an outer edge.
- A folder with no file of its name beside it is a fault if there's an area file anywhere in it,
  however deep. If there's none, it loses its stand-in outline, and its gap is repaired by the saves
  that leave it so. That goes for an empty folder that's renamed apart from its file too, and the gap
  is a new fault once they match.
- What a folder last held stands in for it while it can't be read. It isn't taken for empty, and nor
  is a folder that it's in.
- Making, renaming or removing a folder is one save. A renaming is given as its new name `created`.
  The files in a new folder are saves too, but not those that go with a folder that's removed.
- A folder counts as removed once it's been missing for 0.2 s, which ends all the faults in it. One
  that's replaced sooner is the same folder, with its files saved.
- Renaming a folder in place, to a free name, brings no notes. Its faults are changed by that save, so
  one that was warned about is warned about again under its new name. The saves that opened them keep
  the names they had.
- A file or folder that's moved into another folder is removed from one and created in the other. A
  folder that's moved onto an empty one is removed, and its files are created in that one.

### With `--todo`
- A fault that changes keeps its old text in the file until its next warning.
- The file is made or emptied before the "watching" line, once the folder has been found. A name like
  an area's is refused whether or not it exists.
- It's updated once for all the warnings and repairs of one check. A signal lets those be printed
  first. If they can't be, it goes back to what was printed.
- An update replaces it with a new file, so its folder has to be writable. That's no save, even in
  the map's folder.
