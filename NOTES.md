# Notes

## Open questions
- **Is lifting an overlap clear of a long outer edge a gap?** It leaves covered ground bare between
  edges that face each other, but it's also the plain way to repair an overlap that was there at the
  start. Rule 2 comes first here: it's a repair if no edit has redrawn that edge, and it runs on past
  the bare ground both ways.
- **Is removing a sound new area within the wait an undoing?** Rule 14 suggests so, and rule 1 that it
  isn't. It's still a fault, unless the area is at fault. So is opening a gap again that was repaired.

## Rules that must always hold
1. If my save leaves an overlap, an enclosed gap or an edge that lost its partner, and nobody repairs
   it, I'm warned.
2. If I repair a fault within the waiting period, I'm not warned about it, whatever is wrong
   elsewhere on the same edge.
3. No further save, and no renaming, puts off the warning for a fault that remains, even one that
   changes its shape. That doesn't cover the gap of an empty folder (see rule 10).
4. Borders are compared exactly: one unit off is a fault, however large the coordinates.
5. An extra point along a straight edge changes nothing.
6. A warning gives the coordinates of its own fault, islands included, and the saves that opened it.
7. The watcher never changes my files. It writes only the to-do file, if I ask for one, and never a
   file that's named like an area.
8. With `--parts`, if no fault is open, each area's parts cover its ground exactly once, and nothing
   else. That depends on the files alone, so a restart forgives nothing.
9. If I bring every level into line within the waiting period, I'm not warned.
10. No save of an area or its parts, and no renaming of a folder, puts off the warning for a fault
    that remains. An empty folder that's renamed apart from its area's file ends its gap, so neither
    this nor rule 3 covers it.
11. The to-do file has exactly the faults that I've been warned about, and haven't been told are
    repaired.
12. Whenever I read the to-do file, I get a whole list, and never part of an update.
13. If my saves open a strip of bare ground along a shared border, I'm warned, and widening it never
    repairs it.
14. If I undo a mistake within the waiting period, I'm not warned.

## Other rules
- The waiting period is 30 seconds, unless `--wait` says otherwise.
- A map has no holes. Enclosed ground that no area covers is a gap, so a lake needs a file.
- No file gives the watched folder's outline. An edge that never had a partner is the outer edge, and may be
  redrawn in one file. A gap that opens onto the outside is known only by the saves that made it.
- Ground that was covered and is left bare is a gap when two areas' edges face each other across it,
  however far they run on. They do if they're at less than a right angle, and either meet or are
  joined by a straight line over that ground. Otherwise it's a new outer edge.
- It's also a gap if two areas have both left their border, and no longer have a shore in common.
- Removing an area at the map's edge leaves its neighbors without partners. That's a fault even if
  it's meant, and it stays open until it's repaired or the watcher is restarted.
- A file is read about 0.2 s after it's saved, and a fault's wait counts from then. Saves within that
  time are checked together, and several saves of one file count as one.
- A file counts as removed once it's been missing for 0.2 s, so that an editor's way of saving isn't
  taken for a removal. Waiting for that, or for a save that's under way, can make a warning a
  fraction of a second late, and so can a flood of saves.
- A file that's being written isn't read until it's closed, or has been still for 10 s. One that's
  rewritten in place with no pause at all may not be caught whole for some seconds, or until that
  stops. Open faults don't wait for it.
- A save that Linux doesn't report, as through a hard link in another folder or after a folder above
  was replaced, is found within 10 s by the file's size, time and identity.
- A fault stays the same one while it keeps any stretch of unmatched edge or any of its empty or
  overlapped ground, or is moved without one side coming to meet the other. If both sides are redrawn
  at once, a new fault between those areas keeps the old deadline if one unbroken edit reaches both.
- Overlaps that lie apart, with only an edge in common, are separate faults, even if one save made
  both. A chain of overlaps and gaps that touch, as along a redrawn river, is one.
- A line of a warning may give the whole of a crossed edge, with only its own fault's crossings.
  Cutting or lengthening that edge elsewhere doesn't change the fault.
- An overlap that one side moves clear of its old ground goes on as just one new overlap, the nearest.
  It doesn't take over another fault of the same areas. One that's narrowed into two stays one.
- A save that puts one stretch of a shared border right, and spoils another that lies apart from it,
  ends one fault and begins a new one, with a new wait.
- Where the areas share no border there, a save that ends an overlap and begins another of the same
  areas has moved it. It keeps its wait, unless the new one is on another ring that was there before.
  So drawing one tooth of a ring back from an outer edge and lowering another counts as a move.
- Ground that faults come to share belongs to the oldest. One that's swallowed by another stays open
  too, and both give the same coordinates.
- Faults that only touch have their own waits. One that's repaired and made again starts a new wait.
- A fault is warned about once. If it then changes, it's warned about again after another wait,
  unless it's been changed back. Its repair is reported only if it was warned about.
- Of saves that are checked together, a fault names those that drew one of its edges, took the ground
  behind one, or emptied the ground in front.
- Faults that are there at the start get the same wait, and name no save.
- A save is undone in one place when its area has given back all the new ground that it took there.
  Then no edge loses the first partner that it gave it, and that ground is no gap.
- A save can be undone for as long as it, or a later save of its area, is at fault anywhere. One that
  isn't at fault can be undone within the waiting period, unless it created the area.
- Faults and saves are numbered from 1 in each run. A fault that's repaired in time uses up a
  number, and a save that changes no shape doesn't.
- A file that can't be read, or isn't an outline, is a fault with the same wait. Its last usable
  outline stands in for it meanwhile.
- An unusable file that's renamed to a free name in the folder takes its fault and that outline
  along. The fault is changed by the new name's save, and the outline gets a renaming's note.
- An area's rings may touch at points, but may not cross or share an edge.
- Names that begin with a dot are ignored, and so are subfolders without `--parts`. A symbolic link
  with an area's name is an unusable file, since saves to its target wouldn't be noticed. Any other
  link is ignored.
- A crossing between whole-number points is printed as "near" the closest one. Only the printing is
  rounded.
- A split or a merger gets its note when its saves leave exactly the same ground covered. If another
  edit to its borders comes between those saves, it waits for that edit's other half too. Neighbors
  that are split, merged or renamed at the same time share one note, which says "regrouped".
- Ground that's given up at the outer edge is remembered for one waiting period, in case it's the
  first half of a split.
- A signal stops the watcher without warning about faults that are still waiting. It says how many
  are open.

With `--parts`:
- The areas in one folder are neighbors, by the rules above, and aren't compared with those in
  another. Only the watched folder has an outer edge, and a folder with no outline to be held to.
- Ground that an area's parts leave uncovered is a gap, however it came about, so an empty folder is
  one. An edge that follows the area's outline from inside has its partner, and can lose it.
- Each fault belongs to one folder. A save of an area can open, change or repair one among its parts.
- An edge that crosses the outline is given as crossing the area's file, and the outline as crossing
  the part.
- While an area's file is unusable or missing, its parts are held to its last usable outline. A
  folder that's made after the file was removed has none.
- A folder with no area file anywhere in it, and no file of its name beside it, is held to nothing
  and has no stand-in outline. Its gap is repaired by the saves that leave it so. That goes for an
  empty folder that's renamed apart from its file too, and the gap is a new fault once they match.
- A folder with no file of its name beside it is a fault if there's an area file anywhere in it.
- A folder that can't be read is a fault, and what it last held stands in for it. It isn't taken for
  empty, and nor is a folder that it's in.
- Making, renaming or removing a folder is one save. A renaming is given as its new name `created`.
  The files in a new folder are saves too, but not those that go with a folder that's removed.
- A folder counts as removed once it's been missing for 0.2 s, which ends all the faults in it. One
  that's replaced sooner is the same folder, with its files saved.
- A folder that's renamed in place to a free name takes along its stand-in outline and all the faults
  in it, with no notes. They're changed by that save, so one that was warned about is warned about
  again under its new name. The saves that opened them keep the names they had.
- A file or folder that's moved into another folder is removed from one and created in the other. A
  folder that's moved onto an empty one is removed, and its files are created in that one.

With `--todo FILE`:
- FILE has the latest warning of each fault that isn't repaired, as it was printed, in order of their
  numbers. A fault that changes keeps its old text until its next warning.
- A FILE whose name ends in `.area`, or that leads by links to such a name, counts as a file that
  can't be written, wherever it is and whether or not it exists.
- It's made or emptied before the "watching" line, once the folder has been found. If it can't be, the
  watcher exits with 1. A later failure is reported, and it's tried again at the next warning or repair.
- It's updated just before warnings or repairs are printed, once for all those of one check, and
  stays as it is when the watcher stops. A signal lets those be printed first. If they can't be, it
  goes back to what was printed.
- An update replaces FILE with a new file, so its folder has to be writable. It's no save, even in
  the map's folder.
