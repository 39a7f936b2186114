# Notes

## Open questions
- **Where does the map end?** The spec names no outer boundary, so an edge that never had a partner
  is taken for the map's outer edge, and may be redrawn in one file. A gap that opens onto the
  outside is therefore only known by the saves that made it, and a restart accepts it as the new
  outer edge. Overlaps and enclosed gaps are found again at every start.
- **Is a notch in the outer edge a gap?** Nothing in the files says. If two areas both give up
  ground, it's a gap when their new edges face each other at less than a right angle, and otherwise
  it's a new outer edge.
- **May a map have holes?** Here it may not: enclosed ground that no area covers is a gap, so a lake
  needs a file of its own.
- **How long is "briefly"?** 30 seconds, unless `--wait` says otherwise.

## Rules that must always hold
1. If my save leaves an overlap, an enclosed gap or an edge that lost its partner, and nobody repairs
   it, I'm warned.
2. If I repair a fault within the waiting period, I'm not warned about it.
3. No further save puts off the warning for a fault that remains, even one that changes its shape.
4. Borders are compared exactly: one unit off is a fault, however large the coordinates.
5. An extra point along a straight edge changes nothing.
6. A warning gives the fault's coordinates, and the saves that opened it.
7. The watcher never changes my files.
