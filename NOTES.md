# Notes

## Open questions about the spec
None.

## Rules that must always hold
1. Every building within the distance of a road is listed with that road, and no other is. One
   that's exactly at the distance is near.
2. No pair is listed twice, however many tiles its shapes share.
3. Every building is either in a pair or listed once as unaffected, and never both.
4. A crowded tile is split only if that reduces its load. Otherwise it's joined in blocks.
5. A crash never loses or repeats a committed tile, and never leaves half a table.
6. I'm never given a report that's unfinished, damaged or about older tables as if it were good.
7. Large files don't need large memory, and the amount of memory never changes the answer.
8. Every file that loads today goes on loading, and gives the same report.
9. A large file that's plainly the wrong kind is refused without large memory, and my table stays.
10. A near building is never called unaffected because its box or its pair was lost on the way.

## Other rules that a user would notice
- One bad line refuses the whole load, and the old table stays. Blank lines and lines that begin
  with `#` are skipped. Lines end with LF or CR LF, and a comment that goes on after a bare CR is a
  bad line.
- A long line with several faults may be refused for any of them. A repeated id is only looked for
  once every line has been read.
- Fractions, third coordinates, `EMPTY` and rings that don't close are refused, and never rounded
  or mended.
- Two rows of a table may not share an id. A shape in several pieces is one MULTI row.
- A building is the ground that it covers. A road that lies wholly inside one is at distance 0, and
  one in a courtyard is measured to the courtyard's walls.
- Either table may hold any kind of shape, and a table may be empty. A polygon that crosses itself
  is filled by the even-odd rule. A closed LINESTRING covers no ground.
- `load` only makes a store in a new or empty folder, and the store is for the user who made it.
- A second `load`, `join` or `drop` on a store is refused at once, and doesn't wait.
- Each distance keeps its own join. Once a table changes, that join has no report, and running it
  again starts over. Loading the same rows in the same order isn't a change, unless the table was
  loaded by a release whose stamps were CRCs.
- A table's stamp has 64 bits. It guards against accidents, and not against someone who prepares
  both tables.
- A join may be resumed with a different `--memory`, which is at least 1K. One that pauses for
  `--max-tiles` exits with 0, and prints "unfinished".
- Laying out the tiles is one commit, and so is sorting the result, so a kill repeats that step.
- Each shape has one box, however long it is.
- A tile's load is its number of boxes, and a split counts only if each half has at most two thirds
  of it. So a heap of shapes, or long roads that run both ways, are never split, and their time
  grows with the roads times the buildings.
- Cuts in a large tile are chosen from a sample, so one that would only just help may be missed.
- Tiles that lack either roads or buildings are skipped, and aren't counted as joined.
