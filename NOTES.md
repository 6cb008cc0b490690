# Notes

## Open questions about the spec
- **How much must a split reduce a tile's load?** The spec only says "reduces". Here the load is the
  number of boxes in the tile, and a split counts if each half has at most two thirds of them. If
  one box fewer were enough, a tile of large shapes would be copied over and over for no gain. The
  price is that a tile which is mostly one heap of shapes, or long roads that run both ways, is
  never split, and its time grows with its roads times its buildings.
- **May a long road have several boxes?** The spec gives each shape one. A slanting road's box holds
  many buildings that are far from it, and each is compared with it: 500 roads across a town of
  50,000 buildings take 8 seconds. A box for each stretch would be quicker, but the rule for which
  tile reports a pair would have to change.
- **Is a building its walls, or the ground that it covers?** Here it's the ground. A road that lies
  wholly inside a building is at distance 0, and one in a courtyard is measured to the courtyard's
  walls.
- **May two rows of a table share an id?** Here they may not, since their pairs would look like
  repeats. A shape in several pieces is one MULTI row.

## Rules that must always hold
1. Every building within the distance of a road is listed with that road, and no other is. One
   that's exactly at the distance is near.
2. No pair is listed twice, however many tiles its shapes share.
3. Every building is either in a pair or listed once as unaffected, and never both.
4. A crowded tile is split only if that reduces its load. Otherwise it's joined in blocks.
5. A crash never loses or repeats a committed tile, and never leaves half a table.
6. I'm never given a report that's unfinished, damaged or about older tables as if it were good.
7. Large files don't need large memory, and the amount of memory never changes the answer.

## Other rules that a user would notice
- One bad line refuses the whole load, and the old table stays. Blank lines and lines that begin
  with `#` are skipped. Lines end with LF or CR LF, and a comment that goes on after a bare CR is a
  bad line.
- Fractions, third coordinates, `EMPTY` and rings that don't close are refused, and never rounded
  or mended.
- Either table may hold any kind of shape, and a table may be empty. A polygon that crosses itself
  is filled by the even-odd rule. A closed LINESTRING covers no ground.
- `load` only makes a store in a new or empty folder, and the store is for the user who made it.
- A second `load`, `join` or `drop` on a store is refused at once, and doesn't wait.
- Each distance keeps its own join. Once a table changes, that join has no report, and running it
  again starts over. Loading the same rows in the same order isn't a change, unless the table was
  loaded by a release whose stamps were CRCs.
- A join may be resumed with a different `--memory`, which is at least 1K. One that pauses for
  `--max-tiles` exits with 0, and prints "unfinished".
- Laying out the tiles is one commit, and so is sorting the result, so a kill repeats that step.
- Cuts in a large tile are chosen from a sample, so one that would only just help may be missed.
- Tiles that lack either roads or buildings are skipped, and aren't counted as joined.
