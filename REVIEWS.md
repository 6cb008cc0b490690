# Reviews

## 2027-01-09, at 7883fa9

I found no wrong answer, panic or loss of data that the rules forbid. Two joins take minutes where
seconds would do.

### What I tried
- About 5,000 random stores against a model of my own in exact fractions: the report, the schedule and
  its stretches. They had every kind of shape, many ties, bad lines among the good, coordinates past
  10^17, and joins that were paused and resumed with 1K to 64M.
- Loads with and without `--skip-bad`, from files and pipes: byte-order marks, CRs, NULs, UTF-16, very
  long numbers and comments, sizes around 65,536 and 262,144 bytes, and wrong files of over 100 MB.
- Closed and full outputs, a closed input, a slow FIFO, links, a store inside a store, damaged files,
  and a report piped back into `load`.
- About 2,400 loads, joins and drops, some two at a time and 460 of them killed, while `report`,
  `schedule` and `status` ran beside them. Every report and schedule was whole, or refused.
- Time on long, slanting, circular, many-part and polygon roads, and memory on 7 million pairs.

### Bugs

**1. A join takes minutes for a finely drawn, slanting road and a wide distance.** This is a 30 km road
of 100,000 pieces, in millimeters, through 1.1 million houses of ten corners each.

```sh
awk 'BEGIN { printf "1 LINESTRING (0 0"
  for (i = 1; i <= 100000; i++) printf ", %d %d", 212*i, 212*i
  print ")" }' > road.txt
awk 'BEGIN { split("0 0 6 0 6 2 9 2 9 9 7 9 7 6 3 6 3 9 0 9 0 0", p)
  for (x = 0; x < 21200000; x += 20000) for (y = 0; y < 21200000; y += 20000) {
    printf "%d POLYGON ((", ++n
    for (i = 1; i < 22; i += 2) printf "%s%d %d", (i > 1 ? ", " : ""), x + 1000*p[i], y + 1000*p[i+1]
    print "))" } }' > town.txt
shapejoin load town roads road.txt
shapejoin load town buildings town.txt
time shapejoin join town --within 2000000
```

- Right: 279,958 pairs in seconds. `schedule` measures all of those pairs in 4 s. The same road as
  `1 LINESTRING (0 0, 21200000 21200000)`, which has the same box, gives the same report in 1.4 s.
- Seen: the right pairs after 122 s, or 34 s within 1 km. README.md's advice to give a slanting road as
  short stretches didn't help: as 30 rows of 1 km, it took 159 s.

**2. More memory can make a join 190 times slower.** This is a route in short stretches, with one leg
running east and one north, and a building by each stretch. It's a less likely input than the first.

```sh
awk 'BEGIN { for (i = 0; i < 500000; i++) {
  printf "%d LINESTRING (%d 0, %d 0)\n", 2*i, 10*i, 10*i + 10
  printf "%d LINESTRING (0 %d, 0 %d)\n", 2*i + 1, 10*i, 10*i + 10 } }' > roads.txt
awk 'BEGIN { for (i = 0; i < 500000; i++)
  printf "%d POINT (%d 5)\n%d POINT (5 %d)\n", 2*i, 10*i + 5, 2*i + 1, 10*i + 5 }' > buildings.txt
shapejoin load bend roads roads.txt
shapejoin load bend buildings buildings.txt
time shapejoin join bend --within 5 --memory 1G
```

- Right: 1,000,002 pairs in seconds. At the default 64M it takes 1.2 s. No shape is long or in a heap,
  and README.md only warns that a small `--memory` is slow.
- Seen: the same report after 236 s. With 150,000 stretches to a leg, a like case took 17 s.

### For the owner to decide
Each of these follows the ticket or NOTES.md, but replaces a good table and exits with 0. The old table
is gone, and the next join leaves out buildings or calls near ones unaffected.
- **A small file with no good line empties the table** under `--skip-bad` (NOTES.md's open question).
  A proposed road is often a small file. `1 LINESTRING (0.5 0, 100.5 0)` gave `roads: 0 shapes, 1 bad
  line skipped`, and every building was then unaffected. I'd refuse it.
- **One good line lets a large wrong file through,** despite rule 9. A 140 MB line of JSON and then
  `1 POINT (1 1)` gave a table of one shape. So did a million lines with no id and one with.
- **A file that's cut short loads** under `--skip-bad`. The first 50 MB of 1,123,600 buildings gave
  `478,468 shapes, 1 bad line skipped`, just as if one shape were broken.
- **Empty input empties the table,** with or without the option, as in `cat missing | shapejoin load
  town buildings -`.

## 2027-01-09, at cfd720f

A second look at the same code, where the review above didn't go. Its bugs and questions still stand.
I found two more bugs, and both need unusual input: a wrong report from a file that's a mix of two
versions, and a slow schedule.

### What I tried
- About 3,300 schedules against a new model in exact fractions, with roads of up to 300 points and
  buildings of up to hundreds of parts, on small grids and mirrored to make ties. All matched.
- About 1,500 runs of the built program with one file call made to fail, in every command but `drop`.
  Each gave the right answer or exit 3, and left a store that could be joined. Also low limits on file
  size and open files, and two first loads at once.
- Stores that four older commits had loaded, paused or finished. Each gave the right report and schedule.
- Non-blocking streams, ten signals during a load, a reset socket and a terminal that hangs up. None
  left part of a table. Odd paths, options in any order, and a `--memory` of up to 2^63 - 1.
- 300,000 blanks between any two tokens, lines of 500 MB from a pipe, and other dialects of WKT.
- Time on a street grid, a network as one row or as a polygon with 40,000 holes, a town as one row, a
  heap of 3 million points, stray corners and 36 million pairs. One join of 3.7 million pairs gave the
  same report and schedule from 256K to 2G, each within its memory or a few megabytes of it.

### Bugs

**1. A file that's part old and part new passes as good, and a near building is called unaffected.**
A copy of a store that's resumed after the source has changed would leave such a file. It takes two
versions whose records have the same sizes, as when a building is moved a little.

```sh
echo '1 LINESTRING (0 0, 1000000 0)' > road.txt
awk 'BEGIN { for (i = 1; i <= 10000; i++) print i, "POINT (" 100*i, "9)" }' > old.txt
sed '1s/ 9)/ 5)/' old.txt > new.txt
for s in old new; do shapejoin load $s roads road.txt; shapejoin load $s buildings $s.txt; done
{ head -c 65536 old/buildings.table; tail -c +65537 new/buildings.table; } > mixed
mv mixed new/buildings.table
shapejoin join new --within 5
shapejoin load new buildings new.txt
shapejoin join new --within 5
shapejoin report new --within 5 | sed -n 2p
```

- Right: exit 3 from the first join, since the table is damaged (NOTES.md's rule 6). After the load,
  which is README.md's cure for that, `near,1,1`, since building 1 is exactly 5 away (rule 1).
- Seen: every command exits with 0, both joins say `0 pairs`, and the report has `unaffected,1,`. So the
  wrong answer outlives loading the right file. Only `drop` and another join mended it.
- A result does the same. With building 1 near in one store and building 2 in another, I put the first
  16,384 bytes of the first's `within-5.result` over the second's. `report` printed `near,1,1` and
  `unaffected,2,`, both wrong, and exited with 0. `schedule` did call that file damaged.

**2. A schedule takes minutes when detailed buildings are each near many detailed roads.** These are 30
options for a 30 km route, in pieces of 20 m, and 96,000 curved buildings of 100 corners.

```sh
awk 'BEGIN { for (r = 1; r <= 30; r++) { printf "%d LINESTRING (0 %d", r, 20000*r
  for (i = 1; i <= 1500; i++) printf ", %d %d", 20000*i, 20000*r + 400*i
  print ")" } }' > routes.txt
awk 'BEGIN { for (x = 0; x < 30000000; x += 25000) for (y = 0; y < 2000000; y += 25000) {
  printf "%d POLYGON ((%d %d", ++n, x + 8000, y
  for (i = 1; i < 100; i++) { a = 6.2832*i/100; r = 8000 + 3000*sin(5*a)
    printf ", %d %d", x + r*cos(a), y + r*sin(a) }
  printf ", %d %d))\n", x + 8000, y } }' > sites.txt
shapejoin load options roads routes.txt
shapejoin load options buildings sites.txt
time shapejoin join options --within 3000000
time shapejoin schedule options --within 3000000 > schedule.csv
```

- Right: seconds. The join takes 3 s, the schedule's ticket asks for a time "of the join's order", and
  README.md says that it's usually one to six times the join's. This isn't the slow case that the owner
  accepted, since only a piece or two is within a few units of being the closest.
- Seen: 122 s. With each route as one piece, the same distances and sides take 21 s. With 6,000 sites
  of 1,000 corners, it's 70 s after a join of 0.15 s, and 4 s with routes of one piece. With houses of
  ten corners, it's 18 s after a join of 1.5 s.

### For the owner to decide
- **A row can pass for a comment, and is then lost without a word.** `#1 POINT (1 2)` gave `0 shapes`
  and exit 0. So did `# end1 POINT (1 1)`, which is what `cat` makes of a file that ends in a comment
  with no LF, and the next file's first row.
- **Ids are signed numbers, which README.md doesn't quite say.** 9223372036854775808 is refused as not
  being "a whole number of at most 64 bits", so `--skip-bad` would skip about half of the rows whose ids
  are unsigned hashes. `0012` is taken as 12, so the report won't match a list that keeps the zeros.
- **A load that exits with 3 may have replaced the table.** It had when the summary couldn't be printed,
  and when the last sync failed. The new table was whole.
