# Reviews

## 2027-01-09, at 7883fa9

I found no wrong answer, panic or loss of data that the rules forbid. Two joins take minutes where
seconds would do.

### What I tried
- About 5,000 random stores against a model of my own in exact fractions: the report, the schedule and
  its stretches. They had every kind of shape, many ties, bad lines among the good, coordinates past
  10^17, and joins that were paused and resumed with 1K to 64M.
- Loads with and without `--skip-bad`, from files and pipes: byte-order marks, CRs, NULs, UTF-16, very
  long numbers and comments, sizes around 65,536 and 262,144 bytes, and wrong files of over 100 MB.
- Closed and full outputs, a closed input, a slow FIFO, links, a store inside a store, damaged files,
  and a report piped back into `load`.
- About 2,400 loads, joins and drops, some two at a time and 460 of them killed, while `report`,
  `schedule` and `status` ran beside them. Every report and schedule was whole, or refused.
- Time on long, slanting, circular, many-part and polygon roads, and memory on 7 million pairs.

### Bugs

**1. A join takes minutes for a finely drawn, slanting road and a wide distance.** This is a 30 km road
of 100,000 pieces, in millimeters, through 1.1 million houses of ten corners each.

```sh
awk 'BEGIN { printf "1 LINESTRING (0 0"
  for (i = 1; i <= 100000; i++) printf ", %d %d", 212*i, 212*i
  print ")" }' > road.txt
awk 'BEGIN { split("0 0 6 0 6 2 9 2 9 9 7 9 7 6 3 6 3 9 0 9 0 0", p)
  for (x = 0; x < 21200000; x += 20000) for (y = 0; y < 21200000; y += 20000) {
    printf "%d POLYGON ((", ++n
    for (i = 1; i < 22; i += 2) printf "%s%d %d", (i > 1 ? ", " : ""), x + 1000*p[i], y + 1000*p[i+1]
    print "))" } }' > town.txt
shapejoin load town roads road.txt
shapejoin load town buildings town.txt
time shapejoin join town --within 2000000
```

- Right: 279,958 pairs in seconds. `schedule` measures all of those pairs in 4 s. The same road as
  `1 LINESTRING (0 0, 21200000 21200000)`, which has the same box, gives the same report in 1.4 s.
- Seen: the right pairs after 122 s, or 34 s within 1 km. README.md's advice to give a slanting road as
  short stretches didn't help: as 30 rows of 1 km, it took 159 s.

**2. More memory can make a join 190 times slower.** This is a route in short stretches, with one leg
running east and one north, and a building by each stretch. It's a less likely input than the first.

```sh
awk 'BEGIN { for (i = 0; i < 500000; i++) {
  printf "%d LINESTRING (%d 0, %d 0)\n", 2*i, 10*i, 10*i + 10
  printf "%d LINESTRING (0 %d, 0 %d)\n", 2*i + 1, 10*i, 10*i + 10 } }' > roads.txt
awk 'BEGIN { for (i = 0; i < 500000; i++)
  printf "%d POINT (%d 5)\n%d POINT (5 %d)\n", 2*i, 10*i + 5, 2*i + 1, 10*i + 5 }' > buildings.txt
shapejoin load bend roads roads.txt
shapejoin load bend buildings buildings.txt
time shapejoin join bend --within 5 --memory 1G
```

- Right: 1,000,002 pairs in seconds. At the default 64M it takes 1.2 s. No shape is long or in a heap,
  and README.md only warns that a small `--memory` is slow.
- Seen: the same report after 236 s. With 150,000 stretches to a leg, a like case took 17 s.

### For the owner to decide
Each of these follows the ticket or NOTES.md, but replaces a good table and exits with 0. The old table
is gone, and the next join leaves out buildings or calls near ones unaffected.
- **A small file with no good line empties the table** under `--skip-bad` (NOTES.md's open question).
  A proposed road is often a small file. `1 LINESTRING (0.5 0, 100.5 0)` gave `roads: 0 shapes, 1 bad
  line skipped`, and every building was then unaffected. I'd refuse it.
- **One good line lets a large wrong file through,** despite rule 9. A 140 MB line of JSON and then
  `1 POINT (1 1)` gave a table of one shape. So did a million lines with no id and one with.
- **A file that's cut short loads** under `--skip-bad`. The first 50 MB of 1,123,600 buildings gave
  `478,468 shapes, 1 bad line skipped`, just as if one shape were broken.
- **Empty input empties the table,** with or without the option, as in `cat missing | shapejoin load
  town buildings -`.
