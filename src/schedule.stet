// Writes a schedule as CSV. Every pair is measured and sorted before anything is written, so damage
// can't leave part of a schedule that would pass for all of it.
import io
import ./budget { Budget }
import ./finished { Finished }
import ./plane { Distance }
import ./records
import ./sorter { Sorter }
import ./stretches { Grouper, Mark, Stretch, Verge }
import ./survey { Line }

// Lines are written in pieces of about this many bytes.
pub const piece_size = 1 << 15

// Writes a line for each near pair. It sorts in `folder`.
pub fn write_lines(joined: Finished, folder: Path, budget: Budget, add: fn([u8]) fails io.Error) {
  var lines = Sorter.new<Line>(folder, budget)
  survey.each_line(joined, folder, budget, line => lines.add(line))

  write_in_pieces(add, print => {
    print("road,chainage,side,distance,building\n")
    lines.each_in_order(line => print(line_text(line)))
  })
}

fn line_text(line: Line) -> Text {
  place = line.measure.place.map(at => "{at.chainage},{at.side.name}") else ","
  "{line.road},{place},{line.measure.distance},{line.building}\n"
}

// Writes a line for each stretch in which no building is more than `gap` past the one before.
pub fn write_stretches(
  joined: Finished,
  gap: Distance,
  folder: Path,
  budget: Budget,
  add: fn([u8]) fails io.Error,
) {
  var marks = Sorter.new<Mark>(folder, budget)
  survey.each_line(
    joined,
    folder,
    budget,
    line => for verge in Verge.all {
      if stretches.mark_on(verge, line) is some(mark) { marks.add(mark) }
    },
  )

  var grouper = Grouper.new(gap)
  write_in_pieces(add, print => {
    print("road,side,from,to,buildings,nearest\n")
    marks.each_in_order(mark => if grouper.add(mark) is some(stretch) {
      print(stretch_text(stretch))
    })

    if grouper.open is some(stretch) { print(stretch_text(stretch)) }
  })
}

fn stretch_text(stretch: Stretch) -> Text {
  Stretch { road, verge, from, to, buildings, nearest } = stretch
  span = if verge is :whole { ",," } else { "{verge.name},{from},{to}" }
  "{road},{span},{buildings},{nearest}\n"
}

// Gathers what `fill` prints, and passes it to `add` a piece at a time. If `fill` fails, the piece
// that it had begun isn't written.
fn write_in_pieces(
  add: fn([u8]) fails io.Error,
  fill: fn(fn(Str) fails io.Error) fails io.Error | records.Damaged,
) {
  var piece = ""
  fill(text => {
    piece.add(text)
    if piece.size >= piece_size { add(replace(edit piece, "")) }
  })

  add(piece)
}
