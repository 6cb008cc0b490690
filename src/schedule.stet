// Writes a schedule as CSV. Every pair is measured and sorted before anything is written, so damage
// can't leave part of a schedule that would pass for all of it.
import io
import ./budget { Budget }
import ./finished { Finished }
import ./plane { Distance }
import ./sorter { Sorter }
import ./stretches { Grouper, Mark, Stretch, Verge }
import ./survey { Line }

// Lines are written in pieces of about this many bytes.
pub const piece_size = 1 << 15

// Writes a line for each near pair. It sorts in `folder`.
pub fn write_lines(joined: Finished, folder: Path, budget: Budget, add: fn([u8]) fails io.Error) {
  var lines = Sorter.new<Line>(folder, budget)
  survey.each_line(joined, folder, budget, line => lines.add(line))

  var text = "road,chainage,side,distance,building\n"
  lines.each_in_order(line => {
    text.add(line_text(line))
    if text.size >= piece_size { add(replace(edit text, "")) }
  })

  add(text)
}

fn line_text(line: Line) -> Text {
  place = line.measure.place.map(at => "{at.chainage},{at.side.name}") else ","
  "{line.road},{place},{line.measure.distance},{line.building}\n"
}

// Writes a line for each stretch in which no building is more than `gap` past the one before.
pub fn write_stretches(
  joined: Finished,
  gap: Distance,
  folder: Path,
  budget: Budget,
  add: fn([u8]) fails io.Error,
) {
  var marks = Sorter.new<Mark>(folder, budget)
  survey.each_line(
    joined,
    folder,
    budget,
    line => for verge in Verge.all {
      if stretches.mark_on(verge, line) is some(mark) { marks.add(mark) }
    },
  )

  var text = "road,side,from,to,buildings,nearest\n", grouper = Grouper.new(gap)
  marks.each_in_order(mark => {
    if grouper.add(mark) is some(stretch) { text.add(stretch_text(stretch)) }
    if text.size >= piece_size { add(replace(edit text, "")) }
  })

  if grouper.open is some(stretch) { text.add(stretch_text(stretch)) }
  add(text)
}

fn stretch_text(stretch: Stretch) -> Text {
  Stretch { road, verge, from, to, buildings, nearest } = stretch
  span = if verge is :whole { ",," } else { "{verge.name},{from},{to}" }
  "{road},{span},{buildings},{nearest}\n"
}
