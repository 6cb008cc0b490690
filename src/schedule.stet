// Writes a schedule as CSV. Every pair is measured and sorted before anything is written, so damage
// can't leave part of a schedule that would pass for all of it.
import io
import ./budget { Budget }
import ./join { Finished }
import ./sorter { Sorter }
import ./survey { Line }

// Lines are written in pieces of about this many bytes.
const piece_size = 1 << 15

// Writes a line for each near pair. It sorts in `folder`.
pub fn write_lines(joined: Finished, folder: Path, budget: Budget, add: fn([u8]) fails io.Error) {
  var lines = Sorter.new<Line>(folder, budget)
  survey.each_line(joined, folder, budget, line => lines.add(line))

  var text = "road,chainage,side,distance,building\n"
  lines.each_in_order(line => {
    text.add(line_text(line))
    if text.size >= piece_size { add(replace(edit text, "")) }
  })

  add(text)
}

fn line_text(line: Line) -> Text {
  place = line.measure.place.map(at => "{at.chainage},{at.side.name}") else ","
  "{line.road},{place},{line.measure.distance},{line.building}\n"
}
