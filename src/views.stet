// What players are shown.
import unicode { Align }
import ./market { Market }
import ./names { Name }

// Rows are indented, so a name can never pass for the "ok" that ends a reply.
fn columns(rows: [List<Text>], alignments: [Align]) -> Text {
  unicode.format_table(rows, alignments).lines().map(line => "  {line.trim_end()}\n").join("")
}

fn seat_names(shown: Market) -> Text { shown.seats.map(seat => "{seat.name}").join(", ") }

pub fn markets(listed: [(Name, Market)]) -> Text {
  if listed.is_empty() {
    return "No market is waiting for players. You can `open` one.\n"
  }

  var rows: List<List<Text>> = [["market", "restaurants"]]
  for (name, each) in listed { rows.push([name, seat_names(each)]) }
  columns(rows, [:left, :left])
}
