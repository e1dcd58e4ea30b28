// Draws untidy CSV files, which have to be read just as their tidy forms are.
import random

pub fn shuffled_positions(count: Size, edit rng: random.Rng) -> List<Int> {
  var positions = List.filled_by(count, at => at)
  rng.shuffle(edit positions)
  positions
}

// Writes the cells as an untidy CSV file: the columns are in any order, and there are quotes,
// spaces and blank rows here and there.
pub fn untidy_csv(rows: [List<Text>], edit rng: random.Rng) -> Text {
  columns = shuffled_positions(rows[0].size, edit rng)
  var file = ""
  for row in rows {
    file += ["", "", "", "\n", "  \n", ",,,\r\n"][rng.below(6)]
    for turn, column in columns {
      (space, quote) = (["", "", " ", "\t"][rng.below(4)], ["", "\""][rng.below(2)])
      file += "{if turn > 0 { "," } else { "" }}{space}{quote}{row[column]}{quote}{space}"
    }

    file += ["\n", "\r\n"][rng.below(2)]
  }

  file
}
