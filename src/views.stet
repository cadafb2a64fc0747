// The tables and the map that show how things stand.
import ./setup { Setup, row_size }
import ./town { Club }

const map_column_width = 21

pub fn map(setup: Setup) -> Text {
  top = setup.layout[..row_size]
  bottom = setup.layout[row_size..]
  var bars = "", nights = ""
  for column in 0..row_size {
    crossing = setup.town.nights_between(top[column], bottom[column])
    bars.add((if crossing is none { "" } else { "    |" }).pad_end(map_column_width))
    nights.add((crossing.map(count => "    {count}") else "").pad_end(map_column_width))
  }

  """
    {map_row(setup, top)}
    {bars.trim_end()}
    {nights.trim_end()}
    {bars.trim_end()}
    {map_row(setup, bottom)}

    (n) is a club's votes. Joined clubs share members, and the number on the line is
    how many nights gossip takes to cross it.
    """
}

fn map_row(setup: Setup, clubs: [Club]) -> Text {
  var row = ""
  for column, club in clubs {
    label = "{club.title} ({setup.town.votes_in(club)})"
    if clubs.get(column + 1) is some(next) {
      nights = setup.town.nights_between(club, next) else panic("a row's clubs share members")
      row.add("{label} ".pad_end(map_column_width - 3, '-') + "{nights}- ")
    } else {
      row.add(label)
    }
  }

  row
}
