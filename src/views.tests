import ./samples { after_the_babies, exposed_campaign, pick_move, sleep_if_night }
import ./setup

test "the map shows every link, and fits in 80 columns" (seed: u64) {
  invented = setup.invent(seed)
  lines = map(invented).lines().map(line => "{line}")
  shown = lines[0].count("- ") + lines[2].words().count() + lines[4].count("- ")
  expect 2 * shown == invented.town.links.size
  expect lines.all(line => line.size <= 80)
}

test "the map gives the nights that gossip takes on each line" (seed: u64) {
  invented = setup.invent(seed)
  lines = map(invented).lines().map(line => "{line}")
  for at, club in invented.layout {
    column = at % row_size
    if column + 1 < row_size {
      row = lines[if at < row_size { 0 } else { 4 }]
      shown = row[(column + 1) * map_column_width - 3..][..1].to_int()
      expect shown == invented.town.nights_between(club, invented.layout[at + 1])
    }

    if at < row_size {
      shown = lines[2].pad_end(80)[column * map_column_width + 4..][..1].to_int()
      expect shown == invented.town.nights_between(club, invented.layout[at + row_size])
    }
  }
}

test "only the babies that are left are listed" {
  var campaign = Campaign(setup.invent(1))
  for baby in [Club.anglers, :dancers] { campaign.play(:kiss(baby)) }
  expect babies(campaign) == """
    Babies still waiting for a kiss:
      Bertie  +2 with the Beekeepers (40)
      Flora   +2 with the Footballers (20)
      Gus     +2 with the Gardeners (30)
      Hattie  +2 with the Historians (21)
    """
}

test "the causes that are left are listed with their costs" {
  expect causes(exposed_campaign()).starts_with("""
    Club, votes     Wants    for      Also +2      Wants     on         Also +2
    Anglers     40  trout    40k  +4  Footballers  -
    Beekeepers  40  clover   40k  +4  Historians   hives     green  +5  Choristers
    Choristers  34  -                              -
    """)
}

test "the causes fit in 80 columns" (seed: u64) {
  expect causes(after_the_babies(seed)).lines().all(line => line.size <= 80)
}

test "the news shows who has heard, who has compared notes, and when the rest will hear" {
  expect news(after_the_babies(1)) == "Nobody has promised anything yet."
  expect news(exposed_campaign()) == """
    Who has heard         Ang  Bee  Cho  Dan  Eng  Foo  Gar  His
    You    band    50k     9    10   !    !    7    12   8    9
    You    organ   70k     8    12   !    !    9    11   10   8
    Crake  pond    green   *    .    7    9    *    .    .    10
    Crake  hall    mill    8    12   *    *    9    11   10   8
    * has heard   ! has caught it out   9 will hear on day 9   . not by polling day
    """
}

test "the standing shows each side's forecast, money and meetings" {
  expect standing(exposed_campaign()) == """
    You     75 votes forecast  120k of 100k pledged  2 meetings left
    Crake  180 votes forecast    0k of 100k pledged  1 meeting left
    """
}

test "a U-turn has a row under its pledge, and the pledge is no longer added up" {
  var campaign = exposed_campaign()
  campaign.play(:retract(:band, :choristers))
  expect news(campaign) == """
    Who has heard          Ang  Bee  Cho  Dan  Eng  Foo  Gar  His
    You    band    50k      9    10   -    !    7    12   8    9
    You    band    U-turn   9    11   *    7    9    12   10   9
    You    organ   70k      8    12   *    !    9    11   10   8
    Crake  pond    green    *    .    7    9    *    .    .    10
    Crake  hall    mill     8    12   *    *    9    11   10   8
    * has heard   ! has caught it out   9 will hear on day 9   . not by polling day
    - has heard the U-turn (the row below), and no longer counts the pledge
    """
  expect standing(campaign).lines()[0].ends_with(" 70k of 100k pledged  1 meeting left")
}

// Reads the printed table after each move of a random game, and then lets the nights pass.
test "if only gossip moves, each club hears on the day that the news shows" (
  seed: u64,
  choices: [u8; 16],
) {
  var campaign = after_the_babies(seed)
  for choice in choices {
    campaign.play(pick_move(campaign, choice, favors_u_turns: true))
    shown = news(campaign)
      .lines()
      .filter(line => line.starts_with("You ") or line.starts_with("Crake "))
      .map(row => row.words().map(cell => if cell is "!" | "-" { "*" } else { "{cell}" }))
    expect shown.map(row => copy row[3..]) == days_by_waiting(campaign)
    sleep_if_night(edit campaign)
  }
}

// Marks each cell of the table on the morning that its club is first seen to know.
fn days_by_waiting(campaign: Campaign) -> List<List<Text>> {
  var later = copy campaign.news
  var rows =
    who_knows(later.pledges).map(row => row.map(knows => Text(if knows { "*" } else { "." })))
  while later.today < 12 {
    later.pass_night(campaign.setup.town)
    for at, row in who_knows(later.pledges) {
      for column, knows in row {
        if knows and rows[at][column] == "." { rows[at][column] = "{later.today}" }
      }
    }
  }

  rows
}

fn who_knows(pledges: [Pledge]) -> List<List<Bool>> {
  var rows = List<List<Bool>>()
  for pledge in pledges.sorted_by(pledge => Int(pledge.candidate)) {
    rows.push(Club.all.map(club => pledge.is_known_to(club)))
    if pledge.is_retracted() {
      rows.push(Club.all.map(club => pledge.u_turn.is_known_to(club)))
    }
  }

  rows
}
