// The tables and the map that show how things stand.
import unicode
import ./campaign { Campaign }
import ./causes { Cause, ally_delight, budget }
import ./news { Candidate, Pledge, Rumor }
import ./opinion { has_caught, kiss_points }
import ./setup { Setup, row_size }
import ./town { Club }
import ./words

const map_column_width = 21

pub fn map(setup: Setup) -> Text {
  top = setup.layout[..row_size]
  bottom = setup.layout[row_size..]
  var bars = "", nights = ""
  for column in 0..row_size {
    crossing = setup.town.nights_between(top[column], bottom[column])
    bars.add((if crossing is none { "" } else { "    |" }).pad_end(map_column_width))
    nights.add((crossing.map(count => "    {count}") else "").pad_end(map_column_width))
  }

  """
    {map_row(setup, top)}
    {bars.trim_end()}
    {nights.trim_end()}
    {bars.trim_end()}
    {map_row(setup, bottom)}

    (n) is a club's votes. Joined clubs share members, and the number on the line is
    how many nights gossip takes to cross it. A U-turn takes one night less, but
    never arrives before its pledge.
    """
}

fn map_row(setup: Setup, clubs: [Club]) -> Text {
  var row = ""
  for column, club in clubs {
    label = "{club.title} ({setup.town.votes_in(club)})"
    if clubs.get(column + 1) is some(next) {
      nights = setup.town.nights_between(club, next) else panic("a row's clubs share members")
      row.add("{label} ".pad_end(map_column_width - 3, '-') + "{nights}- ")
    } else {
      row.add(label)
    }
  }

  row
}

pub fn babies(campaign: Campaign) -> Text {
  rows = campaign.babies_left().map(club => {
    row: List<Text> = [
      "  {club.baby}",
      "+{kiss_points} with the {club.title} ({campaign.setup.town.votes_in(club)})",
    ]
    row
  })

  "Babies still waiting for a kiss:\n{aligned(rows)}"
}

pub fn causes(campaign: Campaign) -> Text {
  ally = "Also +{ally_delight}"
  var rows: List<List<Text>> = [["Club, votes", "Wants", "for", "", ally, "Wants", "on", "", ally]]
  for club in Club.all {
    var row: List<Text> = ["{club.title.pad_end(11)} {campaign.setup.town.votes_in(club)}"]
    for cause in campaign.setup.causes {
      if cause.project.club == club { row += cause_cells(campaign, cause) }
    }

    rows.push(row)
  }

  aligned(rows)
}

fn cause_cells(campaign: Campaign, cause: Cause) -> List<Text> {
  if campaign.promised_by(cause.project) is not none { return ["-", "", "", ""] }
  [cause.project.name, words.short_cost(cause.cost), words.signed(cause.delight), cause.ally.title]
}

pub fn news(campaign: Campaign) -> Text {
  if campaign.news.pledges.is_empty() { return "Nobody has promised anything yet." }
  var rows: List<List<Text>> = [["Who has heard", ""]]
  rows[0] += Club.all.map(club => "{club.title[..3]}")
  for pledge in campaign.news_at_the_polls().pledges.sorted_by(pledge => Int(pledge.candidate)) {
    cause = pledge.cause
    name = "{words.name(pledge.candidate).pad_end(5)}  {cause.project.name}"
    label: List<Text> = [name, words.short_cost(cause.cost)]
    rows.push(label + Club.all.map(club => " {pledge_cell(campaign, pledge, club)}"))
    if pledge.is_retracted() {
      u_turn_label: List<Text> = [name, "U-turn"]
      rows.push(u_turn_label + Club.all.map(club => " {rumor_cell(campaign, pledge.u_turn, club)}"))
    }
  }

  var key = "* has heard   ! has caught it out   9 will hear on day 9   . not by polling day"
  if campaign.news.pledges.any(pledge => pledge.is_retracted()) {
    key.add("\n- has heard the U-turn (the row below), and no longer counts the pledge")
  }

  "{aligned(rows)}\n{key}"
}

fn pledge_cell(campaign: Campaign, pledge: Pledge, club: Club) -> Text {
  if pledge.u_turn.heard_on(club) is some(day) and day <= campaign.day() { return "-" }
  if has_caught(campaign.news, club, pledge.candidate, pledge.cause) { return "!" }
  rumor_cell(campaign, pledge.word, club)
}

// Takes the rumor as it will be on polling day.
fn rumor_cell(campaign: Campaign, rumor: Rumor, club: Club) -> Text {
  day = rumor.heard_on(club) else return "."
  if day > campaign.day() { "{day}" } else { "*" }
}

pub fn standing(campaign: Campaign) -> Text {
  count = campaign.forecast()
  rows = Candidate.all.map(candidate => {
    pledged = campaign.news.platform(candidate).sum(cause => cause.price())
    row: List<Text> = [
      words.name(candidate),
      "{count.votes_for(candidate)} votes forecast",
      "{pledged}k of {budget}k pledged",
      "{campaign.meetings_left(candidate).with_noun("meeting", "meetings")} left",
    ]
    row
  })

  unicode.format_table(rows, [:left, :right, :right]).trim_end()
}

fn aligned(rows: [List<Text>]) -> Text { unicode.format_table(rows, []).trim_end() }
