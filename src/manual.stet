// What the game says about itself.
import ./campaign { last_day, meetings_each }
import ./causes { Plot, ally_delight, budget }
import ./opinion { contradiction_penalty, kiss_points, u_turn_penalty }
import ./setup { Setup }
import ./words

pub fn welcome(setup: Setup, seed: u64) -> Text {
  plots = words.listed(Plot.all.map(plot => "{plot.title}"))
  scene = words.wrapped("""
    {setup.name} is choosing a mayor, and it's you or Alderman Crake. The town has
    {setup.town.voters.size} voters, {budget}k in the bank, two empty plots ({plots}) and only
    {setup.babies.size} babies. When the babies run out you'll have to make promises, and you'll
    make more than you can keep. See that nobody compares notes until the votes are in.
    """)
  "PROMISES AFTER THE BABIES (town {seed})\n\n{scene}\nType rules to learn more."
}

pub const farewell = "You withdraw from the race, to spend more time with your family."

pub const help = """
  kiss BABY            kiss a baby, as in: kiss ada
  promise CAUSE        pledge money or land to a club, as in: promise pond
  meet CLUB CLUB       have two clubs share all they've heard, as in: meet a d
  retract CAUSE CLUB   tell a club of a U-turn on a pledge, as in: retract pond a
  try MOVE             see what a move would do, as in: try promise pond
  map                  the clubs, and how long gossip takes between them
  causes               what the clubs still want
  news                 who has heard each pledge, and when the rest will
  poll                 how each club is set to vote, and why
  rules                how the game works
  quit                 leave the race
  A name can be cut short, as long as it's clear.
  """

pub fn rules() -> Text {
  [
    """
      Each day Crake makes one move, and then you do. Nobody may pass. After {last_day} days the
      town votes.
      """,
    "Babies come first. Each is kissed once, for {kiss_points} points with its club.",
    """
      Then come promises. You take up a cause, which is then closed to Crake, in front of the club
      that wants it. That earns the points shown, and {ally_delight} more with a second club once
      word gets there.
      """,
    """
      Gossip travels by night, through members that two clubs share. Instead of promising you may
      call a meeting, {meetings_each} times in all, where any two clubs tell each other everything
      that they've heard about both of you.
      """,
    """
      A club catches you out when the pledges that it has heard from you come to more than
      {budget}k, or use one plot twice. It stops believing all your pledges of that money or that
      plot, and takes off {contradiction_penalty} points as well. What it hasn't heard can't
      hurt you.
      """,
    """
      Once a game you may make a U-turn: retract a pledge of yours, by telling a club that has heard
      it. That takes the day's move and one of your meetings, and the cause stays closed. A U-turn
      takes one night less than the map shows to cross each line, but never gets to a club before
      the pledge does. A club that hears it gives no points for that pledge, and forgives you if the
      rest now fit. The club that wanted the cause takes off {u_turn_penalty} points as well. A club
      that hasn't heard may still believe the pledge, or catch it out.
      """,
    """
      Every voter votes once, with one club. A club that's level on points splits evenly, and each
      point of lead wins over about a twentieth of it. The most votes in town wins.
      """,
  ]
    .map(rule => words.wrapped(rule))
    .join("\n\n")
}
