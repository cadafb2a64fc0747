// One game, as a conversation: a line comes in, and text goes out.
import ./campaign { Campaign, Move, Refusal, last_day, meetings_each, polling_day }
import ./commands { Page }
import ./count { count_votes }
import ./ending
import ./manual
import ./results
import ./rival { Style }
import ./setup
import ./story
import ./views

pub type Session { campaign: Campaign, style: Style, has_quit: Bool = false }

// Returns the game, waiting for the player's first move, and all that's to be said until then.
pub fn start(seed: u64, style: Style) -> (Session, Text) {
  var session = Session { campaign: Campaign(setup.invent(seed)), style }
  opening = [
    manual.welcome(session.campaign.setup, seed),
    views.map(session.campaign.setup),
    session.day_heading(),
  ]
  text = paragraphs(opening + session.run_until_players_turn())
  (session, text)
}

pub fn Session.is_over(self) -> Bool { @has_quit or @campaign.stage == :polling }

pub fn Session.respond(edit self, line: Str) -> Text {
  // Only a legal move changes the campaign. A mistake, a refusal, a page or a `try` costs no turn.
  claim @campaign == old @campaign
    or (commands.parse(line) returns some(:play(move)) and (old @campaign).refusal(move) is none)

  command = commands.parse(line) catch mistake { return mistake.advice }
  match command {
    none => @prompt()
    some(:show(page)) => paragraphs([@page(page), @prompt()])
    some(:play(move)) => {
      told = @play(move) catch refusal { return excuse(refusal) }
      paragraphs([told] + @run_until_players_turn())
    }
    some(:preview(move)) => {
      var imagined = copy @campaign
      imagined.play(move) catch refusal { return excuse(refusal) }
      story.preview(@campaign, imagined)
    }
    some(:quit) => {
      @has_quit = true
      manual.farewell
    }
  }
}

fn Session.play(edit self, move: Move) -> Text {
  :turn(candidate) = @campaign.stage else fail Refusal.out_of_turn
  before = copy @campaign
  @campaign.play(move)
  story.move_made(candidate, move, before, @campaign)
}

fn Session.run_until_players_turn(edit self) -> List<Text> {
  var told = List<Text>()
  loop {
    match @campaign.stage {
      :turn(:player) => return told + @briefing()
      :turn(:rival) => {
        move = rival.choose_move(@campaign, :rival, @style)
        told.push(@play(move) catch _ { panic("the rival's moves are legal") })
      }
      :night => {
        evening = copy @campaign.news
        @campaign.sleep()
        told.push(([@day_heading()] + story.reactions(evening, @campaign.news)).join("\n"))
      }
      :polling => return told + @election()
    }
  }
}

fn Session.day_heading(self) -> Text {
  day = @campaign.day()
  if day == polling_day { "=== Polling day ===" } else { "=== Day {day} of {last_day} ===" }
}

// What the player needs to choose a move.
fn Session.briefing(self) -> List<Text> {
  if @campaign.has_babies_left() { return [views.babies(@campaign), @prompt()] }
  [views.causes(@campaign), views.news(@campaign), views.standing(@campaign), @prompt()]
}

fn Session.prompt(self) -> Text {
  if @campaign.has_babies_left() { return "Your move: kiss BABY, or help." }
  if @campaign.meetings_left(:player) == 0 { return "Your move: promise CAUSE, try MOVE, or help." }
  can_retract = @campaign.legal_moves().any(move => move is :retract(_, _))
  u_turn = if can_retract { "retract CAUSE CLUB, " } else { "" }
  "Your move: promise CAUSE, meet CLUB CLUB, {u_turn}try MOVE, or help."
}

fn Session.election(self) -> List<Text> {
  proved require @campaign.stage == :polling and @campaign.news.today == polling_day

  // The result and the ending both go by the news as it really stands on polling day.
  spec town = @campaign.setup.town
  spec count = count_votes(town, @campaign.news, @campaign.kisses)
  claim result.size == 3
  claim result[0] == results.explanation(@campaign)
  claim result[1] == results.declaration(count, @campaign.setup.name)
  claim result[2] == ending.aftermath(town, @campaign.news)

  [
    results.explanation(@campaign),
    results.declaration(@campaign.forecast(), @campaign.setup.name),
    ending.aftermath(@campaign.setup.town, @campaign.news),
  ]
}

fn Session.page(self, page: Page) -> Text {
  match page {
    :map => views.map(@campaign.setup)
    :causes => views.causes(@campaign)
    :news => views.news(@campaign)
    :poll => paragraphs([
      "If from now on only gossip moves, polling day will go like this.",
      results.explanation(@campaign),
      views.standing(@campaign),
    ])
    :rules => manual.rules()
    :help => manual.help
  }
}

table excuse(refusal: Refusal) -> Text {
  :out_of_turn      => "It isn't your turn."
  :babies_first     => "Not while there's a baby left to kiss."
  :no_baby          => "That club has no baby this year."
  :already_kissed   => "That baby has been kissed quite enough."
  :already_promised => "That cause has been taken up already."
  :same_club        => "A meeting takes two different clubs."
  :no_meetings_left => "You've called all {meetings_each} of your meetings."
  :second_u_turn    => "You've already made your one U-turn."
  :not_own_pledge   => "You can only go back on a pledge that you made."
  :pledge_unheard   => "That club hasn't heard that pledge."
}

fn paragraphs(texts: [Text]) -> Text { texts.join("\n\n") }
