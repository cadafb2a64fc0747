import ./samples { exposed_campaign, pick_move }
import ./town { Club }

fn line_for(move: Move) -> Text {
  match move {
    :kiss(club) => "kiss {club.baby}"
    :promise(project) => "promise {project.name}"
    :meet(first, second) => "meet {first.name} {second.name}"
    :retract(project, club) => "retract {project.name} {club.name}"
  }
}

fn fits_the_screen(text: Str) -> Bool { text.lines().all(line => line.size <= 80) }

test "any game ends in a count after one move a day, and fits the screen" (
  seed: u64,
  choices: [u8; 11],
) {
  var (session, text) = start(seed, :hasty)
  favors_u_turns = each(false, true)
  for choice in choices {
    expect not session.is_over() and fits_the_screen(text)
    text = session.respond(line_for(pick_move(session.campaign, choice, favors_u_turns)))
  }

  expect session.is_over() and fits_the_screen(text)
  expect text.contains("=== Polling day ===") and text.contains("the new mayor of")
  expect text.contains("\n\n{results.explanation(session.campaign)}\n\nYou ")
}

test "looking at a page costs no turn" {
  var (session, _) = start(1, :hasty)
  before = copy session
  text = session.respond(each(Page.all).name)
  expect session == before and fits_the_screen(text)
  expect text.ends_with("Your move: kiss BABY, or help.")
}

test "each page shows what it's named for" {
  campaign = exposed_campaign()
  (line, shown) = each(
    ("map", views.map(campaign.setup)),
    ("causes", views.causes(campaign)),
    ("news", views.news(campaign)),
    ("poll", "{results.explanation(campaign)}\n\n{views.standing(campaign)}"),
    ("rules", manual.rules()),
    ("help", "{manual.help}"),
  )
  var session = Session { campaign, style: :hasty }
  expect session.respond(line).contains("{shown}\n\nYour move: ")
}

test "a morning tells what gossip exposed, and then all that the player needs to move" {
  var session = Session { campaign: exposed_campaign(), style: :hasty }
  _ = session.respond("promise railway")

  // The Anglers get the organ on day 8 and the band on day 9, as the news table said they would.
  expect not session.respond("promise pageant").contains("The Anglers")
  text = session.respond("promise ballroom")
  expect text.contains("""
    === Day 9 of 11 ===
      + The Engineers hear of Crake's hall, and approve.
      ! The Anglers and Engineers find that you promised 120k of a 100k budget for
        band and organ!
    """)
  now = session.campaign
  expect text.contains(paragraphs([views.causes(now), views.news(now), views.standing(now)]))
}

test "a refusal says what's wrong with the move" {
  var (early, _) = start(1, :hasty)
  expect early.respond("kiss ada") == "That baby has been kissed quite enough."

  var session = Session { campaign: exposed_campaign(), style: :hasty }
  expect session.respond("meet a a") == "A meeting takes two different clubs."
  expect session.respond("meet a b")
    .ends_with("meet CLUB CLUB, retract CAUSE CLUB, try MOVE, or help.")
  expect session.respond("meet a b").ends_with("Your move: promise CAUSE, try MOVE, or help.")
  expect session.respond("meet a b") == "You've called all 2 of your meetings."
}

test "the prompt offers a U-turn only between the first pledge and the U-turn" {
  var (session, _) = start(1, :hasty)
  for club in Club.all { _ = session.respond("kiss {club.name}") }
  without = "Your move: promise CAUSE, meet CLUB CLUB, try MOVE, or help."
  expect session.respond("") == without
  expect session.respond("promise museum")
    .ends_with("Your move: promise CAUSE, meet CLUB CLUB, retract CAUSE CLUB, try MOVE, or help.")
  expect session.respond("retract museum historians").ends_with(without)
}

test "help and rules explain the U-turn" {
  var (session, _) = start(1, :hasty)
  text = session.respond(each("help", "rules"))
  expect text.contains("retract") and text.contains("U-turn")
}

test "the rules give a U-turn's speed" {
  text = manual.rules().replace("\n", " ")
  expect text.contains("A U-turn takes one night less than the map shows")
}

test "wherever the game says that a U-turn is quicker, it says that it waits for its pledge" {
  var (session, opening) = start(1, :hasty)
  session.campaign = exposed_campaign()
  var texts: List<Text> = [opening, session.respond("retract band choristers")]
  for page in Page.all { texts.push(session.respond(page.name)) }
  sentences = texts.flat_map(text => text.replace("\n", " ").split('.').map(part => "{part}"))
  speeds = sentences.filter(sentence => sentence.contains("night less"))
  expect not speeds.is_empty()
  for sentence in speeds {
    expect sentence.contains("but never")
      and sentence.contains("before")
      and sentence.contains("pledge")
  }
}

test "a mistake or a refused move is explained, and costs no turn" {
  (line, answer) = each(
    ("", "Your move: kiss BABY, or help."),
    ("dance", "That isn't a command. Type help to list them."),
    ("kiss clem", "That club has no baby this year."),
    ("promise pond", "Not while there's a baby left to kiss."),
  )
  var (session, _) = start(1, :hasty)
  before = copy session
  expect session.respond(line) == answer and session == before
}

test "no line is too strange" (line: Text) {
  var (session, _) = start(1, :hasty)
  expect not session.respond(line).is_empty()
}

test "trying a move forecasts it, and changes nothing" {
  var session = Session { campaign: exposed_campaign(), style: :hasty }
  before = copy session

  // Five points with the 38 Engineers win over a quarter of them. More money convinces nobody.
  expect session.respond("try promise railway")
    == "If only gossip moves after that: you 85 (+10), Crake 170."
  expect session.respond("try promise trout").contains("(0), Crake 180.\n  ! The Anglers")
  expect session.respond("try promise band") == "That cause has been taken up already."
  expect session == before
}
