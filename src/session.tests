import ./samples { exposed_campaign }

fn line_for(move: Move) -> Text {
  match move {
    :kiss(club) => "kiss {club.baby}"
    :promise(project) => "promise {project.name}"
    :meet(first, second) => "meet {first.name} {second.name}"
  }
}

fn fits_the_screen(text: Str) -> Bool { text.lines().all(line => line.size <= 80) }

test "any game ends in a count after one move a day, and fits the screen" (
  seed: u64,
  choices: [u8; 11],
) {
  var (session, text) = start(seed, :hasty)
  for choice in choices {
    expect not session.is_over() and fits_the_screen(text)
    moves = session.campaign.legal_moves()
    text = session.respond(line_for(moves[Int(choice) % moves.size]))
  }

  expect session.is_over() and fits_the_screen(text)
  expect text.contains("=== Polling day ===") and text.contains("the new mayor of")
  expect text.contains("\n\n{results.explanation(session.campaign)}\n\nYou ")
}

test "looking at a page costs no turn" {
  var (session, _) = start(1, :hasty)
  before = copy session
  text = session.respond(each(Page.all).name)
  expect session == before and fits_the_screen(text)
  expect text.ends_with("Your move: kiss BABY, or help.")
}

test "a mistake or a refused move is explained, and costs no turn" {
  (line, answer) = each(
    ("", "Your move: kiss BABY, or help."),
    ("dance", "That isn't a command. Type help to list them."),
    ("kiss clem", "That club has no baby this year."),
    ("promise pond", "Not while there's a baby left to kiss."),
  )
  var (session, _) = start(1, :hasty)
  before = copy session
  expect session.respond(line) == answer and session == before
}

test "no line is too strange" (line: Text) {
  var (session, _) = start(1, :hasty)
  expect not session.respond(line).is_empty()
}

test "trying a move forecasts it, and changes nothing" {
  var session = Session { campaign: exposed_campaign(), style: :hasty }
  before = copy session

  // Five points with the 38 Engineers win over a quarter of them. More money convinces nobody.
  expect session.respond("try promise railway")
    == "If only gossip moves after that: you 85 (+10), Crake 170."
  expect session.respond("try promise trout").contains("(0), Crake 180.\n  ! The Anglers")
  expect session.respond("try promise band") == "That cause has been taken up already."
  expect session == before
}
