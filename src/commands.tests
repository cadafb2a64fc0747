test "every baby, cause and club can be named in full" {
  club = each(Club.all)
  expect parse("kiss {club.baby}") == :play(:kiss(club))
  expect parse("kiss {club.title}") == :play(:kiss(club))
  expect parse("meet {club.title} dancers") == :play(:meet(club, :dancers))
  for project in Project.all {
    expect parse("promise {project.name}") == :play(:promise(project))
    expect parse("retract {project.name} {club.title}") == :play(:retract(project, club))
  }
}

test "capitals, spacing and filler words don't matter" {
  expect parse("  MEET the Anglers\twith the Dancers ") == :play(:meet(:anglers, :dancers))
  expect parse(each("", " \t")) is none
  expect parse("Map") == :show(:map) and parse("quit") == :quit
}

test "a name can be cut short, unless that could mean two things" {
  expect parse("meet a h") == :play(:meet(:anglers, :historians))
  expect parse("kiss g") == :play(:kiss(:gardeners))
  expect parse("promise cloc") == :play(:promise(:clock))
  expect parse("promise clo") fails :which_cause
}

test "a mistake says what was missing" {
  expect parse(each("kiss", "kiss zed", "kiss ada dot")) fails :which_baby
  expect parse(each("promise", "promise moon", "promise pond hall")) fails :which_cause
  expect parse(each("meet a", "meet a z", "meet a b c")) fails :which_clubs
  expect parse(
    each("retract", "retract pond", "retract a pond", "retract pond z", "retract pond a b")
  ) fails :which_pledge
  expect parse(each("dance", "the", "quit now", "é")) fails :unknown_command
}

test "try goes before a move" {
  expect parse("try promise pond") == :preview(:promise(:pond))
  expect parse("try") fails :which_move
  expect parse("try meet a") fails :which_clubs
}
