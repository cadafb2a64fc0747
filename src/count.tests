import ./samples { cause }

// Five Anglers, of whom the most reluctant is also a Dancer, and two Dancers.
fn small_town() -> Town {
  Town([
    Voter { home: :anglers, second: :dancers, leaning: -4 },
    Voter { home: :anglers, leaning: -3 },
    Voter { home: :anglers, leaning: 0 },
    Voter { home: :anglers, leaning: 1 },
    Voter { home: :anglers, leaning: 3 },
    Voter { home: :dancers, leaning: 0 },
    Voter { home: :dancers, leaning: 1 },
  ])
}

fn Count.split(self, club: Club) -> (Int, Int) {
  (@clubs[Int(club)].for_player, @clubs[Int(club)].for_rival)
}

test "with nothing to go on, voters follow their leanings" {
  count = count_votes(small_town(), News(), [])
  expect count.split(:anglers) == (2, 3) and count.split(:dancers) == (1, 1)
  expect count.majority_of(:player) == -1 and count.majority_of(:rival) == 1
}

test "each point of lead wins over the next voters, for either candidate" {
  var news = News()
  kisses = [Kiss { candidate: :rival, club: :anglers }]
  expect count_votes(small_town(), news, kisses).split(:anglers) == (1, 4)
  news.announce(:player, cause(:pond, :land(:mill)))
  expect count_votes(small_town(), news, kisses).split(:anglers) == (3, 2)
  expect count_votes(small_town(), news, []).split(:anglers) == (4, 1)
}

test "a member of two clubs votes once, by their home club's opinion" {
  var news = News()
  news.announce(:player, cause(:ballroom, :land(:mill)))
  count = count_votes(small_town(), news, [Kiss { candidate: :player, club: :dancers }])
  expect count.split(:anglers) == (2, 3) and count.split(:dancers) == (2, 0)
  expect count.votes_for(:player) == 4 and count.votes_for(:rival) == 3
}
