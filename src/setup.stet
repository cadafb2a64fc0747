// Invents a town from a seed.
import random
import ./causes { Cause, Plot, Price, Project }
import ./town { Club, Town, Voter, club_count }

// All that's fixed before the campaign begins.
pub data Setup {
  name: Text,
  town: Town,
  layout: List<Club>,  // The map's top row from left to right, and then its bottom row.
  causes: List<Cause>,
  babies: List<Club>,  // The clubs that have a baby to kiss.
}

pub fn Setup.cause(self, project: Project) -> Cause {
  @causes.first_where(cause => cause.project == project) else panic("every project is on offer")
}

pub const row_size = club_count / 2
const baby_count = 6

const name_starts: List<Text> = ["Much", "Little", "Upper", "Nether", "Chipping", "Long", "Market"]
const name_ends: List<Text> = ["Fibbing", "Waffle", "Hedging", "Dithering", "Bluster", "Tattle"]

pub fn invent(seed: u64) -> Setup {
  var rng = random.new(seed)
  name = "{pick(edit rng, name_starts)} {pick(edit rng, name_ends)}"
  layout = shuffled(edit rng, Club.all)
  var voters = invent_voters(edit rng)
  share_members(edit rng, layout, edit voters)
  babies = rng.sample(Club.all, baby_count).sorted_by(club => Int(club))
  Setup { name, town: Town(voters), layout, causes: invent_causes(edit rng), babies }
}

// Each club's leanings are spread evenly, so it starts out split down the middle. Just one club
// has an odd size, so the town can't tie.
fn invent_voters(edit rng: random.Rng) -> List<Voter> {
  odd_club = pick(edit rng, Club.all)
  var voters = List<Voter>()
  for home in Club.all {
    size = 2 * rng.between(10, 20) + Int(home == odd_club)
    for rank in 0..size {
      voters.push(Voter { home, leaning: (2 * rank + 1) * 10 / size - 9 })
    }
  }

  voters
}

// Joins the clubs in a ring around the map, with one shortcut across its middle.
fn share_members(edit rng: random.Rng, layout: [Club], edit voters: List<Voter>) {
  var neighbors = List<(Club, Club)>()
  for row in layout.chunks(row_size) {
    for column in 1..row_size { neighbors.push((row[column - 1], row[column])) }
  }

  for column in [0, rng.between(1, row_size - 2), row_size - 1] {
    neighbors.push((layout[column], layout[row_size + column]))
  }

  shared_counts = shuffled(edit rng, [1, 1, 2, 2, 2, 2, 3, 3, 3])
  for index, (home, second) in neighbors {
    for _ in 0..shared_counts[index] {
      at = voters.find_where(voter => voter.home == home and voter.second is none)
        else panic("a club has more members than it shares")
      voters[at].second = second
    }
  }
}

// No three of these fit in the budget.
const prices: List<Price> = [30, 40, 40, 40, 50, 50, 60, 70]

fn invent_causes(edit rng: random.Rng) -> List<Cause> {
  price_by_club = shuffled(edit rng, prices)
  plot_by_club = shuffled(edit rng, List.filled_by(club_count, at => Plot.all[at % Plot.all.size]))
  Project.all.map(project => {
    ally = pick(edit rng, Club.all.filter(club => club != project.club))
    if project.takes_land {
      plot = plot_by_club[Int(project.club)]
      Cause { project, cost: :land(plot), delight: rng.between(3, 5), ally }
    } else {
      price = price_by_club[Int(project.club)]
      Cause { project, cost: :money(price), delight: price / 10, ally }
    }
  })
}

fn pick<T: Copy>(edit rng: random.Rng, choices: [T]) -> T { choices[rng.below(choices.size)] }

fn shuffled<T: Copy>(edit rng: random.Rng, items: [T]) -> List<T> { rng.sample(items, items.size) }
