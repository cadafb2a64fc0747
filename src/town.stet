// The town: its clubs, its voters, and the members that the clubs share.

// Each club and its baby have their own initial, so one letter is enough to name either.
pub table Club | title: Str    | baby: Str {
  anglers      | "Anglers"     | "Ada"
  beekeepers   | "Beekeepers"  | "Bertie"
  choristers   | "Choristers"  | "Clem"
  dancers      | "Dancers"     | "Dot"
  engineers    | "Engineers"   | "Edwin"
  footballers  | "Footballers" | "Flora"
  gardeners    | "Gardeners"   | "Gus"
  historians   | "Historians"  | "Hattie"
}

pub const club_count = 8

// How many points a voter would give the player, before the campaign has begun.
pub type Leaning = Int where -9 <= it <= 10

// A voter votes with their home club. In a second club they only carry news.
pub data Voter { home: Club, second: Club? = none, leaning: Leaning = 0 }

pub fn Voter.is_in(self, club: Club) -> Bool { @home == club or @second == club }

pub type Nights = Int where 1 <= it <= 4

// A way for gossip to get from one club to another.
pub data Link { from: Club, to: Club, nights: Nights }

table nights_to_cross(shared_members: Int) -> Nights {
  1    => 4
  2    => 3
  3    => 2
  else => 1
}

pub type Town { pub readonly voters: List<Voter>, pub readonly links: List<Link> }
  claim every link in @links { share_a_member(@voters, link.from, link.to) }

  // Any two clubs that share a member are linked, and gossip takes the time that the rules give.
  claim every link in @links { gossip_nights(@voters, link.from, link.to) == link.nights }
  claim every from: Club { has_links(@links, @voters, from, Club.all) }

pub spec fn share_a_member(voters: [Voter], a: Club, b: Club) -> Bool {
  any voter in voters {
    (voter.home == a or voter.second == a) and (voter.home == b or voter.second == b)
  }
}

// How long gossip takes straight from one club to another, going by the lists of members alone.
pub spec fn gossip_nights(voters: [Voter], a: Club, b: Club) -> Int? {
  shared = voters.count(voter => {
    (voter.home == a and voter.second == b) or (voter.home == b and voter.second == a)
  })

  if a == b or shared == 0 { none } else { max(5 - shared, 1) }
}

// Whether there's a link from this club to each of those others that it shares a member with.
spec fn has_links(links: [Link], voters: [Voter], from: Club, others: [Club]) -> Bool {
  every to in others {
    if gossip_nights(voters, from, to) is not none {
      any link in links { link.from == from and link.to == to }
    }
  }
}

pub fn Town.new(take voters: List<Voter>) -> Town {
  claim result.voters == voters

  var links = List<Link>()
  for row, from in Club.all {
    invariant every done in Club.all[..row] { has_links(links, voters, done, Club.all) }

    for to in Club.all {
      shared = voters.count(voter => voter.is_in(from) and voter.is_in(to))
      if from != to and shared > 0 {
        links.push(Link { from, to, nights: nights_to_cross(shared) })
      }
    }
  }

  Town { voters, links }
}

// The number of voters who vote with this club.
pub fn Town.votes_in(self, club: Club) -> Int { @voters.count(voter => voter.home == club) }

// How long gossip takes to go straight from one club to the other, if they share a member.
pub fn Town.nights_between(self, from: Club, to: Club) -> Nights? {
  claim result == gossip_nights(@voters, from, to)

  @links.first_where(link => link.from == from and link.to == to)?.nights
}
