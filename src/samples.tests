// A small town and some causes, for tests that work their answers out by hand.
import ./causes { Cause, Cost, Project }
import ./town { Club, Town, Voter }

// Anglers -1- Beekeepers -2- Choristers -1- Dancers, and nobody else shares a member.
pub fn chain_town() -> Town {
  Town(
    sharing(:anglers, :beekeepers, 4)
      + sharing(:beekeepers, :choristers, 3)
      + sharing(:choristers, :dancers, 4)
  )
}

fn sharing(home: Club, second: Club, count: Size) -> List<Voter> {
  List.filled(count, Voter { home, second })
}

pub fn cause(project: Project, cost: Cost, ally: Club = :historians) -> Cause {
  Cause { project, cost, delight: 4, ally }
}
