// What the clubs want, what it would take, and which causes can't all be delivered.
import ./town { Club }

pub const budget = 100  // Money is in thousands of crowns.

pub table Plot | title: Str {
  mill         | "Mill Field"
  green        | "Goose Green"
}

// Each club wants one thing that takes money, and one that takes land.
pub table Project | club: Club   | takes_land: Bool | wording: Str {
  trout           | :anglers     | false            | "a river full of trout"
  pond            | :anglers     | true             | "a carp pond"
  clover          | :beekeepers  | false            | "clover on every verge"
  hives           | :beekeepers  | true             | "a garden city of hives"
  organ           | :choristers  | false            | "an organ that stays in tune"
  hall            | :choristers  | true             | "a concert hall"
  band            | :dancers     | false            | "a live band every Saturday"
  ballroom        | :dancers     | true             | "a ballroom"
  clock           | :engineers   | false            | "a town clock that is right"
  railway         | :engineers   | true             | "a miniature railway"
  lights          | :footballers | false            | "floodlights"
  pitch           | :footballers | true             | "a pitch with no slope"
  manure          | :gardeners   | false            | "free manure for life"
  orchard         | :gardeners   | true             | "an orchard"
  pageant         | :historians  | false            | "a pageant with real horses"
  museum          | :historians  | true             | "a museum of the town drains"
}

pub type Price = Int where 1 <= it <= budget
pub type Cost = money(Price) | land(Plot)
pub type Delight = Int where 1 <= it <= 9

// A project as it stands in one town. Its own club gets `delight` from it, and the ally less.
pub data Cause { project: Project, cost: Cost, delight: Delight, ally: Club }

pub const ally_delight = 2

pub fn Cause.points_from(self, club: Club) -> Int {
  if club == @project.club { @delight } else if club == @ally { ally_delight } else { 0 }
}

pub fn Cause.price(self) -> Int {
  if @cost is :money(price) { price } else { 0 }
}

pub type Resource = treasury | plot(Plot)

pub fn Cause.resource(self) -> Resource {
  match @cost {
    :money(_) => :treasury
    :land(plot) => :plot(plot)
  }
}

// Causes that together need more of one resource than the town has.
pub data Conflict { resource: Resource, causes: List<Cause> }

pub spec fn money_needed(causes: [Cause]) -> Int {
  causes.sum(cause => if cause.cost is :money(price) { price } else { 0 })
}

// Whether one mayor could deliver all of these.
pub spec fn can_deliver(causes: [Cause]) -> Bool {
  money_needed(causes) <= budget
    and every plot: Plot { causes.count(cause => cause.cost == :land(plot)) <= 1 }
}

// Whether the cause is one of these, and together they overdraw its resource.
pub spec fn is_in_conflict(cause: Cause, causes: [Cause]) -> Bool {
  causes.has(cause) and match cause.cost {
    :money(_) => money_needed(causes) > budget
    :land(plot) => causes.count(other => other.cost == :land(plot)) > 1
  }
}

// Whether these causes need more of this resource than the town has.
pub spec fn overdraws(causes: [Cause], resource: Resource) -> Bool {
  match resource {
    :treasury => money_needed(causes) > budget
    :plot(plot) => causes.count(cause => cause.cost == :land(plot)) > 1
  }
}

// Returns one conflict for each resource that these causes overdraw.
pub fn conflicts_among(causes: [Cause]) -> List<Conflict> {
  claim result.is_empty() == can_deliver(causes)
  claim every conflict in result {
    not can_deliver(conflict.causes) and every cause in conflict.causes { causes.has(cause) }
  }

  claim every cause: Cause {
    result.any(conflict => conflict.causes.has(cause)) == is_in_conflict(cause, causes)
  }

  // Each overdrawn resource is named once, so it's punished once, and no other is named.
  claim result.map(conflict => conflict.resource)
    == [Resource.treasury, :plot(:mill), :plot(:green)].filter(it => overdraws(causes, it))

  // A conflict has all the causes that draw on the resource that it names, in order, and no others.
  claim every conflict in result {
    conflict.causes == match conflict.resource {
      :treasury => causes.filter(cause => cause.cost is :money(_))
      :plot(plot) => causes.filter(cause => cause.cost == :land(plot))
    }
  }

  var conflicts = List<Conflict>()
  if causes.sum(cause => cause.price()) > budget {
    conflicts.push(Conflict {
      resource: :treasury,
      causes: causes.filter(cause => cause.cost is :money(_)),
    })
  }

  for plot in Plot.all {
    if causes.count(cause => cause.cost == :land(plot)) > 1 {
      conflicts.push(Conflict {
        resource: :plot(plot),
        causes: causes.filter(cause => cause.cost == :land(plot)),
      })
    }
  }

  conflicts
}
