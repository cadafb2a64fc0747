# Promises After the Babies

This is a game for one player at a terminal, about the art of promising too much. You and Alderman
Crake, who is played by the computer, are running for mayor of an invented town. It has six babies
to kiss. After that there are only promises, and you'll both make more than the town can pay for.
The winner is usually whoever's contradictions surface after polling day.

Build the game with `stet build`, and then start it in one of these ways.

    tmp/main                    # a new town
    tmp/main --seed 1           # the same town every time
    tmp/main --seed 1 --easy    # a rival who doesn't plan ahead

## An example

Here are the first five days of `tmp/main --seed 1 --easy`. You type what follows each `>`, and
`...` stands for lines that are left out.

```text
...
Crake kisses Ada, who takes the bait. The Anglers melt.
...
> kiss dot
You kiss Dot, who kicks in perfect time. The Dancers melt.
...
> kiss hattie
You kiss Hattie, who has seen it all before. The Historians melt.
...
> kiss flora
You kiss Flora, who rolls about clutching a shin. The Footballers melt.
That was the last baby in town. From now on it will have to be promises.
...
> promise band
You promise the Dancers a live band every Saturday, for 50k.
...
Who has heard         Ang  Bee  Cho  Dan  Eng  Foo  Gar  His
You    band    50k     9    10   6    *    7    12   8    9
Crake  organ   70k     7    12   *    6    9    10   10   7
Crake  pond    green   *    .    8    10   7    .    .    11
* has heard   ! has caught it out   9 will hear on day 9   . not by polling day
...
> try promise manure
If only gossip moves after that: you 77 (-29), Crake 178.
  ! The Beekeepers, Choristers, Dancers, Engineers, Footballers and Gardeners
    find that you promised 110k of a 100k budget for band and manure!
> promise railway
You promise the Engineers a miniature railway, on Mill Field.
...
```

The manure would have overspent the budget while there was still time for six clubs to notice. The
railway only takes land, so it's safe for now.

## How to play

The campaign lasts eleven days, and the town votes on the twelfth. Each day Crake makes one move and
then you make one, and nobody may pass. The first four lines here are moves, and the rest are free.

| Type | To |
|-|-|
| `kiss ada` | kiss a baby, which is the only move while there are any left |
| `promise pond` | pledge money or a plot of land to the club that wants that cause |
| `meet anglers dancers` | have any two clubs share all they've heard about both of you, twice a game |
| `retract pond anglers` | tell a club that you've gone back on a pledge, once a game, in place of a meeting |
| `try promise pond` | see what a move would do to polling day, without making it |
| `map`, `causes`, `news` | see how fast gossip travels, what's wanted, and who has heard what |
| `poll` | see how each club is set to vote, and why |
| `rules`, `help`, `quit` | read the rules, list the commands, or leave |

**Votes.** The town has eight clubs. Each voter votes with their home club, and some carry news to a
second one. The more points you have with a club, the more of its votes you get. A kiss earns 2
points with the baby's club alone. A pledge is made in front of the club that wants it, and earns
points there at once, and 2 with a second club when word gets to it.

**Gossip.** News travels by night between clubs that share members. A pledge takes four nights to
cross when they share one, three when they share two, and two when they share three.

**Contradictions.** The town has a budget of 100k and two plots. Your pledges are a *contradiction*
if they need more than the budget, or one plot twice. A club *counts* each pledge that it has heard.
When those contradict each other, it has *caught them out*: it stops believing them, and takes off 2
points for the budget or for that plot. So tell the truth early, save the rest for late and far
away, and keep a meeting for when Crake does the same.

**U-turns.** Retracting a pledge is a *U-turn*, and you have to tell it to a club that has heard the
pledge. It crosses each line of the map in one night less than a pledge does, but never gets to a
club before its pledge. A club that hears it stops counting that pledge, and forgives you if the
rest fit. The club that wanted the cause takes off 2 points, if it hears in time. Crake can make a
U-turn too, except with `--easy`.

**The ending.** The count gives each club's reasons, and whoever has more votes is mayor. Then you
learn what came out too late. A pledge *got away* if it's part of a contradiction among your
unretracted pledges, and no club has it caught out on polling day.

## What's proved

The compiler proves each of these for any town and any moves, provided that the game doesn't panic
or hang.

### The rules
- Pledges contradict each other exactly when they need more than the budget, or one plot twice.
- A club catches a candidate out exactly when the pledges that it counts are a contradiction, and it
  believes the rest. So a candidate who could keep everything is never caught, unless the club still
  counts a pledge that they've retracted.
- A candidate's points come from kisses, believed pledges, contradictions and U-turns, as described
  above, and from nothing else.
- A new pledge or U-turn is known to one club. At a meeting just those two clubs learn, and each
  learns all that the other knew. Otherwise a club hears on the morning that gossip is due, and
  never earlier or later. No club hears of a U-turn before its pledge.
- Each candidate makes one move a day, Crake first. A move is refused just when the rules forbid it,
  and one that's allowed does what it says. A line that isn't a legal move costs no turn.
- No baby is kissed twice, nothing is promised while one is left, and no cause is promised twice.
  Nobody makes more than one U-turn, or spends more than two meetings.

### The count
- Every voter is counted once, by their own leaning and their home club's opinions.
- The list of reasons for a club's vote adds up to each candidate's points there.
- The forecast counts the news as it will be on polling day if only gossip moves, and no night
  changes it.
- The declaration is written from the count on polling day, and names the candidate with more votes.

### The ending
- The ending is written from a list of the contradictions among unretracted pledges. One is listed
  just if a pledge in it got away, or no club has heard enough of its pledges to know of it. The
  list marks just the pledges that got away.
- The ending never says that every contradiction came out while there's one that no club has heard
  enough of.
- The search for who finds out gives the first day, and the first club in the alphabet on that day,
  to have heard enough of the listed pledges, including one that got away if any did. For a U-turn,
  it gives the day on which the club that wanted the cause hears.

### Crake
- He only picks legal moves, and with `--easy` never a U-turn.
- He won't make a pledge that gossip will leave caught out on polling day, unless that's true of
  every pledge left.
- He never calls a meeting that exposes him and not you. A meeting exposes a candidate if it leaves
  a club with a pledge of theirs caught out on polling day, and gossip alone wouldn't have.
- Of the other moves, he picks one that he rates highest. With `--easy`, that rating is his majority
  in the forecast, less 15 for a meeting before the last day.

## What's only tested

- What reaches the screen is only tested. That covers the printed reasons and totals, who is said to
  hear, find or forgive, the days in the news table, the map, the pages and the example above.
- So are the wording and order of the ending's entries, which U-turns get one, and which retracted
  pledge an entry names. The votes and endings of random whole elections are compared with a
  separate model of the rules.
- Tests check that a typed line is read as the right move, that the game then makes that move and
  the one that Crake picks, that `--easy` chooses the easy Crake, and that the exit codes are right.
- The proofs take the budget, the number of meetings and the length of the campaign from the code,
  so only the tests would notice a wrong one.
- Tests check that an invented town is connected and can't tie, that nobody can stay honest in it,
  and that every campaign reaches polling day with no panic.
- Crake's rating of his moves without `--easy` is only tested, and so is whether he plays well. On
  the last day of random games, no meeting that he's willing to call would have won him a better
  count against the player's best reply. In 60 towns, his meetings expose a careless player on the
  spot in at least 45, or 54 with `--easy`. In a few fixed towns he beats that player, and mostly
  gets a contradiction past polling day. Against random moves in 60 towns, he makes a U-turn in at
  least one.

Crake's speed was only measured by hand. His slowest answer in 60 games took 0.2 seconds.

## Working on the game

SPEC.md is the brief, and NOTES.md has the rules that must always hold and the finer points of play.
Each module in src/ has its tests beside it. The tests in src/games/ play whole games,
src/model.tests is the separate model, and the scripts in test/ run the built program. Check a
change with `stet prove --thorough` and then `stet test --thorough --scripts`.
