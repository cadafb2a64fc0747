# Promises After the Babies

A campaign duel for the terminal. You and Alderman Crake, played by the computer, are running for
mayor of an invented town. It has six babies to kiss. After that there are only promises, and you'll
both make more than the budget and the land can cover. The winner is usually whoever's
contradictions surface after polling day.

    stet build
    tmp/main                    # a new town
    tmp/main --seed 1           # the same town every time
    tmp/main --seed 1 --easy    # a rival who doesn't plan ahead

## Playing

There are eleven days, and one move each a day. Type a line at a time.

| Type | To |
|-|-|
| `kiss ada` | kiss a baby, while there are any |
| `promise pond` | pledge money or a plot to the club that wants it |
| `meet anglers dancers` | have two clubs share all they've heard about both of you, twice a game |
| `retract pond anglers` | tell a club that you've gone back on a pledge, once a game, in place of a meeting |
| `try promise pond` | see what a move would do to polling day, without making it |
| `map`, `causes`, `news` | see how fast gossip travels, what's wanted, and who has heard what |
| `poll` | see how each club is set to vote, and why |
| `rules`, `help`, `quit` | |

Gossip crosses between clubs that share members, in two to four nights. A club that has heard you
pledge more than 100k, or one plot twice, stops believing those pledges and marks you down as well.
So tell the truth early, save the rest for late and far away, and keep a meeting for when Crake
does the same. At the end, the count gives each club's reasons, and you learn what came out
too late.

A U-turn starts at a club that has heard the pledge. It crosses each line of the map in one night
less than a pledge does, but never gets to a club before its pledge. A club that hears it stops
counting that pledge, and forgives you if the rest fit. The club that wanted the cause takes off
2 points, if it hears in time. Crake can make one too, except with `--easy`.

## What's proved

Each of these holds for any town and any moves, provided that the game doesn't panic or hang.
"Caught out" on polling day means still caught out on that day.

- **Conflicts.** Pledges conflict exactly when they need more than the budget, or one plot twice.
  There's one conflict for each resource that's overdrawn, with all of its pledges and no others.
- **Opinions.** A club counts a pledge from when it hears it until it hears of a U-turn on it. It
  catches a candidate out exactly when the pledges that it counts conflict, and it believes those
  that aren't in a conflict. So a candidate who could keep everything is never caught, unless the
  club still counts a pledge that they've retracted. A candidate gains points for the pledges that
  the club believes and likes, and for kissing its baby. They lose 2 for each resource that it finds
  overdrawn, and 2 once it hears of a U-turn on a cause that it wanted. Nothing else counts.
- **News.** A new pledge or U-turn is known to one club. At a meeting, just those two clubs learn,
  and each learns all that the other knew. Otherwise a club hears on the first morning that gossip
  is due from a club that shares a member with it, never earlier or later. A pledge takes four
  nights with one shared member, three with two, and two with three. A U-turn takes three, two and
  one, or a night more if the club hasn't heard the pledge by then. No club hears of a U-turn before
  its pledge.
- **Moves.** Each candidate makes one move a day, Crake first, until polling day. A move is refused
  just when the rules forbid it, and one that's allowed does what it says, to the credit of whoever
  made it. No baby is kissed twice, nothing is promised while one is left, and no cause is promised
  twice. Nobody makes more than one U-turn, or has more than two meetings, counting a U-turn as one.
  A line that isn't a legal move costs no turn.
- **The count.** Every voter is counted once, in their home club, by their own leaning and that
  club's opinions. The list of reasons for a club's vote adds up to each candidate's points there.
- **The forecast and the result.** The forecast counts the news as it will be on polling day if only
  gossip moves, and no night changes it. The declaration is written from the count of the news as it
  really stands on polling day, and names the candidate with more votes.
- **Crake.** He only picks legal moves, and with `--easy` never a U-turn. He won't make a pledge
  that gossip will leave caught out on polling day, unless that's true of every pledge left. He
  never calls a meeting that exposes him and not you. A meeting exposes a candidate if it leaves a
  club with a pledge of theirs caught out on polling day, and gossip alone wouldn't have. Of the
  other moves, he picks one that he rates highest. With `--easy`, that rating is his majority in the
  forecast, less 15 for a meeting before the last day. His rating without `--easy` is only tested.
- **The ending.** It's written from a list of the contradictions that hadn't come out in full by
  polling day, not counting retracted pledges. One is listed just if a pledge in it got away, or no
  club has heard enough of its pledges to overdraw the budget or the plot. The list marks just the
  pledges that got away: those that no club has caught out, even along with a retracted pledge. The
  ending never says that every contradiction came out while there's one that no club has heard
  enough of. The search for who smells a rat or learns the truth finds the first day, and the first
  club in the alphabet on that day, to have heard enough of the listed pledges, including one that
  got away if any did. The search for when a U-turn reaches a club gives the right day too. Which
  U-turns get an entry, and which retracted pledge an entry names, are only tested.

## What's only tested

- The step from those answers to the screen: that the printed reasons add up to each club's printed
  vote, the totals in the declaration, that the ending prints its list in order with the right club
  and delay, who is said to hear, find or forgive, that the news table shows the day on which each
  club will hear, the map, the pages and all the other text. The votes and the endings of random
  whole elections, with U-turns, are also compared with a separate model of the rules.
- That a typed line is read as the right move, that the game then makes that move and the one that
  Crake picks, that `--easy` chooses the easy Crake, and the exit codes.
- The sizes of the budget, the allowance of meetings and the campaign. The proofs take those three
  numbers from the code, so they wouldn't notice a wrong one.
- That an invented town is connected and can't tie, that nobody can stay honest in it, and that
  every campaign reaches polling day with no panic.
- That Crake plays well. On the last day of random games, no meeting that he's willing to call would
  have won him a better count against the player's best reply. In 60 towns, his meetings expose a
  careless player on the spot in at least 45, or 54 with `--easy`. In a few fixed towns he beats
  that player, and mostly gets a contradiction past polling day. Against random moves in 60
  towns, he makes a U-turn in at least one.

Crake's speed was only measured by hand. His slowest answer in 60 games took 0.2 seconds.
