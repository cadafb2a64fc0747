# Promises After the Babies

A campaign duel for the terminal. You and Alderman Crake, played by the computer, are running for
mayor of an invented town. It has six babies to kiss. After that there are only promises, and you'll
both make more than the budget and the land can cover. The winner is usually whoever's
contradictions surface after polling day.

    stet build
    tmp/main                    # a new town
    tmp/main --seed 1           # the same town every time
    tmp/main --seed 1 --easy    # a rival who doesn't plan ahead

## Playing

There are eleven days, and one move each a day. Type a line at a time.

| Type | To |
|-|-|
| `kiss ada` | kiss a baby, while there are any |
| `promise pond` | pledge money or a plot to the club that wants it |
| `meet anglers dancers` | have two clubs share all they've heard about both of you, twice a game |
| `try promise pond` | see what a move would do to polling day, without making it |
| `map`, `causes`, `news` | see how fast gossip travels, what's wanted, and who has heard what |
| `poll` | see how each club is set to vote, and why |
| `rules`, `help`, `quit` | |

Gossip crosses between clubs that share members, in two to four nights. A club that has heard you
pledge more than 100k, or one plot twice, stops believing those pledges and marks you down as well.
So tell the truth early, save the rest for late and far away, and keep a meeting for when Crake
does the same. At the end, the count gives each club's reasons, and you learn what came out
too late.

## What's proved

- Pledges conflict exactly when they need more than the budget, or one plot twice.
- A club only holds a contradiction against a candidate once it has heard every pledge in it, and
  those pledges really can't all be kept. A candidate who could keep everything is never caught, and
  one whose pledges conflict in what a club has heard always is.
- A new pledge is known to one club. At a meeting, just those two clubs learn, and only what the
  other knew. Overnight, a club only learns what a club that shares a member with it already knew.
- Every voter is counted once, in their home club, by their own leaning and that club's opinions.
- No baby is kissed twice, nothing is promised while one is left, nobody calls more than two
  meetings, and a refused move changes nothing.
- The computer only picks legal moves. It only makes a pledge that its forecast says will be exposed
  by polling day if the forecast says so of every pledge that's open to it.
- The list that the ending is written from has every pledge that got away, and no other: each one
  whose budget or plot its candidate overdrew, and that no club has caught out.

## What's only tested

- How many nights gossip takes, what each kiss, pledge and contradiction is worth, and so the
  forecast. Random whole elections are compared with a separate model of the rules.
- That the ending prints that list as of polling day, in order, with the right club and delay. The
  model words the whole ending of those elections too.
- That the printed reasons add up to each club's printed vote, and all the other text.
- That an invented town is connected and can't tie, and that every campaign reaches polling day with
  no panic.
- That the computer plays well and exposes you at meetings, in a few fixed towns.
