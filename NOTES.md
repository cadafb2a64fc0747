# Notes

## Open questions
None.

## Rules that must always hold
1. A club never punishes me for a contradiction until it has heard every pledge in it.
2. My pledges conflict exactly when they need more money than the budget, or one plot twice.
3. A club only hears of a pledge or a U-turn from the candidate, from a member it shares with a club
   that has heard, or at a meeting with such a club.
4. Every voter is counted once, and the reasons given for a club's vote add up to it.
5. Each baby is kissed once, and nobody promises anything until the babies have run out.
6. The computer plays by my rules, and prefers any pledge that gossip won't leave caught out on
   polling day, even on the last day, and even when an exposed one would win. It never calls a
   meeting that exposes it and not me. A meeting exposes a candidate if, on polling day, some club
   will have a pledge of theirs caught out that it otherwise wouldn't.
7. The ending names every pledge that got away, and never says that one got away if a club still has
   it caught out (`!` in the news table) on polling day. A pledge got away if all its candidate's
   pledges together overdraw its resource, and no club has it caught out on that day. A retracted
   pledge is no longer one of its candidate's: it isn't listed or added up, and can't get away.
8. A club acts on a U-turn only once it has heard of it, and never hears of it before the pledge.
9. If only gossip moves, each club hears on the day that the news table shows.
10. The club named in the ending's entry for a resource has, on the day given, heard enough of the
    listed pledges to overdraw it.
11. The ending never says that every contradiction came out while a candidate's unretracted pledges
    overdraw a resource and no club has heard enough of them to know it.

## Other rules
- Crake moves first each day, and the player has the last word. Both see everything.
- Crake may call a meeting that doesn't expose me, needn't spend one to wait rather than make a
  pledge that will be exposed, and may expose himself in order to expose me.
- Nobody may pass. Meetings are limited, and the campaign outlasts what the budget and the land can
  cover, so no candidate can stay honest to the end, even with a U-turn.
- Once the money pledges that a club has heard from a candidate add up to more than the budget, it
  believes none of them. It doesn't wait for one that it hasn't heard of, or hold that one against
  anybody.
- A member of two clubs votes with their home club, by its opinion alone. In the other they only
  carry news.
- A cause can be promised once, by one candidate. The two candidates' pledges never conflict.
- A pledge is made in front of the club that wants it. A second club likes it too, once it hears.
- A pledge takes four nights between clubs that share one member, three with two, and two with three.
- Gossip that arrives on the morning of polling day counts.
- A meeting takes effect at once, may join any two clubs, and is allowed with no news to swap.
- A kiss counts with the baby's club alone, and isn't passed on.
- A club takes its penalty once for the budget and once for each plot, however many pledges clash.
- A town has an odd number of voters and nobody abstains, so there's never a tie.
- The ending has an entry for each candidate and resource with a pledge that got away: the player's
  before Crake's, each in the order budget, Mill Field, Goose Green.
- An overdrawn resource with no pledge that got away has an entry in that same place, just if no club
  has heard enough of its unretracted pledges by polling day to overdraw it. That entry adds "but
  only the clash with" and the retracted pledge, and its club is the first to "learn the truth".
- A U-turn that hasn't reached the club that wanted the cause by polling day is an entry too, after
  its candidate's others, with how late that club hears. Only with no entry of any kind does the
  ending say that every contradiction came out before the vote.
- An entry lists all the pledges of its resource. If only some got away, it adds "and got away with"
  and those, in the order they were made.
- An entry's club and delay are those of the first club, as gossip goes on, to have heard enough of
  its listed pledges to overdraw the resource, including one that got away if any did. A retracted
  pledge doesn't count, whether or not the club has heard of the U-turn. A tie goes to the first
  club in the alphabet.
- A mistyped or refused move costs no turn.
- `quit`, or the end of the input, ends the game with no count and exit code 0. A bad option or
  unreadable input exits with 2.

### U-turns
- `retract CAUSE CLUB` takes the day's move and one of the two meetings, once a game. The pledge
  must be the candidate's own, and the club must have heard it. The cause stays closed to both.
- At first only that club knows. Gossip then carries the U-turn across each line in one night less
  than the map shows, counting from the day on which a club hears it. A meeting passes it on at once.
- If a club hasn't heard the pledge by the morning that the U-turn is due, the U-turn comes a morning
  later (rule 8), even if a meeting brings the pledge in between. The pledge is never hurried, so
  a U-turn that has caught up with it goes on at the map's speed.
- A club that has heard it gives no points for that pledge, and leaves it out when it checks the
  budget and the plots. If the rest fit, it forgives: it believes them and lifts that penalty. A
  club that hasn't heard may still believe the pledge, or catch it out.
- The club that wanted the cause takes off 2 points once it hears, with the reason "went back on".
  The second club has that reason with 0, or "word never got here" if it hasn't heard the pledge.
- Mornings, moves and `try` say who hears of a U-turn and who forgives. They never report a pledge
  or a contradiction as news to a club that knew it, so one that has only shrunk isn't reported.
- `try` compares polling day with the move and without. It only says that a club forgives if the
  club has caught me out, or will before it hears of the U-turn.
- A meeting's talk and the news table put a U-turn straight after its pledge. Its row never has a
  `!`, and the pledge's has `-` for each club that has heard it. The key explains those once
  somebody has made one.
- The money shown as pledged leaves out a retracted pledge, whoever has heard.
- The prompt offers the move just when I can make it.
- Crake weighs it with his other moves, and answers within a second. With `--easy` he never makes
  it. As he plans ahead, he only expects mine on the last day.
