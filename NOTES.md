# Notes

## Open questions
None.

## Rules that must always hold
1. A club never punishes me for a contradiction until it has heard every pledge in it.
2. My pledges conflict exactly when they need more money than the budget, or one plot twice.
3. A club only hears of a pledge or a U-turn from the candidate, from a member it shares with a club
   that has heard, or at a meeting with such a club. It acts on a U-turn only once it has heard of
   it, and never hears of it before the pledge.
4. If only gossip moves, each club hears on the day that the news table shows.
5. Every voter is counted once, and the reasons given for a club's vote add up to it.
6. Each baby is kissed once, and nobody promises anything until the babies have run out.
7. Crake plays by my rules, and prefers any pledge that gossip won't leave caught out on polling
   day, even on the last day, and even when an exposed one would win. He never calls a meeting that
   exposes him and not me.
8. The ending tells just what hadn't come out by polling day, in the entries below. Only with none
   does it say that every contradiction came out before the vote. My entries come before Crake's,
   each in the order budget, Mill Field, Goose Green, U-turn.
   - An entry for a resource that a candidate has overdrawn lists all their pledges of it. A
     retracted pledge is no longer theirs: it isn't listed or added up, and can't get away.
   - A resource has an entry if any of those got away. If only some did, it adds "and got away with"
     and those, in the order they were made. Its club is the first to "smell a rat". The ending
     never says that a pledge got away if a club has it caught out (`!` in the news table) on
     polling day.
   - If none got away, it has one just if no club has heard enough of them to overdraw the
     resource. It adds "but only the clash with" and the retracted pledge, and its club is the first
     to "learn the truth".
   - Either way, the club and the delay are those of the first club, as gossip goes on, to have
     heard enough of the listed pledges to overdraw the resource, including one that got away if any
     did. A tie goes to the first in the alphabet.
   - A U-turn has an entry if it hasn't reached the club that wanted the cause, with how late that
     club hears.

## Other rules
- Both candidates see everything, and their pledges never conflict with each other's.
- Crake may call a meeting that doesn't expose me, needn't spend one to wait rather than make a
  pledge that will be exposed, and may expose himself in order to expose me.
- Once the money pledges that a club counts add up to more than the budget, it believes none of
  them. It doesn't wait for one that it hasn't heard of, or hold that one against anybody. It takes
  its penalty once for the budget and once for each plot, however many pledges clash.
- Gossip that arrives on the morning of polling day counts.
- A meeting takes effect at once, and is allowed with no news to swap.
- A town has an odd number of voters, and nobody abstains.
- `quit`, or the end of the input, ends the game with no count and exit code 0. A bad option or
  unreadable input exits with 2.

### U-turns
- A candidate can only retract their own pledge, and its cause stays closed to both.
- A U-turn's nights on a line are counted from the day on which a club hears it. If the next club
  hasn't heard the pledge by the morning that the U-turn is due, the U-turn comes a morning later,
  even if a meeting brings the pledge in between. The pledge is never hurried, so a U-turn that has
  caught up with it goes on at the map's speed.
- A club that forgives believes the other pledges again, and lifts that penalty.
- The club that wanted the cause gives "went back on" as the reason for its 2 points. The second
  club has that reason with 0, or "word never got here" if it hasn't heard the pledge.
- Mornings, moves and `try` say who hears of a U-turn and who forgives. They never report a pledge
  or a contradiction as news to a club that knew it, so one that has only shrunk isn't reported.
- `try` compares polling day with the move and without. It only says that a club forgives if the
  club has caught me out, or will before it hears of the U-turn.
- A meeting's talk and the news table put a U-turn straight after its pledge. Its row never has a
  `!`, and the pledge's has `-` for each club that has heard it. The key explains those once
  somebody has made one.
- The money shown as pledged leaves out a retracted pledge, whoever has heard.
- The prompt offers the move just when I can make it.
- Crake weighs it with his other moves, and answers within a second. As he plans ahead, he only
  expects mine on the last day.
