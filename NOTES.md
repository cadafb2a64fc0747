# Notes

## Open questions
SPEC.md has the computer time its contradictions to surface after polling day, and arrange meetings
that expose the player's. Rule 6 is how far that's taken. Beyond it, Crake goes for votes. The
figures are from 400 games against random moves.

- **May Crake call a meeting that doesn't expose me?** Today he may, to spread news or just to wait
  a day. Without `--easy`, 44% of his meetings expose nothing new of mine, and at 16% the clubs have
  only the weather to talk about. In town 0 he can call one before anybody has promised anything.
  The alternative is to allow him only meetings that expose me, though I could still call any.
- **Must he wait, if he can, rather than make a pledge that will be exposed?** Today he needn't. Of
  his pledges, 8% (25% with `--easy`) are ones that gossip will expose in time, made with a meeting
  still in hand. The alternative is to have him spend his meetings first.
- **May he expose himself in order to expose me?** Today he may, and he does at 11% of his meetings
  (33% with `--easy`). The alternative is to forbid any meeting that exposes him.

## Rules that must always hold
1. A club never punishes me for a contradiction until it has heard every pledge in it.
2. My pledges conflict exactly when they need more money than the budget, or one plot twice.
3. A club only hears of a pledge from the candidate, from a member it shares with a club that has
   heard, or at a meeting with such a club.
4. Every voter is counted once, and the reasons given for a club's vote add up to it.
5. Each baby is kissed once, and nobody promises anything until the babies have run out.
6. The computer plays by my rules, and prefers any pledge that gossip won't expose by polling day.
   It never calls a meeting that exposes it and not me. A meeting exposes a candidate if, by polling
   day, some club will have caught out a pledge of theirs that it otherwise wouldn't have.
7. The ending names every pledge that got away, and never says that one got away if a club caught it
   in time. A pledge got away if all its candidate's pledges together overdraw its resource, and no
   club has caught it out (`!` in the news table) by polling day.

## Other rules
- Crake moves first each day, and the player has the last word. Both see everything.
- Nobody may pass. Meetings are limited, and the campaign outlasts what the budget and the land can
  cover, so no candidate can stay honest to the end.
- Once the money pledges that a club has heard from a candidate add up to more than the budget, it
  believes none of them. It doesn't wait for one that it hasn't heard of, or hold that one against
  anybody.
- A member of two clubs votes with their home club, by its opinion alone. In the other they only
  carry news.
- A cause can be promised once, by one candidate. The two candidates' pledges never conflict.
- A pledge is made in front of the club that wants it. A second club likes it too, once it hears.
- Gossip takes four nights between clubs that share one member, three with two, and two with three.
- Gossip that arrives on the morning of polling day counts.
- A meeting takes effect at once, may join any two clubs, and is allowed with no news to swap.
- A kiss counts with the baby's club alone, and isn't passed on.
- A club takes its penalty once for the budget and once for each plot, however many pledges clash.
- A town has an odd number of voters and nobody abstains, so there's never a tie.
- The ending has an entry for each candidate and resource with a pledge that got away: the player's
  before Crake's, each in the order budget, Mill Field, Goose Green. With no entry, it says that
  every contradiction came out before the vote.
- An entry lists all the pledges of its resource. If only some got away, it adds "and got away with"
  and those, in the order they were made.
- An entry's club and delay are those of the first club to catch out any of its pledges that got
  away, as gossip goes on. A tie goes to the first club in the alphabet.
- A mistyped or refused move costs no turn.
- `quit`, or the end of the input, ends the game with no count and exit code 0. A bad option or
  unreadable input exits with 2.
