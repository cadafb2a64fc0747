# Reviews

## 2027-01-09, at 099c977: no bug found

### What I tried
- 3,000 whole games through the built program, a third with `--easy`, in small and 64-bit seeds. Half
  were played at random, and half by the best `try`. A throwaway model, which read the town from the
  screen, agreed with every morning, move, news table, forecast, `poll`, count and ending, and with
  about 340,000 `try` answers. Illegal moves were refused and cost no turn.
- In those games Crake kept rule 6 of NOTES.md, and his slowest answer took 0.18 seconds.
- The ticket's six cases end with its votes and entries. 200 easy games without a U-turn print just
  what they did before the ticket, apart from the map's new sentence.
- Capitals, tabs, CRLF, bytes that aren't text, a last line with no newline, lines of 10 MB, a million
  blank lines, the game's own output as its input, and bad or repeated options.

### For the owner to decide
NOTES.md allows each of these, but a player could be misled. Commas separate the lines typed.

1. **Most U-turns are slower somewhere than the map's key says.** The key says "A U-turn takes one
   night less", with no exception, but a U-turn waits for its pledge (the open question in NOTES.md).
   That isn't rare: of 1,517 U-turns, 1,045 were held up on at least one line by polling day.

   `--seed 1683 --easy`: kiss engineers, kiss dancers, kiss historians, promise hives, promise
   pageant, promise manure, promise pond, promise organ, retract organ gardeners. That's day 9, and
   the line from the Gardeners to the Historians is marked 2. By the key and the ticket, they'd hear
   on day 10. The news table gives day 11. Only `rules` and README.md give the exception.
2. **"Every contradiction came out before the vote" can be said of one that no club heard.** It
   happened in 3 of 1,500 games.

   `--seed 1587 --easy`: kiss dancers, kiss beekeepers, kiss historians, promise band, promise
   railway, promise hall, promise clock, meet historians anglers, promise orchard, retract hall
   engineers, promise hives. Orchard and hives both still need Goose Green, and no club has heard
   both. Each was only caught out along with the retracted hall, so by rule 7 neither got away.
3. **The club that smells a rat may not have heard the contradiction that the ending names.** It has
   found a different one, with a retracted pledge that the entry leaves out. There were 45 such
   entries in 3,000 games.

   `--seed 2306`: kiss historians, kiss footballers, kiss gardeners, promise clover, promise pageant,
   promise orchard, retract orchard gardeners, promise ballroom, promise trout, meet choristers
   dancers, promise hives. The ending says "Crake promised Goose Green for pond and pitch. The
   Choristers are the first to smell a rat, 1 day too late." By then they've heard just one of the
   two, and his retracted railway.

## 2027-01-09, at 717f5ab: no bug found

### What I tried
The review above checked the rules. This one looked at Crake's choices, the towns and the terminal.

- **Crake.** A throwaway model rated all his moves in 4,000 games, half with `--easy`, against four
  kinds of player. Each of his 44,000 moves was the best rated, or level with it, of those that rule
  6 of NOTES.md leaves him. The forecasts and totals agreed too, and the prompt offered a U-turn just
  when one was legal. His slowest answer took 0.11 seconds.
- **Every town that the game can pick by itself,** seeds 0 to 99,999, each played to the count with
  `--easy`. None panicked, hung or tied. The printed reasons, leads and totals added up, a point was
  worth a twentieth of a club, and no line was wider than 80 columns. In 200 new towns, the printed
  number brought back the same town.
- **A terminal.** Ctrl-D on an empty line and half way through one, Ctrl-C, a hang-up, stopping and
  resuming, typing ahead, non-blocking input, and a game left waiting for 11 minutes.
- **Broken streams.** Input that's closed, write-only or a folder exits with 2. Output that's closed
  or full exits with 101, and says why. A line of 1 GB did no harm.
- **Every shortening** of each club, baby and cause does what the whole name does, or is refused if
  it fits two.

### For the owner to decide
The three above still stand. NOTES.md allows this one too.

4. **Crake can give up a sure win on the last day.** By rule 6 he won't make a pledge that gossip
   will expose while he has one that it won't, even when only the exposed one wins. By the model,
   that cost him 9 of 500 games against a player who plans ahead as he does, and none of the 1,500
   against weaker players. It only ever helps the player.

   `--seed 5096`: kiss footballers, kiss anglers, kiss gardeners, promise hives, promise band,
   promise manure, promise lights, promise pond, retract lights footballers, promise pageant, meet
   anglers choristers. On day 11 he promises the organ, and that meeting beats him 123 to 120. By
   the model, the pitch would have won by at least 13 votes, whatever the reply.
