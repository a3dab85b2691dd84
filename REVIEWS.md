# Reviews

## 2027-01-08, of bb31a4d
**No bug found.** Some gaps that README.md or NOTES.md names can hurt a player, and are listed below.

### What was tried, on the built server
- 3,110 random games of two to six seats, many full of ties and conditions, against an auction and kitchen written separately from `rules`. Every sale, purse, line, score, winner, rehearsal and forecast agreed. Every limit that `needed` named, in 138,470 answers, bought that lot at that tick.
- Odd wording, huge and negative numbers, stray bytes, overlong lines, restaurants named `ok` and `no`, a line cut off by a hang-up, one split by news, and a client that never reads.
- 30 kills and stops while 12 players changed orders, with the data folder behind a link. Nothing confirmed was lost. A second server on that folder is refused.
- Games saved by e6d4868 and a0827d6, which play on. Real deadlines and idle limits. 1,998 markets overdue at a restart, which each had one dawn within two seconds.
- Each data file cut short, emptied, removed or altered after a clean stop. The server refuses to start, or has the same orders. After a kill, a journal that's cut short is taken for an unfinished save: the games go back to the cut, and only the log says so.

### Gaps for the owner to decide
1. **`needed` can flatly say that no limit would have done, when one would.** On morning 1 Ann is ahead of Bo in the line, and the only crab (lot 7) and mussels (lot 8) both open at 19. Bo writes `buy crab at 26` and `buy mussels at 26 if we have crab`, and gets both at tick 0. Ann writes `buy mussels at 12`, and her `needed 1` gets `No limit would have been enough for order 1.` A limit of 19 would have bought lot 8 at tick 0 without a tie, since she goes before Bo has any crab. This follows NOTES.md's rule for judging ties, but the reply gives no warning, as it does in other cases that turn on secret orders. In the random games, that rule gave 19 false "No limit" replies, 21 limits that weren't the lowest, and 93 that met a tie. Should those replies say that they're unsure?
2. **`needed` often can't give the exact answer that its ticket asked for.** It left 39% of the answers open, to keep rivals' orders secret. This is the first open question in NOTES.md.
3. **A password can be guessed quickly.** One client on the same machine tried about 20,000 a second, so a dictionary word would last seconds.
4. **One stranger can fill an open market.** A single connection sent `join quay e0` to `join quay e4`, and the host's friend got `no: every seat at that market is taken`. The host can't remove anyone.
5. **One seat can fill the server.** With 1,024 file descriptors, one client resumed its own seat on 703 connections, which never time out. Of four later connections from another address, three got `The server is full`. A player who is shut out still has their deadline.
6. **A repeated `pass` can waste mornings.** Against the house, `pass` pasted three times sat out all three mornings of a game. `pass 1` is safe, but naming the morning is optional.

## 2027-01-08, of 089bf33
**No bug found.** This looked where the review above didn't. Its six gaps stand, since the code hasn't changed, and three more are listed below.

### What was tried, on the built server
- 180,000 random commands about seats and sheets, against a separate model: joining, leaving, changes of host, passwords, old keys, market names used again, and several connections to one seat, across 27 kills. Every answer agreed.
- 591 games of ten mornings, many with saved-up purses and bunched limits. `prices`, `study` and the sales agreed with a separate model, as did the accounts' purchases, lost ties and "gone before". The specialities and the first line showed no bias by seat.
- 30,932 answers of `needed` in those games. Every limit that it named bought that lot at that tick. Six answers missed a limit that would have done, each where a rival bought another lot in the tick, and four named one that met a tie. That's gap 1 above.
- Writes that fail, by a limit on file size, through an order, a seal, a `leave` and a deadline. Each command was refused, and one dawn came once writes worked again.
- About 1,350 of the largest games at once, which took 116 MB and restarted within three seconds. Eight kills and stops under load, timed for the journal's rewrites, and a new server taking over from a running one. Nothing confirmed was lost.
- 408 connections that each sent 50 forecasts and other studies at once, in 64 MB. Every reply matched a quiet server's, and a player in another game waited 2.3 seconds at most.
- README.md's example piped in with CRLF, the server's output piped back into it, a web request, lines after `quit`, paging through 1,997 markets, and near misses such as `if we have no hake`, `if hake, crab and sole` and `at twenty one`, which are refused and not misread.

### Gaps for the owner to decide
7. **A host who goes away strands the guests.** Ann opens a market, Bo joins, and Ann opens another and sends `quit`. Bo's `start` and `rival` get `no: only the host can do that`. Nothing tells him that she has gone, and by NOTES.md she stays the host until the market is removed, 24 hours after it opened. He can only wait or go elsewhere.
8. **A few addresses can use up every market.** With 2,000 unstarted markets, opened from about 100 addresses, a newcomer's `open` got `no: there's no room for another market`. At 20 an hour, each kept for 24 hours, five addresses could keep it so. That figure is worked out, and wasn't run.
9. **A small server fills before 2,000 markets, and then running games can't reach their dawn.** With `STET_MEMORY=64M`, about 1,000 six-seat games on their tenth morning filled it. A `seal` in an older game then got `no: the server couldn't save that; try again`. Nothing was lost, and the seal worked after a restart. README.md doesn't say how much memory a full server needs, which is about 170 MB by the figure above.
