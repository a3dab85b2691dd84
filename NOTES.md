# Notes

## Open questions about the spec
None.

## Rules that must always hold
1. My runner never spends more than my purse, and never pays more than I wrote.
2. My runner never buys against a condition that I wrote.
3. Every purchase comes from one order that I wrote, and my runner's account says which. No order buys twice, and no lot is sold twice.
4. A lot goes to the first eligible order that its falling price meets, and a tie goes by the rotating priority.
5. Nobody else can read or change my orders, or is shown my speciality before I serve it. Their `study` may narrow it down, even to one, but only from my public dinners and their own speciality.
6. I score for the best menus that my basket can make, and no fish is cooked twice.
7. What the server has confirmed survives a crash, and each morning's auction happens once.
8. Nobody but the host starts a game or adds a rival.
9. Nobody gets a seat at a market with a password without giving it, even after a restart.
10. A `seal` or `pass` that names a morning never seals any other.
11. Studying, forecasts, rehearsals and `needed` tell me nothing of another's orders or speciality beyond what the public sales and dinners show.
12. They change nothing: no purse, line, order or later lot.
13. A rehearsal against a morning gives just the sales that a real dawn would, if my rivals wrote their stand-ins' orders.
14. A limit that `needed` names would really have bought that lot at that tick, without meeting a tie.
15. An answer from `needed` that doesn't mention the others' orders is exactly right.
16. Leaving a finished game doesn't change what the others are shown of it.
17. No address is served on more than 100 connections at once.
18. An address with no guesses left learns nothing about whether a password is right.

## Other rules that a player would notice
The server's `rules` and `help` (src/texts.stet) give the game itself. These are the finer points.

- A morning has three lots for each restaurant and two more. Each opens at 18 to 26 coins, has a floor of 4 to 8, and drops a coin every 1 to 4 ticks.
- The runners stand in a line, which is first drawn at random. The one nearest the front wins a tie, and then goes to the back. The line carries over to the next morning.
- A tie is between orders of different runners that can take the same lot in the same tick, whatever their limits. That includes an order that a purchase in that very tick has just enabled.
- "We already have" counts only what this runner has bought this morning.
- If an owner never seals, dawn comes at the deadline anyway, and the runner follows what is written so far.
- A speciality shows once it's served, and no two are the same. Working one out is fair play, so `rules` tells everyone both things.
- An order has a limit of 1 to 99 and up to four conditions, which all have to hold. `if a or b` and `unless a and b` are refused.
- An order is shown how to write one if `no`, `not`, `don't`, `if` or `unless` stands in place of a condition's fish, or if nothing follows its price but `we`, `already` or `have`. Any other word in place of a fish is told which fish there are.
- Of equally cheap lots, a runner takes the lowest-numbered.
- Canceling an order renumbers the later ones. Sealing is final, and an empty sheet needs `pass`.
- `change` keeps an order's number, fish and conditions. A bad price is refused first, and otherwise it's refused just when `cancel` would be, in the same words.
- `prices` and `study` are for anyone seated, even once the game is over. Before the first dawn they're told that there are no sales, whatever the name.
- Of two middle prices, `prices` takes the lower.
- `study` lists each two-fish menu, except my own speciality, with which that restaurant's menus add up to its points on every evening. It deduces nothing more. For my own restaurant, it lists just my speciality.
- A stand-in has its restaurant's purse and place in line today, and one order for each purchase of that morning, in the same sequence: that fish, at the price paid, with no conditions. The house's restaurants send one too. A rehearsal shows no dinner but mine.
- `rehearse against` and `forecast` work whenever `rehearse` does, and its refusal comes first. So before the start, `forecast` is told that the game hasn't started. After `against`, a word that isn't a number counts as a morning that hasn't been held.
- A forecast's average always has one decimal, and a half is rounded up.
- `needed` is for anyone seated, even after sealing or once the game is over. Before the first dawn it's told that the auction hasn't been held, whatever its word. After that, a word that isn't a number counts as an order that I don't have.
- `needed` follows the public sales only as far as the new limit leaves them standing: until the order would give up a lot that it bought, or, once it would stay out of a tie that it lost, until the line next matters. If the order could still buy after that, the answer is open, and the reply names the lowest limit that's sure, if there is one.
- For `needed`, an order that loses a tie has met one, even if it then buys another lot. It hasn't met one that an earlier order of mine wins.
- A rival who bought another lot in the tick, after my order's turn, leaves it open whether there'd have been a tie. They don't if they couldn't have paid for my lot, or if the sales show that someone was bidding for it all along. Nor do they if no rival bid for my lot in that tick, and they had passed up that fish at that price, bought nothing since, and won no tie in the tick. `needed` deduces nothing more.
- A morning that an older server saved has no line. If I won a tie that morning, or a rival did, `needed` may not know that they were ahead of me, and so may leave more answers open.
- An order that arrives just before a dawn is confirmed with the sheet that it went on. One that arrives just after goes on the new morning's sheet.
- While a game runs, a `seal` or `pass` that names any morning but the one being written is refused for that first. Otherwise the number makes no difference.
- A `seal` or `pass` is refused if a morning has begun that this connection hasn't yet been sent the news of.
- A game has 1 to 10 mornings, with 1 to 60 minutes for each. A deadline that passes while the server is down brings one dawn when it's back.
- Players who are level on points and coins share the win.
- Anyone can join a market that hasn't started and has no password. It ignores a password in `join`.
- A market's password follows the rule for names, is never shown to anyone, and lasts as long as the market. `resume` doesn't need it. A missing or wrong one is refused before anything about seats, the restaurant's name or the game having started.
- An address earns back one wrong password every three minutes, up to 20. A `join` that's refused for having none left doesn't put that off. A `join` that arrives while a market with a password is still being opened is told that there's no such market.
- The host is the earliest seated player who is still there, never the house. A host who goes away without `leave` stays the host. The news of who is seated names the host. Once a game has started, everyone's `start` and `rival` are told that it has.
- The house plays for an owner who leaves a running game, from the first sheet that they hadn't sealed. It never sees another's orders. The restaurant is marked `(house)` from then on, even if that owner had sealed the last morning.
- A market is removed when its last player leaves, 24 hours after opening if it hasn't started, and 24 hours after its game ends.
- A key is shown once, even if it's unknown whether its seat was saved, and can't be recovered. Opening or joining another market moves the connection there, and the old seat stays.
- Any number can be given in digits, or up to 99 as one word, such as `twelve` or `twenty-one`.
- A line that starts with a command's name, but has words missing or extra, is shown that command's form. After `seal` or `pass`, a word that isn't a number counts as extra.
- Names have 1 to 16 letters, digits or hyphens, and start with a letter. Case and commas are ignored everywhere, and so is one full stop at the end of a line.
- `markets` lists 30 at a time, in order of name, and says what to send for the next page.
- An `open` counts toward its address's 20 an hour even if the market's name is taken, or the server has no room.
- An address is one IPv4 address, or one IPv6 /48. All of its connections count toward its 100, seated or not, and one that's refused gets no greeting.
- A connection is closed after a wrong key or password, a password from an address with no guesses left, a line of over 512 bytes, a first line that starts with no command's name, a save whose outcome is unknown, or five silent minutes without a seat.
