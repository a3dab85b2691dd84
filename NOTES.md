# Notes

## Rules that must always hold
1. My runner never spends more than my purse, never pays more than I wrote, and never buys against a condition that I wrote.
2. Every purchase comes from one order that I wrote, and my runner's account says which. No order buys twice, and no lot is sold twice.
3. A lot goes to the first eligible order that its falling price meets, and a tie goes by the rotating priority.
4. I score for the best menus that my basket can make, and no fish is cooked twice.
5. Nobody else can read or change my orders. No reply tells them anything of my orders or my speciality beyond what the public sales and dinners show, together with their own speciality. That may be enough for `study` to narrow mine down to one.
6. Studying, forecasts, rehearsals and `needed` change nothing: no purse, line, order or later lot.
7. A rehearsal against a morning gives just the sales that a real dawn would, if my rivals wrote their stand-ins' orders.
8. A limit that `needed` names would really have bought that lot at that tick without meeting a tie, and an answer that doesn't mention the others' orders is exactly right.
9. What the server has confirmed survives a crash, and each morning's auction happens once.
10. A `seal` or `pass` that names a morning never seals any other.
11. Nobody but the host starts a game or adds a rival.
12. Nobody gets a seat at a market with a password without giving it, even after a restart. An address with no guesses left learns nothing about whether a password is right.
13. Leaving a finished game doesn't change what the others are shown of it.
14. No address is served on more than 100 connections at once.

## Other rules that a player would notice
The server's `rules` and `help` (src/texts.stet) give the game itself, and README.md gives the server's limits. These are the finer points.

### The auction
- A morning has three lots for each restaurant and two more. Each opens at 18 to 26 coins, has a floor of 4 to 8, and drops a coin every 1 to 4 ticks.
- The runners' line is first drawn at random, and carries over from one morning to the next.
- A tie is between orders of different runners that can take the same lot in the same tick, whatever their limits. That includes an order that a purchase in that very tick has just enabled.
- "We already have" counts only what this runner has bought this morning.
- Players who are level on points and coins share the win.

### Orders and sealing
- An order has a limit of 1 to 99 and up to four conditions, which all have to hold. `if a or b` and `unless a and b` are refused.
- An order is shown how to write one if `no`, `not`, `don't`, `if` or `unless` stands in place of a condition's fish, or if nothing follows its price but `we`, `already` or `have`.
- Canceling an order renumbers the later ones.
- `change` refuses a bad price first. Otherwise it's refused just when `cancel` would be, in the same words.
- An order that arrives just before a dawn is confirmed with the sheet that it went on.
- While a game runs, a `seal` or `pass` is refused first for naming the wrong morning, and next if a morning has begun that this connection hasn't yet been sent the news of.
- A game has 1 to 10 mornings, with 1 to 60 minutes for each. A deadline that passes while the server is down brings one dawn when it's back.

### Studying and rehearsing
- `prices`, `study` and `needed` are for anyone seated, even after sealing or once the game is over. Before the first dawn, whatever name or number they're given, the first two are told that there are no sales, and `needed` that the auction hasn't been held.
- Of two middle prices, `prices` takes the lower.
- For my own restaurant, `study` lists just my speciality.
- A stand-in has its restaurant's purse and place in line today, and one order for each purchase of that morning, in the same sequence: that fish, at the price paid, with no conditions. The house's restaurants send one too. A rehearsal shows no dinner but mine.
- `rehearse against` and `forecast` work whenever `rehearse` does, and its refusal comes first.
- A forecast's average always has one decimal, and a half is rounded up.

### What an order needed
- `needed` follows the public sales only as far as the new limit leaves them standing: until the order would give up a lot that it bought, or, once it would stay out of a tie that it lost, until the line next matters. If the order could still buy after that, the answer is open.
- An order that loses a tie has met one, even if it then buys another lot. It hasn't met one that an earlier order of mine wins.
- A rival who bought another lot in the tick, after my order's turn, leaves it open whether there'd have been a tie. They don't if they couldn't have paid for my lot, or if the sales show that someone was bidding for it all along. Nor do they if no rival bid for my lot in that tick, and they had passed up that fish at that price, bought nothing since, and won no tie in the tick.
- A morning that an older server saved has no line. If I won a tie that morning, or a rival did, `needed` may not know that they were ahead of me, and so may leave more answers open.

### Markets and seats
- `markets` lists 30 at a time, in order of name, and says what to send for the next page.
- An `open` counts toward its address's 20 an hour even if the market's name is taken, or the server has no room.
- A key is shown once, even if it's unknown whether its seat was saved, and can't be recovered. Opening or joining another market moves the connection there, and the old seat stays.
- The house is never the host, and the news of who is seated names the host. Once a game has started, everyone's `start` and `rival` are told that it has.
- The house plays for an owner who leaves a running game, from the first sheet that they hadn't sealed, and never sees another's orders. The restaurant is marked `(house)` as soon as that owner leaves.
- A market is removed when its last player leaves, 24 hours after opening if it hasn't started, and 24 hours after its game ends.

### Passwords
- A password follows the rule for names, is never shown to anyone, and lasts as long as its market. `resume` doesn't need it, and a market without one ignores a password in `join`.
- A missing or wrong password is refused before anything about seats, the restaurant's name or the game having started.
- A `join` that's refused for having no guesses left doesn't put off the next one that's earned back.
- A `join` that arrives while a market with a password is still being opened is told that there's no such market.

### Lines and connections
- Any number can be given in digits, or up to 99 as one word, such as `twelve` or `twenty-one`. Any other word counts as a morning that hasn't been held after `rehearse against`, as an order that I don't have after `needed`, and as an extra word after `seal` or `pass`.
- A line that starts with a command's name, but has words missing or extra, is shown that command's form.
- Names have 1 to 16 letters, digits or hyphens, and start with a letter. Case and commas are ignored everywhere, and so is one full stop at the end of a line.
- An address is one IPv4 address, or one IPv6 /48. All of its connections count toward its 100, seated or not, and one that's refused gets no greeting.
- A connection is closed after any of these:
  - a wrong key or password, or a password from an address with no guesses left
  - a line of over 512 bytes, or a first line that starts with no command's name
  - a save whose outcome is unknown
  - five silent minutes without a seat
  - a line that's begun and still unfinished after five minutes, even with a seat, which can then be resumed
