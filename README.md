# Instructions for the Fish Market

This is the server for an auction game, which two to six people play from any line-by-line TCP client. The house can take any seat but one, so you can also play alone.

You own a restaurant, and you're asleep when the fish market opens. So each night you write a few sealed orders for a runner. At dawn every lot's price falls at once, and the runners follow their orders to the letter. You score for the menus that your basket can make, and study the public sales before the next morning.

## Starting the server
Build it and run it from the project's folder:

    stet build
    tmp/main --listen 127.0.0.1:7000

It's ready when it prints `listening on 127.0.0.1:7000`, and Ctrl-C stops it. It saves the games in the folder `data`, or in the one that `--data` names.

The first start also prints three notices, and none of them stops you from playing:
- Two say that the data folder has no store, and that a new, empty one was created. That's expected the first time. Once you have games to keep, set `DATA_THERE=1` in the server's environment. It will then refuse to start if its data is missing, so a mistyped folder can't pass for a fresh start.
- The third says that the server knows of no backup outside this machine, and it comes at every start. The server makes no backups itself, but you can copy the data folder while it's stopped. If your games need no backup, set `BACKUP_SENT=none` to silence the notice.

## Playing a first morning
Connect from another terminal, for example with `nc 127.0.0.1 7000`, and send these lines:

    open quay ann
    rival
    start
    menus
    buy hake at 13
    buy squid at 9 if we have hake
    buy cod at twelve unless we already have hake
    rehearse
    seal
    needed 2

The first three open a market called quay, with your restaurant ann in it, seat a rival that the house plays, and start the game. You're then shown the morning's lots, and `menus` lists what you could cook with them. Each `buy` writes an order, `rehearse` shows what your orders would do if no other runner came, and `seal` sends your runner off.

Dawn comes once everyone has sealed, and the house has already done so. You're sent the sales, and your runner's account of your orders. **The lots differ each time, so your results will too.** In one game, the account was:

    * Your runner's account of morning 1:
    *   1. buy hake at 13: BOUGHT lot 2 for 13 at tick 5
    *   2. buy squid at 9 if we have hake: every squid lot was gone before it fell to 9
    *   3. buy cod at 12 unless we have hake: held back by "unless we have hake"
    * You served nothing, for 0 points.

The last line that you sent asks how far off the second order's price was. In that game, the house had bought the only squid for 16, so the answer was:

    Order 2 needed a limit of 17, to buy lot 6 at tick 8.

By now the second of five mornings has begun. Send `rules` to learn the whole game, and `help` for every command.

## Playing on
### Sealing
Sealing is final, and to sit a morning out with no orders you send `pass`. You have ten minutes for each morning, unless the host chose otherwise. If you haven't sealed by then, your runner follows what you have written so far.

A line that's on its way as a dawn is announced applies to the new morning. So a repeated `pass` that names no morning can waste one: against the house, each `pass` brings a dawn at once, and the next sits out the morning after it. To be sure of which morning you seal, name it, as in `seal 2` or `pass 2`.

### Playing with friends
Have your friends send `join quay NAME` before you `start`. Each player gets a `resume` line, which takes them back to their seat from any connection. Only the host, who is the earliest player still seated, can `start` or add a `rival`. A host who goes away without `leave` stays the host.

Anyone can join a market that has no password. One address can hold any number of seats, and the host can't remove anyone, so a single stranger can fill such a market before your friends arrive.

To keep strangers out, send `open quay ann password WORD`. `markets` never lists that market, and your friends join it with `join quay NAME password WORD`. Choose a word that's hard to guess and that you use nowhere else, because the hash that the server saves is a fast one.

### Studying your rivals
After a dawn you can study your rivals, and try your orders against them:

| Send | To see |
|-|-|
| `prices` | For each fish, the lots landed and sold, and the lowest, middle and highest price paid |
| `study NAME` | Every price that a restaurant has paid, and what its speciality could be |
| `rehearse against MORNING` | Today's sales, and how you'd fare, if the others bid as they bought on that morning |
| `forecast` | A summary of that for every past morning, and the points that you'd average |
| `needed NUMBER` | The lowest limit with which that order in your latest account would have bought a lot without meeting a tie, if any would have |

Your rivals may not do the same again. To try another price, send `change NUMBER at PRICE`, as in `change 1 at 14`. The order keeps its fish, its conditions and its number, and so its priority.

Each restaurant has a secret speciality, which is a two-fish menu that scores extra. It shows once it's served, and no two are the same, so working one out is fair play.

`needed` goes only by the public sales, the runners' line, the purses and your own account, so that it can't give away anyone's orders. Those facts leave the answer open in two cases:
- They don't show how low you could have gone with most orders that bought, or with some that lost a tie.
- If a rival bought another lot in the tick in which your order would have bought, their secret orders could have made or spared a tie.

`needed` then says that the answer could depend on the others' orders, and names a limit that's sure to have been enough, if there is one. Any other answer is exact.

## Running a server for others
The connection isn't encrypted, so use a network that you trust, or a tunnel. Players behind one tunnel have one address, and so they share each of these limits:
- An address may hold 100 connections at once. Any more are told that the server is full, and closed.
- An address may open 20 markets an hour.
- An address gets 20 wrong passwords, across all markets, and earns one back every three minutes, up to 20. A wrong password closes the connection. While the address has none left, any password that it gives to a market that has one is refused, right or wrong. Right and missing passwords use none up, and a restart resets the count.

The server holds up to 2,000 markets. A few addresses can still use them all up: a market that never starts is kept for 24 hours, so five addresses could fill the server in a day.

That many of the largest games, with six seats, ten mornings and full sheets, take about 185 MB. Give the server at least 256 MB, since it stops saving before its memory is full, and 80 KB more for each connection. `STET_MEMORY=512M` sets its limit, which is otherwise the machine's or the container's.

If you write a client, read each reply up to a line that starts with `ok` or `no:`. Lines that start with `*` are news, and come only between replies.

## What's proved
The proofs are about what a game does with a command, and they hold for every input. They take Stet's libraries at their word, including its store, and assume that memory doesn't run out.

**The auction** always finishes, whatever the lots, purses and orders.
- No runner spends more than its purse, pays more than an order's limit, or buys against an order's conditions.
- Every sale names one order of its buyer's, for that fish, at that tick's price. No order buys twice, and no lot is sold twice.
- The clock never passes an eligible order, so a lot goes to the first one that its price meets, and isn't withdrawn while one could take it.
- Within a tick, nobody buys while a runner ahead in the line could. The winner of a tie goes to the back, and nothing else moves the line.
- A runner goes by its lowest-numbered order that can buy, and takes the cheapest lot that fits, or the first of equals.

**A dawn** can't crash or run forever. It comes at the last seal, or when the server finds that time is up.
- The auction gets the morning's lots and line, and each seat's own purse and orders. Its results become the public sales, the charges to each purse and the next line.
- Your account lists the orders that you wrote, and its BOUGHT lines match your public purchases one to one. Each reason that it gives for not buying is true.
- Your dinner is the best that your basket can make, by the table of menus and your own speciality. No fish is cooked twice, and no menu is served twice.
- Your score is the sum of your dinners. First place goes to those with the most points, and then the most coins.

**Your market** is guarded by its host and its password.
- Only the host can start a game or add a rival. The host's `start` is accepted whenever two or more are seated and waiting.
- Once a market is open, `join` is the only way to get a seat. If there's a password, and yours is missing or doesn't match, it's refused and changes nothing. Otherwise the game accepts it whenever it hasn't started, and a seat and that name are free.
- No command alters a market's password.

**Your orders** change only as you say.
- `buy` adds just that order to your own sheet, `cancel` strikes out just that one, and `change` replaces just that one's limit.
- `seal` and `pass` seal only your seat. `leave` gives up only yours, and the house rewrites your sheet if you hadn't sealed it.
- Apart from bringing the dawn, those commands change nothing else in the game. Each is accepted whenever the game's rules allow it, and a refusal changes nothing.
- A `seal` or `pass` that names any morning but the one being written changes nothing.
- No command can alter sealed orders before their dawn, or the purse, lots and line that they were sealed for.

**Studying and rehearsing** are safe to try.
- `prices`, `study`, `rehearse`, `forecast` and `needed` make no change to the saved games.
- A rehearsal against a morning gives just the sales that a real dawn would, if your rivals wrote their stand-ins' orders.
- Given a rival's dinners, `study` lists just the two-fish menus, other than your speciality, with which each dinner adds up to its points.

**Your secrets** stay out of what a rival is shown.
- Beyond the public sales and dinners, nothing that a rival is shown of the game depends on your orders, speciality or accounts. That covers news, refusals and the commands in src/secrecy.stet, including studying, rehearsals, forecasts and `needed`. It doesn't cover how long a reply takes, or a crash.
- None of that depends on the market's password either, except that `join` says whether one was needed and right.

**Saved games** keep their history.
- No command or deadline can rewrite a past morning, or make a purse differ from its allowances less the public prices of its purchases. Both rules are also checked at every save.
- Once a game is over, nothing changes its mornings, names or purses, or which restaurants count as the house's, even if a player leaves.

## What's only tested
Everything else is only tested. These are the parts that lie closest to the proofs:
- **Commands.** Tests cover reading your line, passing it to the right game with your key and the password or morning that you gave, and the wording of every reply.
- **Dawns.** Tests cover noticing a deadline, and refusing a `seal` or `pass` for a morning that you haven't been told of. They also cover which reason your account gives where several are true, the places after the first, and how the house plays.
- **Markets.** Tests cover accepting the host's `rival`, the rest of seating, and when a whole market is removed.
- **Passwords.** Tests check that just the right word matches, that a password survives a restart, and that `markets` leaves its market out. They also check that guesses are limited, and that an address with none left isn't told whether it's right.
- **Rehearsals.** Tests cover a plain `rehearse`. They check that a rehearsal against rivals is given the morning that you named, that its account and dinner match a real dawn's, and that `forecast` sums the rehearsals up.
- **Studying.** Tests cover finding a rival's dinners, and all the prices that `study` and `prices` show. They check what `needed` answers by holding auctions again on everyone's real orders.
- **Secrets.** Tests check that a dawn gives away no more than its public sales and dinners, by comparing whole sessions in games of two to six seats. They also check that the lots give no clue to anyone's secrets.
- **The server.** Tests put it through crashes, failing disks and crowds.

## The source
| In src/ | What it's for |
|-|-|
| fish, orders, numbers | The fish, and orders and numbers with their English |
| auction | One dawn |
| fates, kitchen | Why each order did or didn't buy, and what a basket scores |
| market, boats, house, dice | A whole game, its daily catch, its computer rivals and its chance |
| study, stand_ins, hindsight | What past mornings show, rehearsals alone or against them, and what an order needed |
| state, timekeeper | The saved markets, and their deadlines |
| main, talk, protocol, commands | From a connection to a change |
| door | How many connections each address holds |
| views, news, texts, refusal | What players read |
| names | Names, keys and passwords |
| auction_rules, fate_rules, kitchen_rules, market_rules | The rules that those modules are proved against |
| secrecy | The proof that nobody is shown another's secrets |

## The tests
`stet prove --thorough` checks the proofs, and `stet test --thorough --scripts` runs every test. A module's own rules are tested beside it, in the .tests file of the same name. Each feature's commands are tested in one file:

| In src/ | What it tests |
|-|-|
| seating.tests | `markets`, `open`, `join` and `resume`, and the host's `rival` and `start` |
| passwords.tests | Passwords, and the limit on guesses |
| sheets.tests | `buy`, `orders`, `cancel` and `change` |
| sealing.tests | `seal`, `pass` and the deadline |
| leaving.tests | `leave`, and the house taking over |
| study.tests | `prices` and `study` |
| stand_ins.tests | `rehearse` and `forecast` |
| hindsight.tests | `needed` |
| views.tests | `board`, `basket` and `scores` |
| news.tests, texts.tests | The news, `rules`, and the first morning above |
| protocol.tests | How a line may be worded |
| talk.tests, door.tests | When a connection is closed, or isn't let in |
| secrecy.tests, dice.tests | That neither a reply nor the random numbers give a secret away |
| main.tests | Races and failures, whatever the feature |

The tests share three files of helpers. helpers.tests sets up auctions and games, sessions.tests (with sessions.fakes) sends commands without a network, and scenes.tests runs the whole server on a simulated network, disk and clock. The scripts in test/ run the built server with crowds and with the largest games.
