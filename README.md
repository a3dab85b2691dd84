# Instructions for the Fish Market

An auction game for two to six restaurants, served over TCP. Each night you write a few sealed orders for a runner. At dawn every lot's price falls at once, and the runners follow their orders to the letter. You score for the menus that your basket can make, and study the public sales before the next morning.

## Running it
    stet build
    tmp/main --listen 127.0.0.1:7000

Games are saved in the folder `data`, or in the one that `--data` names. Connect with any line-by-line client, such as `nc 127.0.0.1 7000`. The connection isn't encrypted, so use a network that you trust, or a tunnel. There's no limit on the seats that one address can hold.

One address may hold 100 connections at once. Any more are told that the server is full, and closed. Players behind one tunnel have one address, and share that limit.

The server holds up to 2,000 markets. That many of the largest games, with six seats, ten mornings and full sheets, take about 185 MB. Give it at least 256 MB, since it stops saving before its memory is full, and 80 KB more for each connection. `STET_MEMORY=512M` sets its limit, which is otherwise the machine's or the container's.

A few addresses can still use up every market. Each may open 20 an hour, and one that never starts is kept for 24 hours, so five addresses could fill the server in a day.

## Playing
Send `rules` to learn the game, and `help` for every command. This plays a morning against the house:

    open quay ann
    rival
    start
    menus
    buy hake at 13
    buy squid at 14 if we have hake
    buy cod at twelve unless we already have hake
    rehearse
    seal

To play with friends, have them send `join quay NAME` before you `start`. Each player gets a `resume` line, which takes them back to their seat from any connection. Only the host, who is the earliest player still seated, can `start` or add a `rival`. A host who goes away without `leave` stays the host.

To keep strangers out, send `open quay ann password WORD`. `markets` never lists that market, and your friends join it with `join quay NAME password WORD`. Choose a word that's hard to guess, and that you use nowhere else. The saved hash is a fast one.

A wrong password closes the connection. One address gets 20 of those, across all markets, and earns one back every three minutes, up to 20. While it has none left, any password that it gives to a market that has one is refused, right or wrong. Right and missing passwords use none up, and a restart resets the count. Players behind one tunnel share this limit too.

Sealing is final, and an empty sheet needs `pass`. If you never seal, your runner follows what you have written by the deadline. Once everyone has sealed, or after ten minutes, you're sent the sales and what became of each of your orders. It looks like this:

    * Your runner's account of morning 1:
    *   1. buy hake at 13: BOUGHT lot 3 for 13 at tick 14
    *   2. buy squid at 14 if we have hake: lost a tie
    *   3. buy cod at 12 unless we have hake: held back by "unless we have hake"

To see how far off a price was, send `needed NUMBER`, with an order's number from your latest account. It gives the lowest limit with which that order would have bought a lot without meeting a tie, or says that none would have been enough:

    Order 2 needed a limit of 15, to buy lot 12 at tick 14.

It goes only by the public sales, the line, the purses and your own account, so that it can't give away anyone's orders. Those leave the answer open:
- for most orders that bought, and some that lost a tie, since they don't show how low you could have gone
- where a rival bought another lot in the tick in which your order would have bought, and their secret orders could have made or spared a tie

Then it says that the answer could depend on the others' orders, and names a limit that's sure to have been enough, if there is one. Any other answer is exact.

After a dawn you can also study your rivals, and try your orders against them:

| Send | To see |
|-|-|
| `prices` | For each fish, the lots landed and sold, and the lowest, middle and highest price paid |
| `study NAME` | Every price that a restaurant has paid, and what its speciality could be |
| `rehearse against MORNING` | Today's sales, and how you'd fare, if the others bid as they bought on that morning |
| `forecast` | A summary of that for every past morning, and the points that you'd average |

Your rivals may not do the same again. To try another price, send `change NUMBER at PRICE`, as in `change 1 at 14`. The order keeps its number, and so its priority.

A line that's on its way as a dawn is announced applies to the new morning. To be sure of which one you seal, name it, as in `seal 2` or `pass 2`.

If you write a client: a reply ends with a line that starts with `ok` or `no:`. Lines that start with `*` are news, and come only between replies.

## What's proved
The proofs are about what a game does with a command. Reading your line, and passing it to the right game with your key and the password or morning that you gave, are only tested.

**The auction** always finishes, and for any lots, purses and orders:
- No runner spends more than its purse, pays more than an order's limit, or buys against an order's conditions.
- Every sale names one order of its buyer's, for that fish, at that tick's price. No order buys twice, and no lot is sold twice.
- The clock never passes an eligible order, so a lot goes to the first one that its price meets, and isn't withdrawn while one could take it.
- Within a tick, nobody buys while a runner ahead in the line could. The winner of a tie goes to the back, and nothing else moves the line.
- A runner goes by its lowest-numbered order that can buy, and takes the cheapest lot that fits, or the first of equals.

**A dawn** can't crash or run forever. It comes at the last seal, or when the server finds that time is up:
- The auction gets the morning's lots and line, and each seat's own purse and orders. Its results become the public sales, the charges to each purse and the next line.
- Your account lists the orders that you wrote, and its BOUGHT lines match your public purchases one to one. Each reason that it gives for not buying is true. Which reason it gives, where several are true, is only tested.
- Your dinner is the best that your basket can make, by the table of menus and your own speciality. No fish is cooked twice, and no menu is served twice.
- Your score is the sum of your dinners. The leaders are those with the most points, and then the most coins.

**Your market:**
- Only the host can start a game or add a rival. The host's `start` is accepted whenever two or more are seated and waiting. That the host's `rival` is accepted is only tested.
- Once a market is open, `join` is the only way to get a seat. If there's a password, and yours is missing or doesn't match, it's refused and changes nothing. Otherwise the game accepts it whenever it hasn't started, and a seat and that name are free.
- No command alters a market's password. That just the right word matches, that the password survives a restart, that guesses are limited, and that `markets` leaves the market out are only tested.

**Your orders:**
- `buy` adds just that order to your own sheet, `cancel` strikes out just that one, and `change` replaces just that one's limit.
- `seal` and `pass` seal only your seat. `leave` gives up only yours, and the house rewrites your sheet if you hadn't sealed it.
- Apart from bringing the dawn, those commands change nothing else in the game. Each is accepted whenever the game's rules allow it, and a refusal changes nothing.
- A `seal` or `pass` that names any morning but the one being written changes nothing.
- No command can alter sealed orders before their dawn, or the purse, lots and line that they were sealed for.

**Studying and rehearsing:**
- `prices`, `study`, `rehearse`, `forecast` and `needed` make no change to the saved games.
- A rehearsal against a morning gives just the sales that a real dawn would, if your rivals wrote their stand-ins' orders. That it's given the morning you named, that your account and dinner match too, and that `forecast` sums the rehearsals up are only tested.
- Given a rival's dinners, `study` lists just the two-fish menus, other than your speciality, with which each adds up to its points. Finding those dinners, and all the prices that `study` and `prices` show, are only tested.
- What `needed` answers is only tested, by holding auctions again on everyone's real orders.

**Your secrets:**
- Beyond the public sales and dinners, nothing that a rival is shown of the game depends on your orders, speciality or accounts. That covers news, refusals and the commands in src/secrecy.stet, including studying, rehearsals, forecasts and `needed`. It doesn't cover how long a reply takes, or a crash.
- None of that depends on the market's password either, except that `join` says whether one was needed and right. That an address with no guesses left isn't told whether it's right is only tested.
- That a dawn gives away no more than its public sales and dinners is only tested, by comparing whole sessions in games of two to six seats. A rival can still reason from those, and from the rule that no two specialities are the same.

**Saved games.** No command or deadline can rewrite a past morning, or make a purse differ from its allowances less the public prices of its purchases. Both rules are also checked at every save. Once a game is over, nothing changes its mornings, names or purses, or which restaurants count as the house's, even if a player leaves. When a whole market is removed is only tested.

The proofs take Stet's libraries at their word, including its store, and assume that memory doesn't run out.

The rest is only tested. That includes the wording of every reply, plain rehearsals, the rest of seating, noticing deadlines, the house's play, and surviving crashes and crowds. It also includes refusing a `seal` or `pass` for a morning that you haven't been told of, and dealing the lots so that they give no clue to anyone's secrets.

## The source
| In src/ | What it's for |
|-|-|
| fish, orders, numbers | The fish, and orders and numbers with their English |
| auction | One dawn |
| fates, kitchen | Why each order did or didn't buy, and what a basket scores |
| market, boats, house, dice | A whole game, its daily catch, its computer rivals and its chance |
| study, stand_ins, hindsight | What past mornings show, rehearsals against them, and what an order needed |
| state, timekeeper | The saved markets, and their deadlines |
| main, talk, protocol, commands | From a connection to a change |
| door | How many connections each address holds |
| views, news, texts, refusal | What players read |
| names | Names, keys and passwords |
| auction_rules, fate_rules, kitchen_rules, market_rules | The rules that those modules are proved against |
| secrecy | The proof that nobody is shown another's secrets |

## The tests
`stet prove --thorough` checks the proofs, and `stet test --thorough --scripts` runs every test. A module's own rules are tested beside it, in the .tests file of the same name. Each feature's commands are tested in one file:

| In src/ | What it tests |
|-|-|
| seating.tests | `markets`, `open`, `join` and `resume`, and the host's `rival` and `start` |
| passwords.tests | Passwords, and the limit on guesses |
| sheets.tests | `buy`, `orders`, `cancel` and `change` |
| sealing.tests | `seal`, `pass` and the deadline |
| leaving.tests | `leave`, and the house taking over |
| study.tests | `prices` and `study` |
| stand_ins.tests | `rehearse` and `forecast` |
| hindsight.tests | `needed` |
| views.tests | `board`, `basket` and `scores` |
| news.tests, texts.tests | The news, and `rules` |
| protocol.tests | How a line may be worded |
| talk.tests, door.tests | When a connection is closed, or isn't let in |
| secrecy.tests, dice.tests | That neither a reply nor the random numbers give a secret away |
| main.tests | Races and failures, whatever the feature |

The tests share three files of helpers. helpers.tests sets up auctions and games, sessions.tests (with sessions.fakes) sends commands without a network, and scenes.tests runs the whole server on a simulated network, disk and clock. The scripts in test/ run the built server with crowds and with the largest games.
