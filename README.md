# Instructions for the Fish Market

An auction game for two to six restaurants, served over TCP. Each night you write a few sealed orders for a runner. At dawn every lot's price falls at once, and the runners follow their orders to the letter. You score for the menus that your basket can make, and study the public sales before the next morning.

## Running it
    stet build
    tmp/main --listen 127.0.0.1:7000

Games are saved in the folder `data`, or in the one that `--data` names. Connect with any line-by-line client, such as `nc 127.0.0.1 7000`. The connection isn't encrypted, so use a network that you trust, or a tunnel.

## Playing
Send `rules` to learn the game, and `help` for every command. This plays a morning against the house:

    open quay ann
    rival
    start
    menus
    buy hake at 13
    buy squid at 14 if we have hake
    buy cod at twelve unless we already have hake
    rehearse
    seal

To play with friends, have them send `join quay NAME` before you `start`. Each player gets a `resume` line, which takes them back to their seat from any connection.

Once everyone has sealed, or after ten minutes, you're sent the sales and what became of each of your orders. It looks like this:

    * Your runner's account of morning 1:
    *   1. buy hake at 13: BOUGHT lot 3 for 13 at tick 14
    *   2. buy squid at 14 if we have hake: lost a tie
    *   3. buy cod at 12 unless we have hake: held back by "unless we have hake"

If you write a client: a reply ends with a line that starts with `ok` or `no:`. Lines that start with `*` are news, and come only between replies.

## What's proved
These hold for any lots, purses and orders that the auction is given, whenever it finishes:
- No runner spends more than its purse, pays more than an order's limit, or buys against an order's conditions.
- Every sale names one order of its buyer's, for that fish, at that tick's price. No order buys twice, and no lot is sold twice.
- The clock never passes an eligible order, so a lot goes to the first one that its price meets, and isn't withdrawn while one could take it.
- Within a tick, nobody buys while a runner ahead in the line could. The winner of a tie goes to the back, and nothing else moves the line.

And outside the auction:
- Writing or canceling an order changes no seat but the one that the key opens, and not even that one once it's sealed. Asking for orders by a key gives only that key's own.
- The kitchen never cooks more of a fish than the basket holds.

Two rules are checked at every save: each purse is its allowances less the public prices of its purchases, and a past morning's public result never changes.

The rest is only tested. That includes reading orders from English, handing the right orders and purses to the auction, which of its own orders and lots a runner takes first, that the kitchen picks the best menus (for every basket of up to eight lots), the explanations and all other text, that no reply leaks another's orders, deadlines, the house's play, and surviving crashes.

## The source
| In src/ | What it's for |
|-|-|
| fish, orders | The fish, and orders with their English |
| auction, auction_rules | One dawn, and the rules that it's proved against |
| fates, kitchen | Why each order did or didn't buy, and what a basket scores |
| market, boats, house | A whole game, its daily catch and its computer rivals |
| state, timekeeper | The saved markets, and their deadlines |
| main, talk, protocol, commands | From a connection to a change |
| views, news, texts, refusal | What players read |
| names | Names and keys |
