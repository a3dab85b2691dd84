# Notes

## Open questions about the spec
SPEC.md is a short brief. These are the readings that the program takes, and the owner may want others.

- **How does the priority rotate?** The runners stand in a line. The one nearest the front wins a tie, and then goes to the back. The line carries over to the next morning.
- **What is a tie?** Orders of different runners that can take the same lot in the same tick, whatever their limits. That includes an order that a purchase in that very tick has just enabled.
- **What does "we already have" count?** Only what this runner has bought this morning. Fish doesn't keep.
- **What if an owner never seals?** Dawn comes at a deadline anyway, and the runner follows what is written so far.

## Rules that must always hold
1. My runner never spends more than my purse, and never pays more than I wrote.
2. My runner never buys against a condition that I wrote.
3. Every purchase comes from one order that I wrote. No order buys twice, and no lot is sold twice.
4. A lot goes to the first eligible order that its falling price meets, and a tie goes by the rotating priority.
5. Nobody else can read or change my orders.
6. I score for the best menus that my basket can make, and no fish is cooked twice.
7. What the server has confirmed survives a crash, and each morning's auction happens once.
