# A map of the search

The search proposes panels, and gives its reasons when it finds none. It works in floating point and
isn't trusted: src/evidence checks the reasons, and src/lottery.stet and src/refill.stet check the
panels. Every stage draws on one budget of steps and one stream of random numbers, so a change to
how many of either it uses changes the list that a seed gives. tests/pinned.tests catches that.

## The stages of a lottery

src/build.stet runs these in order, and src/capping.stet has the two that are about the cap.

| | Stage | When it runs | Files |
|-|-|-|-|
| 1 | Find a first panel | Always | finder |
| 2 | Put everyone on a panel, or rule them out | Always | cover |
| 3 | Meet the cap, or rule it out | If those panels exceed the cap | fractions, lower, kinds |
| 4 | Work out the ideal chances, and the ceiling | Always | ideal, fractions |
| 5 | Tighten the ceiling | With a cap | kinds, ideal |
| 6 | Move numbers between two panels at a time | Always | balance, aim, lower |
| 7 | Settle the chances from every panel | In a pool of up to 24 | settle, allot, catalog |
| 8 | Trade numbers among many panels at once | If the pool wasn't settled | trade |
| 9 | Even out people of one kind | Always | alike |

`balance` runs stages 6 to 9. Three of the stages also depend on the budget:

- Settling needs the steps to list every panel and to find the fair chances. Without them, a small
  pool is traded like a larger one.
- Trading needs steps that grow with the cube of the pool's size. On the default budget, some are
  saved for it in a pool of up to about 55. A larger pool only trades if the moves leave enough,
  which can't happen above about 180.
- Stages 3 and 5 only weigh whole panels in kinds.stet if the pool has few kinds. On the default
  budget, that's up to very roughly 100, however many people there are of each.

A refill runs none of these stages. It asks finder.stet for one panel, and a closest refill asks
closest.stet if that finds none.

## The files

Each begins by saying what it does. They build on each other in this order.

| Layer | File | What it has |
|-|-|-|
| Basics | budget | The steps that are left |
| | cap | The most numbers that anyone may have |
| | simplex | The solver of linear programs |
| | model | A pool as such a program, with its people sorted into kinds |
| | mix | The panels so far, and each one's numbers |
| One panel | draft | A panel that may still miss quotas |
| | repair | Swaps that make a draft valid |
| | finder | Branch and bound, for a panel or an argument that there's none |
| | closest | The panel that misses the quotas by least |
| | cover | A panel for everyone who fits one |
| | catalog | Every panel of a small pool |
| Fractions of people | fractions | Whether everyone can have a share between a floor and the cap |
| | ideal | The fairest such shares |
| Moves | moves | The constants that all moves share |
| | aim | What a number is worth to each person |
| | alike | Equal chances for people of one kind |
| | lower | Moves that bring the highest chances down to the cap |
| Weighing many panels | supply | Three ways to get a better panel |
| | weigh | The loop that weighs panels and adds better ones |
| | kinds | A row for each kind, and a thorough search for panels |
| | trade | A row for each person, and a quick search |
| | allot | A row for each person, and the catalog |
| | settle | A small pool's fair chances, in whole numbers |
| The last stages | balance | Moves that raise the lowest chances, and then settling or trading |

People are of one *kind* if they count toward the same quotas, and either live with no other
volunteer or live together.
