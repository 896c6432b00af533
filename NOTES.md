# Notes

## Open questions
- SPEC.md doesn't say what makes a solution "safe". Here it means that nothing buckles, falls or
  flies away.
- It doesn't say what "within its budget" means. Here the budget is the purse that a job starts
  with. Salvage adds to it, and nothing can be bought on credit.

## Rules that must always hold
1. A piece buckles only if a load that I can see is over a strength that I can see. The most
   overloaded piece goes first, and nothing overloaded is left standing overnight.
2. All of the weight reaches the ground. None is lost on the way, and none is made up.
3. The same moves always give the same result.
4. I can step through any collapse, and undo puts back everything: the tower, the crews, the money
   and the neighbors.
5. Every contract can be finished within its budget with nothing falling.
6. I never spend money that I don't have, and a move that's refused costs me nothing.
7. My campaign is never lost: quitting keeps my place, and a worse try never replaces a better one.
