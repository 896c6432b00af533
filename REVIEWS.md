# Reviews

## 2027-01-06, at ec9153a
One bug, which needs the saves folder to be replaced while a game is running. None was found in
redo, the collapses, the money or the foreman.

### Bug: a second game gets into an open campaign, and its stars are lost
Input, with an empty folder S:
1. Start game A with `tmp/main --saves S`, press Enter and c, and leave it running.
2. Replace the folder with a copy, as restoring a backup would: `mv S S.old; cp -r S.old S`.
3. Start game B with `tmp/main --saves S`. Press Enter, f 20 times, and q. The Dovecote is saved with
   two stars and a profit of 49.
4. In game A, press c and q. Then start the game again.

Right answer: B is refused, or its two stars are kept. NOTES.md says that the game won't start on a
campaign that's open in another game, and that a result that has counted is never lost (rule 7).

What it did: B started, and A then saved over B's result with no warning. The board shows "0 of 24
stars". It's the same if the folder is removed and made again. Without step 2, B is refused.

### For the owner to decide
- **A campaign.json that's restored during a game is overwritten** by the next move, with no warning.
  A file with three stars for the Dovecote was left with none.
- **The foreman's price can be dodged.** Press f and u, and make the same move by hand, for each of
  the Dovecote's 15 moves. That earns three stars, as NOTES.md allows.
- **One key too many forgets the redo.** Enter and Esc both leave the replay of a redone collapse.
  But a second Enter works a day, and a second Esc goes to the board, so either one drops the waiting
  moves without asking. That follows the ticket.
- **A wreck that's undone just before a kill still counts,** as NOTES.md says. After #1 and #2 of the
  Dovecote were taken, u and an immediate SIGKILL left a best of -17 on the record.
- **A campaign.json that's a link to another folder is refused,** with advice about package.stet that
  a player can't use. Nothing is lost, and a link to the whole folder works.
- **One saved move that isn't allowed shuts the player out of the whole campaign.** The file is left
  alone. This will matter if a later version changes a tower.

### What was tried
- The ticket's seven cases in the built game at 80 by 24, the seventh only by way of the board. Also
  redoing the foreman's move, function keys, a paste, other alphabets, and sizes from 1 by 1 to 500
  by 200.
- About 170,000 random keys over all eight contracts, drawn at six sizes, with U compared against a
  separate stack of undone jobs. Nothing differed or panicked. In 120,000 more, no label was left out.
- 4,000 jobs, of which 2,331 had a collapse, against a second model with a textbook frame solver. What
  fell, its order, the purse and the damages all agreed.
- The foreman on every day of about 9,000 jobs, with stray props and pieces out of order. None of his
  ways was refused or dropped anything. He also found one from each of 52 mornings known to have one.
- A search for his slowest answer, which found one of 0.7 s. That's twice what README.md gave, and
  within his two seconds. In the Twins: hire a carpenter, set a prop alongside #1, and work the day;
  hire a mason, and take #23 and #6; take #8 the next day; then order #18 down and press F.
- Saves that are empty, cut short, doubled or out of range, all of which were refused and left alone.
  A second game through a link, a folder that goes missing, a hangup, Ctrl-C, and saving under a held
  key.
