# Reviews
Each says what the game did at the commit that it names. The three bugs below have since been fixed,
as have the restored campaign.json, Alt with a key, and the advice about a carpenter's prop.

## 2027-01-06, at ec9153a
One bug, which needs the saves folder to be replaced while a game is running. None was found in
redo, the collapses, the money or the foreman.

### Bug: a second game gets into an open campaign, and its stars are lost
Input, with an empty folder S:
1. Start game A with `tmp/main --saves S`, press Enter and c, and leave it running.
2. Replace the folder with a copy, as restoring a backup would: `mv S S.old; cp -r S.old S`.
3. Start game B with `tmp/main --saves S`. Press Enter, f 20 times, and q. The Dovecote is saved with
   two stars and a profit of 49.
4. In game A, press c and q. Then start the game again.

Right answer: B is refused, or its two stars are kept. NOTES.md says that the game won't start on a
campaign that's open in another game, and that a result that has counted is never lost (rule 7).

What it did: B started, and A then saved over B's result with no warning. The board shows "0 of 24
stars". It's the same if the folder is removed and made again. Without step 2, B is refused.

### For the owner to decide
- **A campaign.json that's restored during a game is overwritten** by the next move, with no warning.
  A file with three stars for the Dovecote was left with none.
- **The foreman's price can be dodged.** Press f and u, and make the same move by hand, for each of
  the Dovecote's 15 moves. That earns three stars, as NOTES.md allows.
- **One key too many forgets the redo.** Enter and Esc both leave the replay of a redone collapse.
  But a second Enter works a day, and a second Esc goes to the board, so either one drops the waiting
  moves without asking. That follows the ticket.
- **A wreck that's undone just before a kill still counts,** as NOTES.md says. After #1 and #2 of the
  Dovecote were taken, u and an immediate SIGKILL left a best of -17 on the record.
- **A campaign.json that's a link to another folder is refused,** with advice about package.stet that
  a player can't use. Nothing is lost, and a link to the whole folder works.
- **One saved move that isn't allowed shuts the player out of the whole campaign.** The file is left
  alone. This will matter if a later version changes a tower.

### What was tried
- The ticket's seven cases in the built game at 80 by 24, the seventh only by way of the board. Also
  redoing the foreman's move, function keys, a paste, other alphabets, and sizes from 1 by 1 to 500
  by 200.
- About 170,000 random keys over all eight contracts, drawn at six sizes, with U compared against a
  separate stack of undone jobs. Nothing differed or panicked. In 120,000 more, no label was left out.
- 4,000 jobs, of which 2,331 had a collapse, against a second model with a textbook frame solver. What
  fell, its order, the purse and the damages all agreed.
- The foreman on every day of about 9,000 jobs, with stray props and pieces out of order. None of his
  ways was refused or dropped anything. He also found one from each of 52 mornings known to have one.
- A search for his slowest answer, which found one of 0.7 s. That's twice what README.md gave, and
  within his two seconds. In the Twins: hire a carpenter, set a prop alongside #1, and work the day;
  hire a mason, and take #23 and #6; take #8 the next day; then order #18 down and press F.
- Saves that are empty, cut short, doubled or out of range, all of which were refused and left alone.
  A second game through a link, a folder that goes missing, a hangup, Ctrl-C, and saving under a held
  key.

## 2027-01-07, at 28f0bbb
This one looked where the last didn't: held keys, what the screens say, paths and signals. It found
two bugs, and neither harms a result. The code hasn't changed, so the bug above is still open.

### Bug: holding f when the foreman has no way locks the game for half a minute or more
Input, in the Twins. From a new campaign, get there with Enter, f held and Enter, six times over.
1. Hire a carpenter, order #6 and #3 down, and work the day. Order #15 down, and work the day.
   Nothing has fallen, and one F offers the morning of day 1 in 0.3 s.
2. Hold f for 10 seconds, at 30 repeats a second. Let go, and press q.

Right answer: the offer shows and the game takes q within two seconds, which is how long NOTES.md
gives the foreman to answer. Holding f is the natural way to have him finish, and where he has a way
the game keeps up with it.

What it did: it quit 30 s after the q, and drew nothing for 18 s of that. With two props as well, it
took 49 s. They were the first place offered under #1 on day 2, and under #13 on a third day. There a
hold of 5 s took 24 s, and Ctrl-C waited just as long.

A save can wait too, where NOTES.md says a fifth of a second. After step 1, send m and 100 f's at once,
as a stalled link would, and close the terminal 3 s later: the mason's hiring is lost. At a keyboard's
own pace it was saved.

### Bug: the replay counts more hurt workers than there are
Input: in the Rotten Watchpost, hire one carpenter, order #9 and #8 down, and work the day. Step to
the third step of the replay.

Right answer: one worker is hurt, since only one was hired. He's paid for two pieces, as the help says.

What it did: "2 workers are hurt!" With both of the town's carpenters on #9, #8, #7 and #6, it says
"4 workers are hurt!" The money follows the help.

### For the owner to decide
- **Alt with a letter or Enter leaves the job,** as Esc would, and so forgets what could be redone.
  Play the Dovecote's first day, and press u, Alt-Enter and U: there's nothing to redo. Some terminals
  send Alt-Left that way too. The ticket lets only a new move, starting again, going to the board and
  quitting forget it, and after Alt-Enter the board is gone again at once.
- **A prop that snaps is back in the yard the next morning,** though it was charged as debris. In the
  Toll Gate, hire a carpenter and two masons, set the first prop offered under #8, order #7 and #5
  down, and work the day. The yard goes from 1 to 2. NOTES.md says that a contract has only so many
  props, and that one goes back when an end is bare.
- **"They have work today. Call it off first." can't be followed** when the work was setting a prop.
  In the Watchpost, hire a carpenter, set a prop and press C. Only u calls that off.

### What was tried
- Holding f with and without a way, and a hangup, SIGTERM or Ctrl-C behind the held keys.
- A new search for the foreman's slowest single answer, on the last five contracts, including jobs
  with many mornings that have no way. The slowest that it found take under 0.5 s in the built game,
  and are all in the Twins. He never panicked.
- Every contract's opening screen and both pages of help, read at 80 by 24, and the words and sums of
  several collapses. The ticket's seventh case by way of quitting.
- Saves folders with spaces, braces, a newline or bytes that aren't UTF-8 in their names, one inside
  another, and ones reached through a linked home. XDG_STATE_HOME empty, relative or not yet made, and
  no HOME. A path with `..` after a folder that doesn't exist is refused, and nothing is lost.
- A campaign.json that's another program's, a newer version's, a folder, a link within its folder, or
  starts with a byte-order mark. A limit on file size, and 40 kills around the moment of a save. Each
  was loaded, or refused or warned of and left whole.
- SIGINT, SIGQUIT and SIGTERM just after a move, a terminal that has stopped taking output, other
  terminals' keys, control keys, and piping the game into itself.
