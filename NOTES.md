# Notes

## Open questions
- Should a job's moves be limited? Rule 15 gives way at about 80,000, as README.md says, since each key
  takes longer as a job grows. Only ordering a piece and calling it off, over and over, gets there, and
  nothing limits that today.

## Rules that must always hold
1. A piece buckles only if a load that I can see is over a strength that I can see. The most
   overloaded piece goes first. Any other piece falls only if it has no path to the ground. Nothing
   overloaded or loose is left standing overnight, and a day that looks safe, now and tonight, drops
   nothing.
2. All of the weight reaches the ground. None is lost on the way, and none is made up.
3. The same moves always give the same result.
4. Until I start a job again, I can step through and undo every collapse in it. Undo puts back
   everything: the tower, the crews, the money and the neighbors.
5. Every contract can be finished within its budget with nothing falling.
6. I never spend money that I don't have, and a move that's refused costs me nothing.
7. My campaign is never lost: quitting keeps my place, and a result that has counted is never lost or
   made worse.
8. A wreck that I undo before leaving it changes nothing on my record.
9. The arrows can reach everything that's standing, and never move the opposite way.
10. The foreman keeps his word. Once he has quoted a profit, pressing only f finishes the job with
    exactly that profit, with no move refused and nothing more falling, even if I quit on the way.
11. A job with a move of the foreman's in it never earns three stars.
12. Undoing some moves and then redoing as many gives back the same tower, crews, money and neighbors.
13. A move that's waiting to be redone is never refused.
14. A game never saves over a campaign other than the one that it last loaded or wrote.
15. However long I hold a key, the game takes my next one within two seconds of my letting go.
16. The injuries that a replay names add up to what I'm charged for them.

## Other rules
The game's help pages give the crews' talents and the rules of a collapse.
- A job is "safe" if nothing falls or flies away.
- The budget is the purse that a job starts with. Salvage adds to it.
- A job is done when none of the tower is standing, however it came down. Its profit is the purse,
  less the damages.
- It earns one star for a profit of 0 or more, which opens the next contract, two if it was also
  safe, and three if it also matched the profit of the foreman's plan, with no move of his. More
  stars beat more profit.
- The foreman names his price with the first move of his that's in the job. If there are any, the
  account counts them, and says that they cost a star if the same moves by hand would earn three.
- A move of his that's undone no longer counts, and the same move made by hand is mine. So is every
  move in a campaign that was saved before his help had a price.
- A move of his that's redone is his again, so undo and redo can't win the third star. The message
  says whose it is, and names his price if it's his first in the job. A move by f is a new move, and
  forgets what could be redone.
- His quote is the profit that the account would show, with any damages so far, so it may be a loss.
  He answers within two seconds, and the same job always gets the same answer.
- Between finishes that are as rich, he prefers the one that keeps more of today's orders.
- When he sees no way, he never says that there's none. He offers the latest morning from which he
  has one, which is the start of a day, before any move. y undoes the moves since then, as u would.
  f and F leave the offer showing, and any other answer only closes it.
- An account shows its stars and profit at once, even if they haven't counted yet. Reading the help,
  or saying no to starting again, isn't leaving the job.
- If the game is killed, the save decides: a wreck counts if it's there finished, even if it was
  undone in the moment since.
- A finished job keeps its moves, across quits too, until it's started again. The board pictures its
  tower whole, and Enter opens its account. There R asks before starting again, and any answer but y
  returns to the account.
- Leaving an account that shows a star picks the next contract. After a loss the board stays on that
  contract, even if an earlier try won it.
- The game opens on the furthest contract that has a job under way, or else on the furthest one on
  offer. A finished job isn't under way until its last day is undone.
- Wages and the toll are paid before the day's salvage is sold. A day that can't be paid for can't
  be worked. If the purse can't meet even the toll, Enter points to F instead of the crews.
- Each contract has only so many crews. Hiring someone again costs their fee again.
- The yard replaces a prop that's lost, so its stock limits only how many stand at once.
- A crew goes home only if the rest of its trade can cover today's orders and props. The refusal says
  to call work off if that would do, and otherwise that he has set a prop today.
- Orders can overload the tower for the moment. Nothing buckles until the day is worked.
- A prop is one storey tall, and stands on a joint or on open ground. It goes back to the yard free
  once an end is bare, and its price isn't refunded. That's done as the day's pieces are taken, so
  one that's left bare by a fall that night stays until the next.
- Loads are rounded to whole numbers before they're compared, and percentages are rounded up.
- A label in the picture moves to the nearest free spot, so that it never touches another. If
  there's none nearby it's left out, and the panel still has its loads.
- Only level beams catch debris. It stays there as weight, until the beam is taken or falls.
- Loose pieces fly away if a floating stone among them lifts more than they weigh. They cost as much
  as if they'd been cleared from the street.
- The giant is never hurt.
- A replay counts no hurt workers. A step's words end with what it adds to the damages for injuries, as
  in "Injuries cost 80.", and say nothing of them if nobody is hurt.
- An arrow goes to the nearest piece that way, which may pass over one. If that would leave a piece out
  of reach, the closest arrow that can be spared goes to it instead.
- Undoing a collapse goes back to that day's orders, however many days ago it was. The moves since
  then go too, and can be redone.
- A redone day ends the view of tonight's tower, and reports its takings, as any day does. If it's the
  last and something fell, its replay comes before the account.
- While the terminal is smaller than 80 by 24, the game waits, and takes no key but q.
- A change is saved within about a fifth of a second, and on the way out. The save waits for an answer
  that the foreman is working out, but not for the keys behind it. If a save fails, play goes on under
  a warning, and the save is tried again until it works, even if the change is undone.
- A file that holds another campaign, or can't be read as one, makes a save fail. The warning, and the
  message on quitting, say that the campaign has changed on disk. The same campaign is no change,
  however it got there or is laid out, and a missing file is written anew. What a failed save left in
  the file counts as the game's own.
- The game won't start on a campaign that's damaged, or that's open in another game.
