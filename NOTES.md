# Notes

## Rules that must always hold
1. A piece buckles only if a load that I can see is over a strength that I can see. The most
   overloaded piece goes first. Any other piece falls only if it has no path to the ground. Nothing
   overloaded or loose is left standing overnight, and a day that looks safe, now and tonight, drops
   nothing.
2. All of the weight reaches the ground. None is lost on the way, and none is made up.
3. The same moves always give the same result.
4. Until I start a job again, I can step through and undo every collapse in it. Undo puts back
   everything: the tower, the crews, the money and the neighbors. So does redoing as many moves as I
   undid, and a move that's waiting to be redone is never refused.
5. Every contract can be finished within its budget with nothing falling.
6. I never spend money that I don't have, and a move that's refused costs me nothing.
7. My campaign is never lost. Quitting keeps my moves, a result that has counted is never lost or made
   worse, and a game never saves over a campaign other than the one that it last loaded or wrote.
8. A wreck that I undo before leaving it changes nothing on my record.
9. The arrows can reach everything that's standing, and never move the opposite way.
10. The foreman keeps his word. Once he has quoted a profit, pressing only f finishes the job with
    exactly that profit, with no move refused and nothing more falling, even if I quit on the way.
11. A job with a move of the foreman's in it never earns three stars.
12. However long I hold a key, the game takes my next one within two seconds of my letting go.
    README.md says how long a job has to be before that gives way.
13. The injuries that a replay names add up to what I'm charged for them.

## Other rules
These are the ones that SPEC.md and README.md don't give. The game's help pages have the crews' talents
and the rules of a collapse.

**Money and stars**
- Of two results, the one with more stars is the better, and then the one with more profit.
- Wages and the toll are paid before the day's salvage is sold. A day that can't be paid for can't
  be worked. If the purse can't meet even the toll, Enter points to F instead of the crews.

**Crews and props**
- Each contract has only so many crews. Hiring someone again costs their fee again.
- A crew goes home only if the rest of its trade can cover today's orders and props. The refusal says
  to call work off if that would do, and otherwise that he has set a prop today.
- A prop is one storey tall, and stands on a joint or on open ground. It goes back to the yard free
  once an end is bare, and its price isn't refunded. That's done as the day's pieces are taken, so
  one that's left bare by a fall that night stays until the next.
- The yard replaces a prop that's lost, so its stock limits only how many stand at once.

**Loads and collapses**
- Orders can overload the tower for the moment. Nothing buckles until the day is worked.
- Loads are rounded to whole numbers before they're compared, and percentages are rounded up.
- Only level beams catch debris. It stays there as weight, until the beam is taken or falls.
- Loose pieces fly away if a floating stone among them lifts more than they weigh. They cost as much
  as if they'd been cleared from the street.
- The giant is never hurt. A replay counts no hurt workers: a step's words end with what it adds to the
  damages for injuries, as in "Injuries cost 80.", and say nothing of them if nobody is hurt.
- A redone day ends the view of tonight's tower, and reports its takings, as any day does. If it's the
  last and something fell, its replay comes before the account.

**The foreman**
- The message for a move that's undone or redone says whose it is. He names his price with the first
  move of his that's in the job, whether it's new or redone.
- If a job has moves of his, its account counts them, and says that they cost a star if the same moves
  by hand would earn three.
- His quote includes any damages so far, so it may be a loss.
- Between finishes that are as rich, he prefers the one that keeps more of today's orders.
- When he sees no way, he never says that there's none.

**The board and the account**
- The game opens on the furthest contract that has a job under way, or else on the furthest one on
  offer. A finished job isn't under way until its last day is undone, and the board pictures its tower
  whole.
- An account shows its stars and profit at once, even if they haven't counted yet. R asks before
  starting again, and any answer but y returns to the account. Neither that nor reading the help is
  leaving the job.
- Leaving an account that shows a star picks the next contract. After a loss the board stays on that
  contract, even if an earlier try won it.

**The screen**
- A label in the picture moves to the nearest free spot, so that it never touches another. If
  there's none nearby it's left out, and the panel still has its loads.
- An arrow goes to the nearest piece that way, which may pass over one. If that would leave a piece out
  of reach, the closest arrow that can be spared goes to it instead.
- While the terminal is smaller than 80 by 24, the game waits, and takes no key but q.

**Saving**
- A change is saved within about a fifth of a second, and on the way out. The save waits for an answer
  that the foreman is working out, but not for the keys behind it. If the game is killed, the save
  decides: a wreck counts if it's there finished, even if it was undone in the moment since.
- If a save fails, play goes on under a warning, and the save is tried again until it works, even if
  the change is undone.
- Where the file holds another campaign, or can't be read as one, the warning and the message on
  quitting say that the campaign has changed on disk. The same campaign is no change, however it got
  there or is laid out, and what a failed save left in the file counts as the game's own.
- The game won't start on a campaign that's damaged, or that's open in another game.
