# Take Down the Tower

A terminal game about dismantling condemned fantasy towers, beam by beam. Hire carpenters, masons or
a giant, set props and order pieces down. Each day the weight finds new paths to the ground, and
whatever is overloaded buckles. Eight contracts run from a dovecote, by way of a wizard's tower that
leans over a bakery, to twin spires and a turret on a floating stone.

    stet build
    tmp/main                    # needs a UTF-8 terminal of at least 80 by 24
    tmp/main --saves tmp/saves  # keeps the campaign in that folder

The campaign is saved as you play, in `take-down-the-tower` under `$XDG_STATE_HOME` or
`~/.local/state`.

| Key | What it does |
|-|-|
| arrows, hjkl, Tab | Pick a piece, and see its loads against its limits, now and tonight |
| c, m, g | Hire a carpenter, a mason or the giant. A capital sends one home |
| x, X | Order the piece down, by its usual trade or by the giant, or call that off |
| p | Try a prop under it |
| Enter | Work the day |
| i, v | Show every load as a percentage, or the tower as it will be tonight |
| r | Replay the last collapse. The arrows step through it, and u undoes it |
| u, R | Undo a move, or start the job again |
| f | Let the foreman make the next move of his safe plan |
| ?, Esc, q | Read the rules, go back, or quit |

## How the towers work
A tower is an elastic frame with rigid joints, solved as an engineer would. Each member is pushed,
pulled and bent, and has a limit for each. A tower has to stand twice a day: with the crews on it,
and then without what they took. The most overloaded member buckles and lands on the floor below,
the loads are worked out again, and so on until what's left is at rest.

## What's proved
- A piece buckles only if one of its loads is over its limit. It's the one with the highest
  percentage, or in a tie the lowest number. A percentage is over 100 just when the load is over the
  limit.
- After a day is worked, no load is over its limit.
- Undo restores the whole job as it was before the move, and a refused move changes nothing in it.
- What's been spent never exceeds the budget plus the salvage.
- Recording a result never makes your best for that contract worse, or changes another's.

These cover the calls that return: that the game never panics is only tested. The compiler also
checks that a move can't read a clock, a file or a random number.

## What's only tested
- That the loads are right. They're compared with textbook cases, and random frames are checked for
  balance at every joint.
- That the screen shows those loads, that nothing else falls unless it has lost its path to the
  ground, where debris lands, and what it all costs.
- That every contract has a safe solution within its budget, by playing the foreman's plan for each.
- That the same moves give the same result, stepping through a collapse, the keys, and saving.

## The code
| In src/ | What's there |
|-|-|
| statics, strain, collapse | The forces, the gauges that decide what buckles, and the steps of a collapse |
| piece, crew, props, street, ledger | Materials, trades, props, neighbors and money |
| site, job | The rules of a day, and undo |
| contract, towers, campaign, save | The contracts with their plans, and the player's progress |
| app, desk, replay | The state of the interface |
| view, board_view, desk_view, help | The screens and their keys |
| scene, panel, layout, palette | Drawing |
