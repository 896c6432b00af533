 The Rotten Watchpost                                             Day 1, 9 left
 +                                               #2 rotten timber post
                                                 weight 2, salvage 1
                                           +     work for a carpenter
                                                      load/limit        tonight
       +                                         push   15/14    108%        11
                                                 pull    0/8       0%         0
                       (*)C                 +    bend    1/9      12%         1
                      //  \\
      +             //      \\                   Crews       hired free fee wage
                  //          \\                 c carpenter   1/2    1   4    4
                ■═══════════════■                  mason       none in town
                ║               ║                  giant       none in town
                ║               ║                p props: 2 in the yard, at 3
                ║               ║        ___
                ■═══════════════■      /'''''\   Purse     36   Day's pay      8
                ║               §     /'''''''\  Salvage    0   Damages        0
    . ° .       ║             ▶108    |[] _ []|
   (≡) (≡)      ║               §     |  | |  |  ═ timber ▓ stone ▞━ iron ┊ prop
▀▀▀▀▀▀▀▀▀▀▀▀▀▀▀▀■▀▀▀▀▀▀▀▀▀▀▀▀▀▀▀■▀▀▀▀▀▀▀▀▀▀▀▀▀▀▀ ≈§ rotten ░ cracked ! loose
  beehives                             cottage   <50% <75% <90% ≤100% buckles
A crew's weight bears on the tower while it works. Pick the rotten post and
press p to set a prop alongside it, before anyone goes up.
←↑↓→ pick  x remove  p prop  Enter work  u undo  U redo  f/F foreman  ? help
