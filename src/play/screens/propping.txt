 The Rotten Watchpost                                              Place 1 of 2
 +                                               #2 rotten timber post
                                                 weight 2, salvage 1
                                           +     work for a carpenter
                                                      load/limit        tonight
       +                                         push    4/14     29%         4
                                                 pull    0/8       0%         0
                       (*)                  +    bend    1/9      12%         1
                      //  \\
      +             //      \\                   Crews       hired free fee wage
                  //          \\                 c carpenter   1/2    2   4    4
                ■═══════════════■                  mason       none in town
                ║               ║                  giant       none in town
                ║               ║                p props: 2 in the yard, at 3
                ║               ║        ___
                ■═══════════════■      /'''''\   Purse     36   Day's pay      8
                ║               § ┊   /'''''''\  Salvage    0   Damages        0
    . ° .       ║               ▶ ┊   |[] _ []|
   (≡) (≡)      ║               § ┊   |  | |  |  ═ timber ▓ stone ▞━ iron ┊ prop
▀▀▀▀▀▀▀▀▀▀▀▀▀▀▀▀■▀▀▀▀▀▀▀▀▀▀▀▀▀▀▀■▀▀▀▀▀▀▀▀▀▀▀▀▀▀▀ ≈§ rotten ░ cracked ! loose
  beehives                             cottage   <50% <75% <90% ≤100% buckles
The loads are shown with the prop in place, where it's at 28% of its strength.
It costs 3, and half of a carpenter's day.
←→ another place  Enter set it  i loads  Esc back
