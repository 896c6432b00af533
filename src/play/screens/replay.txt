 The Dovecote                            Day 2   WHAT FAILED FIRST: step 1 of 2
 +                                               #1 timber post
                                                 weight 2, salvage 4
                                           +     work for a carpenter
                                                      load/limit
       +                                         push   20/42     48%
                                                 pull    0/24      0%
                                            +    bend  108/27    400%

      +                                          The order of the collapse
                                                 ▶ 1: #1 timber post
                                                   2: 1 piece left loose


       ___              .:▄:.
     /'''''\      ■══════400══════■
    /'''''''\     ║
    |[] _ []|   ▶400                    . ° .
    |  | |  |     ║                    (≡) (≡)   ═ timber ▓ stone ▞━ iron ┊ prop
▀▀▀▀▀▀▀▀▀▀▀▀▀▀▀▀▀▀■▀▀▀▀▀▀▀▀▀▀▀▀▀▀▀▀▀▀▀▀▀▀▀▀▀▀▀▀▀ ≈§ rotten ░ cracked ! loose
     cottage                          beehives   <50% <75% <90% ≤100% buckles
#1 timber post snaps: bend 108 on a limit of 27. It falls in the street.

←→ step  Space pause  Tab inspect  i loads  r earlier  u undo it  Enter carry on
