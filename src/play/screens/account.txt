 The Dovecote                                                    Done in 2 days
 +
                                                 The site is clear   ★☆☆
                                           +
                                                 Budget                      40
       +
                                                 Salvage                     20
                                            +
                                                 Wages, tolls and props     -30
      +
                                                 Damages                    -14

                                                 Profit                      16

       ___                                       The foreman's profit        49
     /'''''\
    /'''''''\
    |[] _ []|                           . ° .    The foreman made 5 moves.
    |  | |  |                          (≡) (≡)   His help cost no star.
▀▀▀▀▀▀▀▀▀▀▀▀▀▀▀▀▀▀▀▀▀▀▀▀▀▀▀▀▀▀▀▀▀▀▀▀▀▀▀▀▀▀▀▀▀▀▀▀
     cottage                          beehives
The tower is down, and you're not out of pocket. Let nothing fall, and you'll
earn a second star.
Enter contracts  u undo  r replay  R start again  q quit
