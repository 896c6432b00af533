 TAKE DOWN THE TOWER                                              2 of 24 stars
 +
                                                 Contracts
                                           +
                                                   The Dovecote             ★★☆
       +                                         ▶ The Rotten Watchpost     ☆☆☆
                                                   · · ·
                       (*)                  +      · · ·
                      //  \\                       · · ·
      +             //      \\                     · · ·
                  //          \\                   · · ·
                ■═══════════════■                  · · ·
                ║               ║
                ║               ║                Budget 40, toll 4 a day
                ║               ║        ___     The foreman would make 52
                ■═══════════════■      /'''''\
                ║               §     /'''''''\
    . ° .       ║               §     |[] _ []|
   (≡) (≡)      ║               §     |  | |  |
▀▀▀▀▀▀▀▀▀▀▀▀▀▀▀▀■▀▀▀▀▀▀▀▀▀▀▀▀▀▀▀■▀▀▀▀▀▀▀▀▀▀▀▀▀▀▀
  beehives                             cottage
The watch stopped climbing it years ago. One leg has gone soft, and it has about
all that it can bear.
↑↓ choose  Enter take the job  ? help  q quit
