// The campaign's contracts, in order. A saved job is a list of moves, so a change to a tower or its
// terms can make a saved job unplayable.
import ./contract { Contract, Day }
import ./piece { fixture, member }
import ./props { place }
import ./site { Terms }
import ./street { Neighbor }

pub type Id = dovecote | watchpost | tollgate

pub fn Id.contract(self) -> Contract {
  match self {
    :dovecote => dovecote()
    :watchpost => watchpost()
    :tollgate => tollgate()
  }
}

fn dovecote() -> Contract {
  Contract {
    title: "The Dovecote",
    story: """
      The doves have left, and the cottager wants his sunlight back. A simple timber job, to learn
      the trade on.
      """,
    advice: """
      Hire a carpenter with c. Pick a piece with the arrows, and order it down with x. Enter works
      the day. Start at the top, since what's left hanging falls.
      """,
    terms: Terms {
      tower: [
        member(:timber, (14, 0), (14, 1)),
        member(:timber, (26, 0), (26, 1)),
        member(:timber, (14, 1), (26, 1)),
        member(:timber, (14, 1), (14, 2)),
        member(:timber, (26, 1), (26, 2)),
        member(:timber, (14, 2), (26, 2)),
        member(:timber, (14, 2), (20, 3)),
        member(:timber, (26, 2), (20, 3)),
        fixture(:weathercock, (20, 3)),
      ],
      neighbors: [
        Neighbor { building: :cottage, left: 2 },
        Neighbor { building: :apiary, left: 29 },
      ],
      budget: 40,
      toll: 5,
      for_hire: [:carpenter, :carpenter],
    },
    plan: [
      Day { hire: [:carpenter, :carpenter], down: [9, 8, 7, 6] },
      Day { down: [5, 4, 3, 2] },
      Day { dismiss: [:carpenter], down: [1] },
    ],
  }
}

fn watchpost() -> Contract {
  Contract {
    title: "The Rotten Watchpost",
    story: """
      The watch stopped climbing it years ago. One leg has gone soft, and it has about all that it
      can bear.
      """,
    advice: """
      A crew's weight bears on the tower while it works. Pick the rotten post and press p to set a
      prop alongside it, before anyone goes up.
      """,
    terms: Terms {
      tower: [
        member(:timber, (14, 0), (14, 1)),
        member(:timber, (26, 0), (26, 1), is_worn: true),
        member(:timber, (14, 1), (26, 1)),
        member(:timber, (14, 1), (14, 2)),
        member(:timber, (26, 1), (26, 2)),
        member(:timber, (14, 2), (26, 2)),
        member(:timber, (14, 2), (20, 3)),
        member(:timber, (26, 2), (20, 3)),
        fixture(:beacon, (20, 3)),
      ],
      neighbors: [
        Neighbor { building: :apiary, left: 3 },
        Neighbor { building: :cottage, left: 29 },
      ],
      budget: 40,
      toll: 4,
      for_hire: [:carpenter, :carpenter],
      props: 2,
    },
    plan: [
      Day { hire: [:carpenter, :carpenter], props: [place((26, 0), (26, 1))], down: [9, 8, 7] },
      Day { down: [6, 5, 4, 3] },
      Day { dismiss: [:carpenter], down: [2, 1] },
    ],
  }
}

fn tollgate() -> Contract {
  Contract {
    title: "The Toll Gate",
    story: """
      Its gargoyle leers over the glassworks on an iron arm. The glassblower is watching you
      closely.
      """,
    advice: """
      Masons (m) take stone and iron, and are heavy. A weight on an overhang bends it hard. A
      raking prop under the tip turns that bending into a push.
      """,
    terms: Terms {
      tower: [
        member(:stone, (6, 0), (6, 1)),
        member(:stone, (18, 0), (18, 1)),
        member(:stone, (6, 1), (18, 1)),
        member(:stone, (6, 1), (6, 2)),
        member(:stone, (18, 1), (18, 2)),
        member(:iron, (6, 2), (18, 2)),
        member(:iron, (18, 2), (23, 2)),
        fixture(:gargoyle, (23, 2)),
        member(:timber, (6, 2), (12, 3)),
        member(:timber, (18, 2), (12, 3)),
      ],
      neighbors: [Neighbor { building: :glassworks, left: 22 }],
      budget: 40,
      toll: 4,
      for_hire: [:carpenter, :mason, :mason],
      props: 2,
    },
    plan: [
      Day {
        hire: [:carpenter, :mason, :mason],
        props: [place((18, 1), (23, 2))],
        down: [10, 8, 6],
      },
      Day { down: [9, 7, 5] },
      Day { dismiss: [:carpenter], down: [4, 3] },
      Day { down: [2, 1] },
    ],
  }
}
