// The campaign's contracts, in order. A saved job is a list of moves, so a change to a tower or its
// terms can make a saved job unplayable.
import ./contract { Contract, Day }
import ./piece { fixture, member }
import ./props { place }
import ./site { Terms }
import ./street { Neighbor }

pub type Id = dovecote | watchpost | tollgate | wizard | belfry | perch | twins | turret

pub fn Id.contract(self) -> Contract {
  match self {
    :dovecote => dovecote()
    :watchpost => watchpost()
    :tollgate => tollgate()
    :wizard => wizard()
    :belfry => belfry()
    :perch => perch()
    :twins => twins()
    :turret => turret()
  }
}

fn dovecote() -> Contract {
  Contract {
    title: "The Dovecote",
    story: """
      The doves have left, and the cottager wants his sunlight back. A simple timber job, to learn
      the trade on.
      """,
    advice: """
      Hire a carpenter with c. Pick a piece with the arrows, and order it down with x. Enter works
      the day. Start at the top, since what's left hanging falls.
      """,
    terms: Terms {
      tower: [
        member(:timber, (14, 0), (14, 1)),
        member(:timber, (26, 0), (26, 1)),
        member(:timber, (14, 1), (26, 1)),
        member(:timber, (14, 1), (14, 2)),
        member(:timber, (26, 1), (26, 2)),
        member(:timber, (14, 2), (26, 2)),
        member(:timber, (14, 2), (20, 3)),
        member(:timber, (26, 2), (20, 3)),
        fixture(:weathercock, (20, 3)),
      ],
      neighbors: [
        Neighbor { building: :cottage, left: 2 },
        Neighbor { building: :apiary, left: 29 },
      ],
      budget: 40,
      toll: 5,
      for_hire: [:carpenter, :carpenter],
    },
    plan: [
      Day { hire: [:carpenter, :carpenter], down: [9, 8, 7, 6] },
      Day { down: [5, 4, 3, 2] },
      Day { dismiss: [:carpenter], down: [1] },
    ],
  }
}

fn watchpost() -> Contract {
  Contract {
    title: "The Rotten Watchpost",
    story: """
      The watch stopped climbing it years ago. One leg has gone soft, and it has about all that it
      can bear.
      """,
    advice: """
      A crew's weight bears on the tower while it works. Pick the rotten post and press p to set a
      prop alongside it, before anyone goes up.
      """,
    terms: Terms {
      tower: [
        member(:timber, (14, 0), (14, 1)),
        member(:timber, (26, 0), (26, 1), is_worn: true),
        member(:timber, (14, 1), (26, 1)),
        member(:timber, (14, 1), (14, 2)),
        member(:timber, (26, 1), (26, 2)),
        member(:timber, (14, 2), (26, 2)),
        member(:timber, (14, 2), (20, 3)),
        member(:timber, (26, 2), (20, 3)),
        fixture(:beacon, (20, 3)),
      ],
      neighbors: [
        Neighbor { building: :apiary, left: 3 },
        Neighbor { building: :cottage, left: 29 },
      ],
      budget: 40,
      toll: 4,
      for_hire: [:carpenter, :carpenter],
      props: 2,
    },
    plan: [
      Day { hire: [:carpenter, :carpenter], props: [place((26, 0), (26, 1))], down: [9, 8, 7] },
      Day { down: [6, 5, 4, 3] },
      Day { dismiss: [:carpenter], down: [2, 1] },
    ],
  }
}

fn tollgate() -> Contract {
  Contract {
    title: "The Toll Gate",
    story: """
      Its gargoyle leers over the glassworks on an iron arm. The glassblower is watching you
      closely.
      """,
    advice: """
      Masons (m) take stone and iron, and are heavy. A weight on an overhang bends it hard. A
      raking prop under the tip turns that bending into a push.
      """,
    terms: Terms {
      tower: [
        member(:stone, (6, 0), (6, 1)),
        member(:stone, (18, 0), (18, 1)),
        member(:stone, (6, 1), (18, 1)),
        member(:stone, (6, 1), (6, 2)),
        member(:stone, (18, 1), (18, 2)),
        member(:iron, (6, 2), (18, 2)),
        member(:iron, (18, 2), (23, 2)),
        fixture(:gargoyle, (23, 2)),
        member(:timber, (6, 2), (12, 3)),
        member(:timber, (18, 2), (12, 3)),
      ],
      neighbors: [Neighbor { building: :glassworks, left: 22 }],
      budget: 40,
      toll: 4,
      for_hire: [:carpenter, :mason, :mason],
      props: 2,
    },
    plan: [
      Day {
        hire: [:carpenter, :mason, :mason],
        props: [place((18, 1), (23, 2))],
        down: [10, 8, 6],
      },
      Day { down: [9, 7, 5] },
      Day { dismiss: [:carpenter], down: [4, 3] },
      Day { down: [2, 1] },
    ],
  }
}

fn wizard() -> Contract {
  Contract {
    title: "The Wizard's Tower",
    story: """
      The wizard has moved out, and left no address. His tower leans a little further over the
      bakery each year.
      """,
    advice: """
      The lean throws the weight on a cracked post, and the braces do more than they seem to.
      Press v to see tonight's loads before you commit.
      """,
    terms: Terms {
      tower: [
        member(:stone, (12, 0), (13, 1)),
        member(:stone, (24, 0), (25, 1)),
        member(:timber, (24, 0), (13, 1)),
        member(:iron, (13, 1), (25, 1)),
        member(:stone, (13, 1), (14, 2)),
        member(:stone, (25, 1), (26, 2), is_worn: true),
        member(:iron, (25, 1), (14, 2)),
        member(:timber, (14, 2), (26, 2)),
        member(:stone, (14, 2), (15, 3)),
        member(:stone, (26, 2), (27, 3)),
        member(:iron, (15, 3), (27, 3)),
        member(:timber, (15, 3), (17, 4)),
        member(:timber, (27, 3), (29, 4)),
        member(:timber, (17, 4), (29, 4)),
        member(:timber, (27, 3), (33, 3)),
        member(:iron, (29, 4), (33, 3)),
        fixture(:cauldron, (13, 1)),
        fixture(:beacon, (33, 3)),
        member(:timber, (17, 4), (24, 5)),
        member(:timber, (29, 4), (24, 5)),
      ],
      neighbors: [
        Neighbor { building: :cottage, left: 0 },
        Neighbor { building: :bakery, left: 29 },
      ],
      budget: 40,
      toll: 6,
      for_hire: [:carpenter, :carpenter, :mason, :mason],
      props: 3,
    },
    plan: [
      Day { hire: [:carpenter, :carpenter], props: [place((25, 1), (26, 2))], down: [19, 18, 15] },
      Day { dismiss: [:carpenter], hire: [:mason, :mason], down: [20, 16, 14, 11] },
      Day { down: [13, 12, 9, 6] },
      Day { down: [10, 8, 4, 3] },
      Day { dismiss: [:carpenter], down: [7, 5] },
      Day { down: [17, 2] },
      Day { dismiss: [:mason], down: [1] },
    ],
  }
}

fn belfry() -> Contract {
  Contract {
    title: "The Silent Belfry",
    story: """
      The great bell is worth more than the rest together, and no hoist in town can lift it.
      """,
    advice: """
      Only the giant (g) can take the bell, and the budget won't cover him. Earn his pay from the
      spire first. X gives him any piece that he can reach.
      """,
    terms: Terms {
      tower: [
        member(:stone, (17, 0), (17, 1)),
        member(:stone, (29, 0), (29, 1)),
        member(:timber, (17, 1), (29, 1), is_worn: true),
        member(:stone, (17, 1), (17, 2)),
        member(:stone, (29, 1), (29, 2)),
        member(:timber, (17, 2), (29, 2)),
        member(:iron, (17, 2), (23, 3)),
        member(:iron, (29, 2), (23, 3)),
        fixture(:bell, (23, 3)),
        member(:timber, (17, 2), (17, 3)),
        member(:timber, (29, 2), (29, 3)),
        member(:timber, (17, 3), (17, 4), is_worn: true),
        member(:timber, (29, 3), (29, 4)),
        member(:iron, (17, 4), (29, 4)),
        member(:timber, (17, 4), (23, 5)),
        member(:timber, (29, 4), (23, 5)),
        member(:iron, (23, 5), (23, 6)),
        fixture(:weathercock, (23, 6)),
      ],
      neighbors: [
        Neighbor { building: :bakery, left: 1 },
        Neighbor { building: :cottage, left: 33 },
      ],
      budget: 40,
      toll: 6,
      for_hire: [:carpenter, :carpenter, :mason, :giant],
      props: 2,
    },
    plan: [
      Day {
        hire: [:carpenter, :carpenter, :mason],
        props: [place((17, 3), (17, 4))],
        down: [18, 17, 16, 15],
      },
      Day { down: [14, 13, 12, 11, 10] },
      Day { dismiss: [:carpenter, :carpenter, :mason], hire: [:giant], by_giant: [9, 8, 7] },
      Day { dismiss: [:giant], hire: [:carpenter, :mason], down: [6, 4, 3] },
      Day { dismiss: [:carpenter], down: [5] },
      Day { down: [2] },
      Day { down: [1] },
    ],
  }
}

fn perch() -> Contract {
  Contract {
    title: "The Dragon's Perch",
    story: """
      The dragon flew south, and left an egg at the end of her perch. A lump of lead is all that
      balances it.
      """,
    advice: """
      Take the weight off one end, and the other end bends the mast. Two masons can lift both ends
      in one day, if the mast will bear them.
      """,
    terms: Terms {
      tower: [
        member(:stone, (18, 0), (20, 1)),
        member(:stone, (28, 0), (26, 1)),
        member(:timber, (20, 1), (26, 1)),
        member(:stone, (20, 1), (23, 2)),
        member(:stone, (26, 1), (23, 2)),
        member(:iron, (23, 2), (23, 3)),
        member(:iron, (23, 3), (23, 4)),
        member(:timber, (23, 3), (16, 4)),
        member(:timber, (23, 3), (29, 4)),
        member(:timber, (16, 4), (23, 4)),
        member(:timber, (23, 4), (29, 4)),
        member(:timber, (29, 4), (34, 4)),
        member(:timber, (23, 4), (23, 5)),
        member(:iron, (16, 4), (23, 5)),
        member(:iron, (34, 4), (23, 5)),
        fixture(:ballast, (16, 4)),
        fixture(:egg, (34, 4)),
      ],
      neighbors: [
        Neighbor { building: :cottage, left: 5 },
        Neighbor { building: :glassworks, left: 32 },
      ],
      budget: 50,
      toll: 6,
      for_hire: [:carpenter, :carpenter, :mason, :mason],
      props: 3,
    },
    plan: [
      Day {
        hire: [:carpenter, :carpenter, :mason, :mason],
        props: [place((23, 2), (23, 3)), place((23, 4), (23, 5))],
        down: [17, 16, 13, 11],
      },
      Day { down: [15, 14, 12, 10, 8, 3] },
      Day { dismiss: [:carpenter], down: [9, 7, 6] },
      Day { dismiss: [:carpenter], down: [5, 4] },
      Day { down: [2, 1] },
    ],
  }
}

fn twins() -> Contract {
  Contract {
    title: "The Quarreling Twins",
    story: """
      Two sisters each built a spire leaning toward the other, to shout from. Now each spire holds
      the other up, over the new bakery.
      """,
    advice: """
      Neither spire can stand as it is without the bridge. Lighten them both, and prop their feet,
      before you part them.
      """,
    terms: Terms {
      tower: [
        member(:stone, (4, 0), (7, 1)),
        member(:stone, (10, 0), (12, 1)),
        member(:timber, (7, 1), (12, 1)),
        member(:stone, (7, 1), (10, 2)),
        member(:stone, (12, 1), (15, 2)),
        member(:timber, (10, 2), (15, 2)),
        member(:stone, (10, 2), (16, 3)),
        member(:stone, (15, 2), (16, 3)),
        member(:stone, (16, 3), (19, 4)),
        member(:stone, (42, 0), (39, 1)),
        member(:stone, (36, 0), (34, 1)),
        member(:timber, (34, 1), (39, 1)),
        member(:stone, (39, 1), (36, 2)),
        member(:stone, (34, 1), (31, 2)),
        member(:timber, (31, 2), (36, 2)),
        member(:stone, (36, 2), (30, 3)),
        member(:stone, (31, 2), (30, 3)),
        member(:stone, (30, 3), (27, 4)),
        member(:iron, (19, 4), (27, 4)),
        member(:timber, (19, 4), (20, 5)),
        member(:timber, (27, 4), (26, 5)),
        fixture(:gargoyle, (20, 5)),
        fixture(:gargoyle, (26, 5)),
      ],
      neighbors: [Neighbor { building: :bakery, left: 18 }],
      budget: 60,
      toll: 6,
      for_hire: [:carpenter, :carpenter, :mason, :mason, :mason],
      props: 4,
    },
    plan: [
      Day {
        hire: [:carpenter, :mason, :mason],
        props: [place((36, 0), (39, 1))],
        down: [23, 22, 20],
      },
      Day { down: [21, 16, 7] },
      Day {
        hire: [:mason],
        props: [place((13, 0), (7, 1)), place((42, 0), (39, 1))],
        down: [19, 18, 9],
      },
      Day { dismiss: [:carpenter], down: [17, 8, 4] },
      Day { hire: [:carpenter], down: [15, 14, 13, 11, 6] },
      Day { down: [12, 5, 3, 2, 1] },
      Day { dismiss: [:carpenter, :mason, :mason], down: [10] },
    ],
  }
}

fn turret() -> Contract {
  Contract {
    title: "The Tethered Turret",
    story: """
      A floating stone tugs this turret skyward. The stalk beneath could never bear it alone, and
      would never hold it down.
      """,
    advice: """
      Lighten the turret too much, and the stone tears it off. Net the stone too soon, and the
      stalk is crushed. Props bear a push, but hardly any pull.
      """,
    terms: Terms {
      tower: [
        member(:stone, (23, 0), (23, 1), is_worn: true),
        member(:stone, (23, 1), (23, 2), is_worn: true),
        member(:iron, (23, 2), (17, 3)),
        member(:iron, (23, 2), (29, 3)),
        member(:iron, (17, 3), (29, 3)),
        member(:stone, (17, 3), (17, 4)),
        member(:stone, (29, 3), (29, 4)),
        member(:timber, (17, 4), (29, 4)),
        member(:iron, (17, 4), (23, 5)),
        member(:iron, (29, 4), (23, 5)),
        member(:iron, (23, 5), (23, 6)),
        fixture(:gargoyle, (17, 4)),
        fixture(:gargoyle, (29, 4)),
        fixture(:floating_stone, (23, 6)),
      ],
      neighbors: [
        Neighbor { building: :glassworks, left: 2 },
        Neighbor { building: :bakery, left: 33 },
      ],
      budget: 55,
      toll: 6,
      for_hire: [:carpenter, :carpenter, :mason, :mason, :giant],
      props: 3,
    },
    plan: [
      Day {
        hire: [:carpenter, :carpenter, :mason, :mason],
        props: [place((23, 1), (23, 2)), place((17, 3), (17, 4)), place((23, 0), (23, 1))],
        down: [14, 11, 8],
      },
      Day { dismiss: [:carpenter, :carpenter, :mason], hire: [:giant], by_giant: [13, 6] },
      Day { dismiss: [:giant], hire: [:mason], down: [10, 9] },
      Day { down: [12, 7] },
      Day { down: [5, 2] },
      Day { down: [4, 3] },
      Day { dismiss: [:mason], down: [1] },
    ],
  }
}
