test "a fall, or a rise of up to 3, is left alone" {
  proposed: Tenths = each(2.0, 10.0, 13.0)
  expect apply(proposed, 10.0, Formula {}) == Limited { handicap: proposed }
}

test "beyond the soft cap, half of a rise is kept" {
  expect apply(13.1, 10.0, Formula {}) == Limited { handicap: 13.1 }  // Half a tenth rounds up.
  expect apply(14.0, 10.0, Formula {}) == Limited { handicap: 13.5, brake: :soft_cap }
  expect apply(17.0, 10.0, Formula {}) == Limited { handicap: 15.0, brake: :soft_cap }
}

test "nothing passes the hard cap, even if it's below the soft one" {
  expect apply(17.1, 10.0, Formula {}) == Limited { handicap: 15.0, brake: :hard_cap }
  expect apply(12.5, 10.0, Formula { hard_cap: 2.0 })
    == Limited { handicap: 12.0, brake: :hard_cap }
  expect apply(9.0, -2.0, Formula {}).handicap == 3.0
}

test "only the maximum limits a first handicap" {
  expect apply(40.0, none, Formula {}) == Limited { handicap: 40.0 }
  expect apply(60.0, none, Formula {}) == Limited { handicap: 54.0, brake: :maximum }
  expect apply(55.0, 53.0, Formula {}) == Limited { handicap: 54.0, brake: :maximum }
}
