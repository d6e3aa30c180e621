test "effects add up, and only then are held between nothing and ten marks" {
  start = Standing { debt: 12, trust: 9, fondness: 1 }
  effects = [Effect { trust: 3, debt: 1 }, Effect { trust: -2, fondness: -4 }]
  expect start.after(effects) == Standing { debt: 13, trust: 10, fondness: 0 }
  expect start.after([Effect { trust: 5, debt: -20 }])
    == Standing { debt: 0, trust: 10, fondness: 1 }
}

expect Standing { trust: 7 }.vouched_for() == 14
