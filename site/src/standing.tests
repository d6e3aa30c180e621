test "effects add up, and only then are held between nothing and ten marks" {
  start = Standing { debt: 12, trust: 9, fondness: 1 }
  effects = [Effect { trust: 3, debt: 1 }, Effect { trust: -2, fondness: -4 }]
  expect start.after(effects) == Standing { debt: 13, trust: 10, fondness: 0 }
  expect start.after([Effect { trust: 5, debt: -20 }])
    == Standing { debt: 0, trust: 10, fondness: 1 }
}

expect Standing { trust: 7 }.vouched_for() == 14

test "an effect is a gain or a loss only if all that it changes goes one way" {
  for gain in [Effect { debt: -1 }, Effect { trust: 1 }, Effect { fondness: 1 }] {
    expect gain.is_gain() and not gain.is_loss()
  }

  for loss in [Effect { debt: 1 }, Effect { trust: -1 }, Effect { fondness: -1 }] {
    expect loss.is_loss() and not loss.is_gain()
  }

  for neither in [Effect {}, Effect { trust: 1, fondness: -1 }, Effect { debt: 1, trust: 1 }] {
    expect not neither.is_gain() and not neither.is_loss()
  }
}
