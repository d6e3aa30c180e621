expect decide(Standing { debt: 20, trust: 5, fondness: 8 }, :endearment) == :romance
expect decide(Standing { debt: 2, trust: 5, fondness: 8 }, :invitation) == :romance
expect decide(Standing { debt: 20, trust: 4, fondness: 10 }, :endearment) == :ruin
expect decide(Standing { debt: 20, trust: 5, fondness: 7 }, :endearment) == :ruin
expect decide(Standing { debt: 10, trust: 5, fondness: 8 }, :plea) == :forgiveness
expect decide(Standing { debt: 11, trust: 5, fondness: 8 }, :plea) == :ruin
