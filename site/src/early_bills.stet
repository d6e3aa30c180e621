// The first five bills, from October to Christmas.
import ./bill { Bill, Jotting, Reading }
import ./sheet { Sheet }
import ./standing { Effect }

pub const reminder = Bill {
  title: "A Polite Reminder",
  date: "3rd October",
  sheet: Sheet("""
    I    | am            | writing about your debt
    will | you kindly    | settle it
    not  | one penny     | has reached us
    pay  | twelve pounds | to this office
    so   | sorry         | to trouble you
    """),
  readings: [
    Reading {
      meaning: :apology,
      sentences: [
        "I am so sorry",
        "so sorry",
        "am sorry",
        "sorry",
        "so sorry to trouble you",
        "sorry to trouble you",
      ],
      answer: "In nine years at this desk I have been sent excuses, threats and once a kipper, "
        + "but never an apology, and never in the shape of a swan. I have filed it under S.",
    },
    Reading {
      meaning: :promise,
      sentences: ["I will pay", "I pay", "will pay", "I will", "will settle it"],
      answer: "Your undertaking is received, as is our own stationery. Most people supply their "
        + "own. I have stood it on the inkwell, where it can remind us both.",
    },
    Reading {
      meaning: :insult,
      sentences: [
        "I will not pay",
        "will not pay",
        "I will not",
        "will not",
        "not one penny",
        "not one penny so sorry",
        "will you kindly pay twelve pounds",
      ],
      answer: "It is a very graceful bird to have so rude a voice. I was obliged to show it to "
        + "Mr. Gall, who has added a fee for looking at it.",
    },
  ],
  holds_pleats: 4,
  back: Jotting {
    words: "Bread, 2d. Candle, 1d. Paper, no.",
    answer: "I had wondered why you did not use a fresh sheet. I shall leave wider margins.",
    effect: Effect { fondness: 1 },
  },
}

pub const second_notice = Bill {
  title: "Second Notice",
  date: "24th October",
  sheet: Sheet("""
    please     | accept            | this second notice
    give me    | your              | answer at once
    two pounds | enclosed          | would be a start
    one more   | letter            | will be ignored
    chance     | is a lovely thing | but we prefer cash
    """),
  readings: [
    Reading {
      meaning: :payment,
      sentences: [
        "please accept two pounds enclosed",
        "two pounds enclosed",
        "two pounds",
        "two pounds would be a start",
        "accept enclosed",
        "enclosed would be a start",
      ],
      answer: "Two sovereigns fell out of its wing and rolled under the safe. I was on my knees "
        + "for a quarter of an hour, and I have seldom enjoyed a morning more.",
    },
    Reading {
      meaning: :plea,
      sentences: [
        "please give me one more chance",
        "give me one more chance",
        "please give me chance",
        "please one more chance",
        "one more chance",
      ],
      answer: "Chances are not strictly in my gift. However, this month's interest has slipped "
        + "down the back of a drawer, and I have not got a long enough ruler.",
    },
    Reading {
      meaning: :plea,
      sentences: ["please give me one more", "please"],
      answer: "It is not clear what you want, but you ask very nicely. This month's interest "
        + "has slipped down the back of a drawer, and I have not got a long enough ruler.",
    },
    Reading {
      meaning: :plea,
      sentences: ["one more letter"],
      answer: "You shall have one more, and I am afraid several after that. Nobody has ever "
        + "asked for one before. Meanwhile this month's interest has slipped down the back "
        + "of a drawer.",
    },
    Reading {
      meaning: :endearment,
      sentences: ["your letter is a lovely thing", "your enclosed letter is a lovely thing"],
      answer: "It is Form 2B. I only fill in the date. Still, I do take trouble over the "
        + "capitals, and nobody has ever mentioned it.",
    },
    Reading {
      meaning: :insult,
      sentences: [
        "please give me two pounds",
        "this second notice will be ignored",
        "give me two pounds",
      ],
      answer: "For a person with no respect for our notices, you have spent a long time on the "
        + "neck of this one. Mr. Gall's fee is in the margin.",
    },
  ],
  holds_pleats: 4,
  back: Jotting {
    words: "A drawing of the clerk, as a vulture in spectacles.",
    answer: "I do wear spectacles. I do not know how you guessed about the neck.",
    effect: Effect { fondness: -2 },
  },
}

pub const charges = Bill {
  title: "Statement of Charges",
  date: "14th November",
  sheet: Sheet("""
    I regret   | to say                | you       | will have
    nothing    | but bills till we see | every     | penny
    this delay | must end              | by        | Easter
    come       | to the office         | for       | a receipt
    a walk     | to your door          | on Sunday | costs extra
    """),
  readings: [
    Reading {
      meaning: :apology,
      sentences: ["I regret this delay", "I regret"],
      answer: "The regret was ours to begin with, but it has come back a good deal more sincere "
        + "than it went out. Thank you for taking such care of it.",
    },
    Reading {
      meaning: :promise,
      sentences: ["you will have every penny by Easter", "every penny by Easter"],
      answer: "Every penny is a great many pennies. I have ringed Easter on the office calendar, "
        + "though something on account before then would help my case with Mr. Gall.",
    },
    Reading {
      meaning: :promise,
      sentences: ["you will have every penny", "every penny"],
      answer: "Every penny is a great many pennies. You do not say when, and I have not liked "
        + "to ask, though something on account would help my case with Mr. Gall.",
    },
    Reading {
      meaning: :promise,
      sentences: ["by Easter"],
      answer: "There is no sum in it, but a date is more than I get from most. I have ringed "
        + "Easter on the office calendar, though something on account before then would "
        + "help my case with Mr. Gall.",
    },
    Reading {
      meaning: :invitation,
      sentences: ["come for a walk on Sunday", "a walk on Sunday"],
      answer: "Clerks are forbidden to walk with debtors. I do feed the ducks below the bridge on "
        + "Sundays at three, and I cannot be blamed for who else is there.",
    },
    Reading {
      meaning: :invitation,
      sentences: ["come"],
      answer: "You do not say where, which is as well, since clerks are forbidden to go there "
        + "with debtors. I do feed the ducks below the bridge, and I cannot be blamed for "
        + "who else is there.",
    },
    Reading {
      meaning: :insult,
      sentences: ["I regret nothing"],
      answer: "How restful that must be. I regret most things, and today I regret having read "
        + "your letter aloud before I got to the end of it.",
    },
    Reading {
      meaning: :insult,
      sentences: ["nothing"],
      answer: "Mr. Gall asked what you had written, and I said “nothing”, and we went round in "
        + "that way for a quarter of an hour. He has charged you for his time.",
    },
  ],
  holds_pleats: 4,
  back: Jotting {
    words: "Lucky Parson, 3.30 at Epsom. Ten shillings to win.",
    answer: "So there were ten shillings. I looked up Lucky Parson, and I believe he is still "
      + "running.",
    effect: Effect { trust: -2 },
  },
}

pub const inventory = Bill {
  title: "Inventory of Goods",
  date: "5th December",
  sheet: Sheet("""
    I         | must now    | think of | your goods
    have      | Mr. Gall    | take     | the spoons
    one chair | the clock   | and      | the kettle
    you       | were warned | often    | enough
    left      | unpaid      | a debt   | only grows
    and you   | can whistle | for      | your tea
    """),
  readings: [
    Reading {
      meaning: :payment,
      sentences: [
        "take the spoons and the kettle",
        "take the spoons and the kettle for your tea",
        "take the spoons",
        "take the spoons for your tea",
        "have Mr. Gall take the spoons",
        "Mr. Gall take the spoons",
        "Mr. Gall take the spoons the clock and the kettle",
        "have the spoons",
      ],
      answer: "The carter has been, and I have valued your things at two pounds, which took some "
        + "imagination. I hope that you kept something to stir with.",
    },
    Reading {
      meaning: :payment,
      sentences: ["the clock and the kettle"],
      answer: "The carter has been, and I have valued the pair at two pounds, which took some "
        + "imagination. The clock says twenty past four, so in this office it is now always "
        + "time for the kettle.",
    },
    Reading {
      meaning: :plea,
      sentences: [
        "I have one chair left",
        "I have one chair",
        "one chair left",
        "have one chair left",
      ],
      answer: "I have struck the chair from the inventory, and described it as a structural part "
        + "of the building. Please do not move it if anybody calls.",
    },
    Reading {
      meaning: :endearment,
      sentences: ["I think of you often"],
      answer: "People do think of us, generally at four in the morning. I had the impression that "
        + "you meant it differently. I have added the same column three times.",
    },
    Reading {
      meaning: :endearment,
      sentences: [
        "I have you",
        "I have you left",
        "I have one chair and you",
        "I have one chair left and you",
      ],
      answer: "I had not known that I was among your effects. I have kept myself off the "
        + "inventory, so that nobody comes to cart me away. I have added the same "
        + "column three times.",
    },
    Reading {
      meaning: :insult,
      sentences: [
        "and you can whistle for your tea",
        "Mr. Gall can whistle",
        "and you can whistle",
      ],
      answer: "Mr. Gall cannot whistle, as it happens, and it is a sore point. He did make a "
        + "noise like your kettle.",
    },
    Reading {
      meaning: :insult,
      sentences: ["you were warned"],
      answer: "We do the warning in this office, and Mr. Gall does not care to be at the other "
        + "end of it. He has had the door bolted, and you are paying for the bolt.",
    },
    Reading {
      meaning: :insult,
      sentences: ["enough"],
      answer: "It is for Mr. Gall to say what is enough, and in nine years I have never heard "
        + "him say it. He has put a little more on your account, to show you the "
        + "difference.",
    },
  ],
  holds_pleats: 6,
  back: Jotting {
    words: "Spoons, six. Say four.",
    answer: "I have amended the inventory to six. I had rather hoped to find a poem.",
    effect: Effect { trust: -2 },
  },
}

pub const final_demand = Bill {
  title: "Final Demand",
  date: "21st December",
  kind: :threat,
  sheet: Sheet("""
    I            | will            | beg         | you
    once more to | have            | less        | dinner
    settle up    | with            | Mr. Gall or | me
    the firm     | on Monday       | goes to law | at eight
    your         | conduct is past | pardon      | or excuse
    for          | I am sick of    | everything  | you send
    """),
  readings: [
    Reading {
      meaning: :apology,
      sentences: [
        "I beg your pardon for everything",
        "I beg your pardon",
        "your pardon",
        "your pardon for everything",
        "beg pardon",
        "pardon",
        "pardon everything",
      ],
      answer: "You have it. Mr. Gall dictated that demand while standing on my foot, and I have "
        + "been ashamed of the part about dinner ever since.",
    },
    Reading {
      meaning: :promise,
      sentences: ["I will settle up with the firm on Monday", "on Monday"],
      answer: "I have told the lawyers that they need not get up on Monday. I said that I had "
        + "your word, and they asked me what it would fetch.",
    },
    Reading {
      meaning: :promise,
      sentences: ["I will", "I settle up"],
      answer: "You do not name a day, so I have told the lawyers that they need not get up at "
        + "all. I said that I had your word, and they asked me what it would fetch.",
    },
    Reading {
      meaning: :plea,
      sentences: ["I beg you", "I beg", "I am sick of everything"],
      answer: "Please do not lose heart. It is nearly Christmas, when Mr. Gall goes to his "
        + "sister's to be disagreeable there, and I can lose a good deal of paperwork in a "
        + "week.",
    },
    Reading {
      meaning: :invitation,
      sentences: [
        "will you have dinner with me",
        "will you have dinner with me on Monday at eight",
        "have dinner with me",
        "have dinner with me on Monday at eight",
        "will you have dinner",
        "will you have dinner on Monday at eight",
        "have dinner on Monday at eight",
        "dinner at eight",
        "dinner",
        "have dinner",
      ],
      answer: "I sent you a final demand, and you have asked me to dinner. There is no form for "
        + "this. I could call at eight to inspect the premises, and I might have a pie with "
        + "me.",
    },
    Reading {
      meaning: :invitation,
      sentences: ["on Monday at eight"],
      answer: "I sent you a final demand, and you have sent me an appointment. The business is "
        + "not stated. I could call on Monday to inspect the premises, and I might be "
        + "wearing my other waistcoat.",
    },
    Reading {
      meaning: :insult,
      sentences: [
        "your conduct is past pardon or excuse",
        "I am sick of everything you send",
        "your conduct is past pardon",
      ],
      answer: "I copy out sixty of these a day, and yours is the only one that I blot twice. I "
        + "shall not trouble to in future.",
    },
    Reading {
      meaning: :insult,
      sentences: ["settle up with me"],
      answer: "So it is I who am to pay you. I have been through the books from both ends, and "
        + "I cannot find that I owe you a farthing. Mr. Gall has charged you for the "
        + "search.",
    },
  ],
  holds_pleats: 5,
  back: Jotting {
    words: "He crosses his t's like little birds.",
    answer: "I have been looking at my t's all afternoon. I had no idea that anyone else was.",
    effect: Effect { fondness: 1 },
  },
}
