// The last five bills, from January to Easter.
import ./bill { Bill, Jotting, Reading }
import ./sheet { Sheet }
import ./standing { Effect }

pub const coal = Bill {
  title: "Stoppage of Coal",
  date: "16th January",
  kind: :threat,
  sheet: Sheet("""
    your      | folded     | letters       | are no use
    keep      | faith with | me            | or freeze
    warm      | words      | all winter    | buy no coal
    make      | do without | good kindling | too
    the price | here is    | still         | two pounds
    and we    | have       | run out of    | mercy
    """),
  readings: [
    Reading {
      meaning: :payment,
      sentences: ["here is two pounds have mercy", "here is two pounds", "two pounds"],
      answer: "The coins were so cold that they stuck to my fingers, and there was a pawn ticket "
        + "for an overcoat caught between them. The coal will be round within the hour.",
    },
    Reading {
      meaning: :plea,
      sentences: ["keep faith with me"],
      answer: "That is what we asked of you, and it seems only fair that it should go both "
        + "ways. A sack may fall off our cart outside your door on Tuesday. The road is "
        + "very bad there.",
    },
    Reading {
      meaning: :plea,
      sentences: ["have mercy", "mercy"],
      answer: "We had run out, but I found a little at the back of the cupboard. A sack may fall "
        + "off our cart outside your door on Tuesday. The road is very bad there.",
    },
    Reading {
      meaning: :plea,
      sentences: ["keep me warm all winter"],
      answer: "I cannot answer for the whole winter, but I can answer for Tuesday, when a sack "
        + "may fall off our cart outside your door. The road is very bad there.",
    },
    Reading {
      meaning: :endearment,
      sentences: ["your letters keep me warm all winter"],
      answer: "They are the coldest letters in England. I write them in mittens. If you can get "
        + "any warmth out of them, it must be some that you put in yourself, and a little has "
        + "come back with this one.",
    },
    Reading {
      meaning: :endearment,
      sentences: ["keep warm"],
      answer: "I stop your coal, and you tell me to keep warm. Nobody has said that to me since "
        + "my mother. I have put on a second muffler, and I am being asked about it.",
    },
    Reading {
      meaning: :insult,
      sentences: [
        "your letters make good kindling",
        "your letters keep me warm all winter make good kindling",
      ],
      answer: "I am glad that nine years of penmanship have been good for something. Mr. Gall "
        + "says that if they are fuel, then they are chargeable.",
    },
    Reading {
      meaning: :insult,
      sentences: [
        "your letters are no use",
        "letters are no use",
        "your folded letters are no use",
      ],
      answer: "I have sometimes thought so myself, but I had not expected to be told by return "
        + "of post. Mr. Gall says that they are of great use for adding fees to, and he has "
        + "shown me how.",
    },
    Reading {
      meaning: :insult,
      sentences: ["words buy no coal", "warm words buy no coal"],
      answer: "That was our remark, and I was not proud of it at the time. It is a great deal "
        + "colder coming back. Mr. Gall has charged you for the loan of it.",
    },
  ],
  holds_pleats: 6,
  back: Jotting {
    words: "Half the last scuttle to the widow downstairs.",
    answer: "You might have told me that, and got some credit by it. You have got some anyway.",
    effect: Effect { trust: 1 },
  },
}

pub const memorandum = Bill {
  title: "Concerning Swans",
  date: "14th February",
  sheet: Sheet("""
    the swans | I               | promise you | must go
    are       | two pounds      | a week      | in fines too little
    my heart  | was wrong       | to          | allow them
    never     | again           | shall       | we
    stop      | work while they | go          | dancing
    for you   | must fetch them | on          | Saturday
    """),
  readings: [
    Reading {
      meaning: :apology,
      sentences: [
        "I was wrong again",
        "I was wrong",
        "was wrong",
        "my heart was wrong",
        "my heart was wrong never again",
        "never again",
        "the swans stop for you",
      ],
      answer: "It was only that someone opened a window, and they all went down the stairs past "
        + "Mr. Gall. The fault was mine for keeping them. I have moved them to my hat box.",
    },
    Reading {
      meaning: :promise,
      sentences: ["I promise you two pounds a week", "two pounds a week"],
      answer: "I know what you earn, since it is in the file, and I know what that promise will "
        + "cost. I should be satisfied to see the first two pounds of it.",
    },
    Reading {
      meaning: :promise,
      sentences: ["I promise you", "promise you"],
      answer: "You have left the rest blank, and I think that wise, since I know what you earn. "
        + "I have entered it under money, which is the only column that we have.",
    },
    Reading {
      meaning: :invitation,
      sentences: [
        "shall we go dancing on Saturday",
        "shall we go dancing",
        "go dancing on Saturday",
        "go dancing",
      ],
      answer: "I do not dance. I have borrowed a book about it, however, and the junior clerk has "
        + "agreed to be you during the lunch hour.",
    },
    Reading {
      meaning: :invitation,
      sentences: ["shall we", "shall we on Saturday"],
      answer: "Shall we what? I have spent the lunch hour on the possibilities, and I find that "
        + "my answer is the same to all of them. The junior clerk has asked if I am unwell.",
    },
    Reading {
      meaning: :endearment,
      sentences: [
        "the swans are for you",
        "the swans are my heart",
        "the swans are my heart for you",
        "the swans for you",
      ],
      answer: "I was told to burn them, and I signed a paper to say that I had. It is the first "
        + "false entry that I have ever made. They are on my washstand, facing the window.",
    },
    Reading {
      meaning: :endearment,
      sentences: ["my heart for you"],
      answer: "I may not accept anything of value without giving a receipt. I have begun it "
        + "four times, and I cannot get past the description of the goods.",
    },
    Reading {
      meaning: :insult,
      sentences: [
        "the swans never stop",
        "the swans never stop for you",
        "the swans are never for you",
        "never",
        "stop",
      ],
      answer: "Mr. Gall found this one in his hat. He has bought a book on wildfowling, and put "
        + "it on your account.",
    },
  ],
  holds_pleats: 6,
  back: Jotting {
    words: "Pell. Bell. Spell. Farewell. Nothing rhymes with Ambrose.",
    answer: "My mother used to make do with 'damp rose'. Nobody else has ever tried.",
    effect: Effect { fondness: 1 },
  },
}

pub const bailiffs = Bill {
  title: "Notice of Bailiffs",
  date: "6th March",
  kind: :threat,
  sheet: Sheet("""
    I            | have              | not seen | the money
    and it       | is                | never    | enclosed
    a crust      | in                | a week   | is more than we get
    the bailiffs | may               | come     | after dark
    go           | hang              | the key  | by the door
    they         | will take the bed | and      | stay to supper
    """),
  readings: [
    Reading {
      meaning: :payment,
      sentences: [
        "I have the money and it is enclosed",
        "I have the money",
        "the money enclosed",
        "the money by the door",
        "have the money",
        "and it is enclosed",
        "enclosed",
      ],
      answer: "I ran after the bailiffs as far as the gasworks, waving your two pounds. They were "
        + "sorry to miss you. They had heard so much about the bed.",
    },
    Reading {
      meaning: :plea,
      sentences: ["I have not seen a crust in a week"],
      answer: "The bailiffs have been sent to the wrong street, by a clerical error. By another, "
        + "my sandwiches have been sent to you. They are fish paste.",
    },
    Reading {
      meaning: :plea,
      sentences: ["I have not seen the money"],
      answer: "Nor have we, so that is something that we have in common. The bailiffs have been "
        + "sent to the wrong street, by a clerical error. It is a very long street.",
    },
    Reading {
      meaning: :invitation,
      sentences: [
        "come after dark and stay to supper",
        "come after dark the key by the door and stay to supper",
        "stay to supper",
        "and stay to supper",
        "after dark stay to supper",
      ],
      answer: "It seems that bailiffs may not remove a table while an officer of the firm is "
        + "eating at it. I have looked it up. I am a very slow eater.",
    },
    Reading {
      meaning: :invitation,
      sentences: ["come after dark the key by the door", "come after dark", "come"],
      answer: "It seems that bailiffs may not enter a house while an officer of the firm is "
        + "calling there. I have looked it up. I am very slow at finding my hat.",
    },
    Reading {
      meaning: :insult,
      sentences: ["the bailiffs may go hang"],
      answer: "I passed on your suggestion. They are large men, and easily hurt, and they have "
        + "put up their price.",
    },
    Reading {
      meaning: :insult,
      sentences: ["go hang"],
      answer: "It had no name on it, so I took it round the office, and everybody felt that it "
        + "was meant for him. Mr. Gall has put a price on his feelings.",
    },
    Reading {
      meaning: :insult,
      sentences: ["never come"],
      answer: "Whether that is meant for the bailiffs or for me, we have all felt it. They have "
        + "put up their price, and I have put back my hat.",
    },
  ],
  holds_pleats: 6,
  back: Jotting {
    words: "Night boat to Calais, 11.40. Ask about false beards.",
    answer: "I have stood up for you all winter, and you have been pricing beards.",
    effect: Effect { trust: -2, fondness: -1 },
  },
}

pub const summons = Bill {
  title: "Summons to Court",
  date: "27th March",
  kind: :threat,
  sheet: Sheet("""
    you     | are            | I swear       | due in court
    the one | thing          | to pay        | is attention
    I       | hope for       | but expect no | mercy
    I       | advise you to  | plead         | guilty
    to      | have done with | everything    | at once
    the law | is             | not           | an ass
    """),
  readings: [
    Reading {
      meaning: :apology,
      sentences: [
        "I plead guilty to everything at once",
        "I plead guilty",
        "I plead to everything",
        "plead guilty",
        "guilty",
      ],
      answer: "The judge will want that in a different shape. For my own part, I have been "
        + "through the whole file, and I cannot find that you have been guilty of anything "
        + "but being poor.",
    },
    Reading {
      meaning: :promise,
      sentences: ["I swear to pay everything", "I swear to pay", "I swear"],
      answer: "I have sworn in my turn that you mean it, and the hearing is put off. There is one "
        + "letter left between us. Please do not make a perjurer of me.",
    },
    Reading {
      meaning: :promise,
      sentences: ["to pay everything"],
      answer: "I have told the judge on oath that you mean it, and the hearing is put off. "
        + "There is one letter left between us. Please do not make a perjurer of me.",
    },
    Reading {
      meaning: :plea,
      sentences: [
        "I hope for but expect no mercy",
        "I hope for mercy",
        "hope for mercy",
        "hope for but expect no mercy",
      ],
      answer: "So do I. I have put your case at the bottom of the judge's pile, just before his "
        + "lunch, when he is known to adjourn anything.",
    },
    Reading {
      meaning: :plea,
      sentences: ["mercy", "mercy at once"],
      answer: "The judge does not keep it in stock. I have put your case at the bottom of his "
        + "pile, just before his lunch, when he is known to adjourn anything.",
    },
    Reading {
      meaning: :plea,
      sentences: ["I plead"],
      answer: "The judge will ask which way, and I should not hurry to tell him. I have put "
        + "your case at the bottom of his pile, just before his lunch, when he is known to "
        + "adjourn anything.",
    },
    Reading {
      meaning: :endearment,
      sentences: ["you are the one thing I hope for", "you are the one thing"],
      answer: "This was very nearly read out in court as Exhibit C. I have put a laundry list in "
        + "its place, and Exhibit C is in my waistcoat, on the left side.",
    },
    Reading {
      meaning: :insult,
      sentences: ["the law is an ass"],
      answer: "The judge has asked me to say that he has heard it before, and that it has always "
        + "been the same price.",
    },
    Reading {
      meaning: :insult,
      sentences: ["an ass"],
      answer: "The animal is not identified. The judge supposed that it was Mr. Gall, and Mr. "
        + "Gall that it was the judge, until they met on the stairs. They have agreed on a "
        + "fee.",
    },
  ],
  holds_pleats: 5,
  back: Jotting {
    words: "Tell the judge that the clerk was always fair.",
    answer: "Nobody has ever offered evidence in my favour. I had to go and stand in the "
      + "stationery cupboard.",
    effect: Effect { trust: 1 },
  },
}

pub const closing = Bill {
  title: "Closing of the Account",
  date: "Easter Eve",
  sheet: Sheet("""
    here  | is             | the end of | the matter
    all   | I have         | on file    | is closed
    I     | cannot         | forgive    | the debt
    love  | does not       | run        | a business
    you   | cannot fold it | away       | for ever
    still | the swans stay | with me    | goodbye
    """),
  readings: [
    Reading {
      meaning: :payment,
      sentences: ["here is all I have", "here is all I have still the swans stay", "all I have"],
      answer: "It came to two pounds, a button and a cough sweet. I have entered the two pounds. "
        + "I am taking the book in to Mr. Gall now.",
    },
    Reading {
      meaning: :plea,
      sentences: ["forgive the debt", "forgive"],
      answer: "Only Mr. Gall can forgive it, and he has never tried. I have put on a clean "
        + "collar, and I am going in to ask him.",
    },
    Reading {
      meaning: :plea,
      sentences: ["I cannot"],
      answer: "I know that you cannot. I have known it since October. I have put on a clean "
        + "collar, and I am going in to tell Mr. Gall.",
    },
    Reading {
      meaning: :invitation,
      sentences: ["run away with me", "run with me", "away with me", "run away"],
      answer: "There is a train at ten past six. I have known that for nine years, without its "
        + "ever being of use. First I must take the book in to Mr. Gall.",
    },
    Reading {
      meaning: :endearment,
      sentences: [
        "I love you",
        "I love you still",
        "love you",
        "love you still",
        "here I love you",
        "here I love you still",
      ],
      answer: "I put those words down the margin myself, one under another, and told myself that "
        + "it was chance. I must take the book in to Mr. Gall. Then you shall have my answer.",
    },
    Reading {
      meaning: :endearment,
      sentences: ["love"],
      answer: "I put that word at the edge of the page myself, where it might easily come "
        + "loose, and told myself that it was chance. I must take the book in to Mr. Gall. "
        + "Then you shall have my answer.",
    },
    Reading {
      meaning: :endearment,
      sentences: ["you for ever"],
      answer: "I wrote “for ever” about money, and it had not struck me that it could be said "
        + "of a clerk. I must take the book in to Mr. Gall. Then you shall have my answer.",
    },
    Reading {
      meaning: :insult,
      sentences: [
        "the matter is closed for ever",
        "the matter is closed",
        "the matter is closed goodbye",
        "the matter is closed for ever goodbye",
        "I forgive the debt",
        "goodbye",
        "for ever goodbye",
        "here is the end of the matter",
      ],
      answer: "That is not for the debtor to say, though you have said it beautifully. I am "
        + "taking the book in to Mr. Gall, just as it stands.",
    },
  ],
  holds_pleats: 6,
  back: Jotting {
    words: "Kept every one of his replies. Could have burnt them. Was cold.",
    answer: "I kept yours too.",
    effect: Effect { fondness: 1 },
  },
}
