// The firm's grudging letters to a good customer, which may come as bills 5, 6, 8 and 9.
import ./bill { Bill, Jotting, Reading }
import ./sheet { Sheet }
import ./standing { Effect }

pub const thanks = Bill {
  title: "Seasonal Thanks",
  date: "21st December",
  kind: :courtesy,
  sheet: Sheet("""
    I         | must     | thank you but  | Mr. Gall
    was       | sorry    | to find it     | is
    too late  | to       | spare          | a goose
    will      | you meet | me             | halfway
    pay       | a little | this Christmas | and the rest
    on Friday | at noon  | by the church  | clock
    """),
  readings: [
    Reading {
      meaning: :apology,
      sentences: ["I was too late", "was too late"],
      answer: "You were, by some months, but we have accounts that have been at it since the "
        + "Crimea, and not one of them has owned to it. I have pencilled “contrite” in the "
        + "margin, where it will puzzle the auditors.",
    },
    Reading {
      meaning: :apology,
      sentences: ["was sorry", "sorry", "was sorry to find it"],
      answer: "We write to praise you, and you apologise. It has quite spoiled the office's one "
        + "good deed of the year, and I like you the better for it.",
    },
    Reading {
      meaning: :promise,
      sentences: [
        "I will pay on Friday",
        "I pay on Friday",
        "will pay on Friday",
        "I will on Friday",
        "pay on Friday",
        "on Friday",
        "pay a little on Friday at noon",
        "I must pay a little on Friday at noon",
        "pay a little this Christmas on Friday at noon by the church",
        "pay a little this Christmas and the rest on Friday at noon by the church clock",
      ],
      answer: "I have put you down for Friday, in ink. I generally use pencil for that sort of "
        + "thing, and the junior clerk has been over to look.",
    },
    Reading {
      meaning: :promise,
      sentences: [
        "I will pay",
        "I pay",
        "will pay",
        "I will",
        "I must pay a little",
        "pay a little",
        "pay a little this Christmas",
        "I must thank you but pay a little this Christmas",
        "pay this Christmas",
        "a little this Christmas",
      ],
      answer: "From most of our customers I should file that under Fiction. As it is you, I have "
        + "put it under History, in advance.",
    },
    Reading {
      meaning: :plea,
      sentences: [
        "spare me this Christmas",
        "spare me",
        "thank you but spare me",
        "thank you but spare me this Christmas",
      ],
      answer: "Consider yourself spared. I have put this month's interest in the office stocking, "
        + "and as there is a hole in the toe, I do not expect to see it again.",
    },
    Reading {
      meaning: :plea,
      sentences: ["will you meet me halfway", "you meet me halfway", "will you meet halfway"],
      answer: "Halfway is further than the firm has ever gone, and I had to ask the road. This "
        + "month's interest was dropped somewhere on the journey.",
    },
    Reading {
      meaning: :plea,
      sentences: ["spare a goose", "a goose"],
      answer: "The goose is spoken for, by Mr. Gall, twice. I can let you have this month's "
        + "interest, which is about the size of a wing.",
    },
    Reading {
      meaning: :invitation,
      sentences: [
        "will you meet me on Friday at noon by the church",
        "will you meet me halfway on Friday at noon by the church clock",
        "you meet me at noon by the church",
        "on Friday at noon by the church",
        "on Friday by the church",
        "at noon by the church",
        "by the church",
        "on Friday at noon by the church clock",
        "at noon by the church clock",
      ],
      answer: "I have no business at the church, but I could take up brass rubbing. You will know "
        + "me by my being twenty minutes early.",
    },
    Reading {
      meaning: :invitation,
      sentences: [
        "will you meet me",
        "I must thank you but will you meet me",
        "you meet me",
        "will you meet",
        "will you meet on Friday at noon",
        "on Friday at noon",
        "at noon",
      ],
      answer: "You do not say where, so I shall begin at the bridge and work outward. It is "
        + "called keeping in touch with the customer, and I have just introduced it.",
    },
    Reading {
      meaning: :insult,
      sentences: ["Mr. Gall is a goose", "Mr. Gall a goose"],
      answer: "I had often wondered what it was about the walk. He read it over my shoulder, "
        + "hissed, and added a fee.",
    },
    Reading {
      meaning: :insult,
      sentences: ["too late", "too late to pay a little"],
      answer: "It was the most civil thing that the firm had sent all year, and it has come back "
        + "like a cold dinner. Mr. Gall says that he told me so, and has charged you for his "
        + "being right.",
    },
  ],
  holds_pleats: 6,
  back: Jotting {
    words: "If anybody sends a goose, sell it and pay the firm.",
    answer: "Nobody is sending one, but I have shown that to Mr. Gall, and he had to take off his "
      + "spectacles.",
    effect: Effect { trust: 1 },
  },
}

pub const calendar = Bill {
  title: "A Gift from the Firm",
  date: "16th January",
  kind: :courtesy,
  sheet: Sheet("""
    please    | take         | this calendar | you
    give me   | less trouble | than          | most
    your      | days         | for paying    | alone
    are       | numbered     | I cannot      | allow
    more time | two pounds   | would         | brighten
    our books | today        | and           | my whole year
    """),
  readings: [
    Reading {
      meaning: :payment,
      sentences: ["take two pounds today", "take two pounds", "two pounds today", "two pounds"],
      answer: "Two pounds, and without anybody's having to shout. Mr. Gall bit both of them, and "
        + "seemed disappointed. I have ruled it off in my best red.",
    },
    Reading {
      meaning: :plea,
      sentences: ["please give me more time", "give me more time", "please more time", "more time"],
      answer: "I have looked into it, and the printer has put in February twice. You may have the "
        + "spare one. There is no interest on a misprint.",
    },
    Reading {
      meaning: :plea,
      sentences: ["please", "please give me", "I cannot", "for paying I cannot"],
      answer: "You need not go on. I have had a nasty accident with the gum, and January has "
        + "stuck to February, with the interest in between.",
    },
    Reading {
      meaning: :endearment,
      sentences: [
        "you brighten my whole year",
        "you alone brighten my whole year",
        "you most brighten my whole year",
        "brighten my whole year",
        "you brighten",
        "you alone brighten",
      ],
      answer: "I have been called punctual, and once, by an aunt, tidy. I have never been said to "
        + "brighten anything. The junior clerk has asked if he should turn down the gas.",
    },
    Reading {
      meaning: :endearment,
      sentences: ["you alone", "you most"],
      answer: "There are four of us in the office, so it is a considerable distinction. I have "
        + "not told the others, but I think that they can tell from the way I sharpen things.",
    },
    Reading {
      meaning: :insult,
      sentences: ["your days are numbered", "days numbered"],
      answer: "Mr. Gall has had that from a duke and a rural dean, but never from somebody to "
        + "whom he had just sent a present. He has charged you for the present.",
    },
    Reading {
      meaning: :insult,
      sentences: ["please take this calendar", "take this calendar"],
      answer: "It has been taken. It had a view of Margate, which I chose myself. Mr. Gall has "
        + "charged you for the twelve months, as they are now second-hand.",
    },
    Reading {
      meaning: :insult,
      sentences: [
        "give me less trouble",
        "give me less trouble than most",
        "take less trouble",
        "less trouble",
      ],
      answer: "I had thought that we were being charming. It went through three drafts. Mr. Gall "
        + "says that less trouble is a special service, and is extra.",
    },
  ],
  holds_pleats: 6,
  back: Jotting {
    words: "Be good until Easter. Then borrow double, and move.",
    answer: "I had been holding you up to the other debtors as an example. I am now wondering of "
      + "what.",
    effect: Effect { trust: -2 },
  },
}

pub const medal = Bill {
  title: "Debtor of the Quarter",
  date: "6th March",
  kind: :courtesy,
  sheet: Sheet("""
    you        | please | Mr. Gall  | I
    may        | let    | you       | have
    a medal    | which  | is        | enclosed
    tin        | is not | cheap     | so do
    visit      | me     | with      | two pounds
    at teatime | off    | with your | hat
    """),
  readings: [
    Reading {
      meaning: :payment,
      sentences: [
        "I have enclosed two pounds",
        "I enclosed two pounds",
        "have enclosed two pounds",
        "enclosed two pounds",
        "is enclosed with two pounds",
        "I have two pounds",
        "have two pounds",
        "with two pounds",
        "two pounds",
      ],
      answer: "Two pounds, by return of post. Mr. Gall is alarmed. He says that if you go on like "
        + "this, you will be expecting a cup.",
    },
    Reading {
      meaning: :payment,
      sentences: ["I have enclosed", "I enclosed", "have enclosed", "is enclosed", "enclosed"],
      answer: "I found the money under the left wing, and had very nearly filed it. Mr. Gall is "
        + "alarmed. He says that if you go on like this, you will be expecting a cup.",
    },
    Reading {
      meaning: :payment,
      sentences: ["a medal is enclosed", "a medal enclosed", "a medal which is enclosed"],
      answer: "Nobody has ever paid us in our own medal. Mr. Gall could hardly say that it was "
        + "worthless, so I have credited it at the price that he put on it. He has gone to lie "
        + "down.",
    },
    Reading {
      meaning: :plea,
      sentences: ["please let me off", "let me off", "let off"],
      answer: "I cannot let you off altogether, or we should have nobody to show to visitors. "
        + "This month's interest has gone down under Prizes.",
    },
    Reading {
      meaning: :plea,
      sentences: ["please", "please Mr. Gall", "please let me"],
      answer: "It is the winner's privilege to ask a favour. Nobody has told Mr. Gall so, since I "
        + "have only just thought of it. This month's interest has gone down under Prizes.",
    },
    Reading {
      meaning: :invitation,
      sentences: [
        "you may visit at teatime",
        "may visit at teatime",
        "you visit at teatime",
        "visit at teatime",
        "at teatime",
      ],
      answer: "It is the custom for an officer of the firm to congratulate the winner at home, or "
        + "it will be once I have done it. Expect me at teatime, with a short speech and a bun.",
    },
    Reading {
      meaning: :invitation,
      sentences: ["you may visit", "you please visit me", "visit me", "you visit", "visit"],
      answer: "It is the custom for an officer of the firm to congratulate the winner at home, or "
        + "it will be once I have done it. I have prepared a few words, and a few more in case "
        + "you ask me to sit down.",
    },
    Reading {
      meaning: :insult,
      sentences: ["Mr. Gall is cheap", "Mr. Gall cheap", "is cheap", "you cheap", "cheap"],
      answer: "Mr. Gall took that as a compliment, until he saw my face. He wishes you to know "
        + "that he can also be very expensive.",
    },
    Reading {
      meaning: :insult,
      sentences: ["off with your hat"],
      answer: "Mr. Gall has not been seen without his hat since the old king died, and we have "
        + "all wondered. He declines, and there is a fee for asking.",
    },
    Reading {
      meaning: :insult,
      sentences: ["visit me with two pounds", "visit with two pounds"],
      answer: "Mr. Gall has read this both ways up, and it still seems to say that we are to "
        + "bring you the money. He has charged you for the cab that I am not to take.",
    },
    Reading {
      meaning: :insult,
      sentences: ["tin", "tin cheap", "a medal is tin cheap"],
      answer: "It is a very good class of tin, and until lately held sardines. Mr. Gall is "
        + "wounded, and has charged you for the engraving.",
    },
  ],
  holds_pleats: 6,
  back: Jotting {
    words: "Medal will do for a shilling, if the baker is busy.",
    answer: "I got that out of Mr. Gall by speaking for ten minutes on your honesty. The baker is "
      + "my cousin.",
    effect: Effect { trust: -1 },
  },
}

pub const loan = Bill {
  title: "Offer of a New Loan",
  date: "27th March",
  kind: :courtesy,
  sheet: Sheet("""
    before       | you          | go          | I
    must offer   | a good payer | easy        | credit
    the rates    | are          | I           | confess
    wickedly     | dear         | but you     | will
    not find     | a thief      | more civil  | pay
    the old loan | to me        | this Easter | in full
    """),
  readings: [
    Reading {
      meaning: :apology,
      sentences: [
        "I confess in full",
        "I confess this Easter in full",
        "I confess",
        "confess in full",
        "confess",
      ],
      answer: "I have been through the file with a glass, and there is nothing in it that I "
        + "should not have done myself, on your income. Consider it blotted.",
    },
    Reading {
      meaning: :promise,
      sentences: [
        "I will pay in full",
        "I pay in full",
        "will pay in full",
        "I will in full",
        "pay in full",
        "in full",
        "this Easter in full",
        "the old loan in full",
        "the old loan this Easter in full",
      ],
      answer: "In full! Mr. Gall had to be helped to a seat. He has never lost a customer in that "
        + "way, and thinks it morbid. There is one letter left between us, and I shall shake it "
        + "with some anxiety.",
    },
    Reading {
      meaning: :promise,
      sentences: ["I will pay", "I will", "I pay", "will pay", "this Easter"],
      answer: "I have told Mr. Gall that your word is as sound as the Bank, and he has been round "
        + "to look at the Bank. There is one letter left between us. Do put something in it.",
    },
    Reading {
      meaning: :plea,
      sentences: ["go easy this Easter", "go easy"],
      answer: "I have been trying to since October, but it is pleasant to be asked. I have given "
        + "up this month's interest for Lent.",
    },
    Reading {
      meaning: :plea,
      sentences: [
        "easy credit",
        "credit",
        "must offer easy credit",
        "must offer credit",
        "must offer a good payer easy credit",
      ],
      answer: "I beg you not to take it. I have seen the small end of that funnel. Have this "
        + "month's interest instead, which I have given up for Lent.",
    },
    Reading {
      meaning: :endearment,
      sentences: [
        "you are dear to me",
        "you are dear",
        "are dear to me",
        "you dear to me",
        "dear to me",
        "you dear",
        "dear",
      ],
      answer: "In this office the word has only ever meant expensive. I have looked it up, and "
        + "there is a second sense, and I have had to open a window.",
    },
    Reading {
      meaning: :insult,
      sentences: [
        "you are a thief",
        "you are a thief to me",
        "you a thief",
        "are a thief",
        "a thief",
      ],
      answer: "The correct term is “licensed”. Mr. Gall has the certificate over his desk, and "
        + "has charged you for making him turn round to look at it.",
    },
    Reading {
      meaning: :insult,
      sentences: ["the rates are wickedly dear", "wickedly dear"],
      answer: "I told you that in confidence, and you have sent it back in a bird. Mr. Gall was "
        + "delighted. He had feared that they were only steep, and has put them up.",
    },
    Reading {
      meaning: :insult,
      sentences: ["go", "you go"],
      answer: "I went as far as the door, but I had nowhere in mind, and it was raining. Mr. Gall "
        + "has charged you for my absence.",
    },
  ],
  holds_pleats: 6,
  back: Jotting {
    words: "Never borrow again. Never. (Underlined twice.)",
    answer: "It is the soundest thing that I have ever read on our paper. I have underlined it a "
      + "third time.",
    effect: Effect { trust: 2 },
  },
}
