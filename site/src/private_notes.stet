// Mr. Pell's own feelings, thinly disguised, which may come as bills 5, 6, 8 and 9.
import ./bill { Bill, Jotting, Reading }
import ./sheet { Sheet }
import ./standing { Effect }

pub const hours = Bill {
  title: "Our Christmas Hours",
  date: "21st December",
  kind: :private_note,
  sheet: Sheet("""
    will you        | pay        | this sum  | I
    fear            | you cannot | the fault | is
    perhaps         | even       | all       | mine
    need I          | add        | I         | shall
    spend Christmas | here and   | wait      | for you
    by my fire      | so do      | pay       | in person
    """),
  readings: [
    Reading {
      meaning: :apology,
      sentences: ["the fault is all mine", "fear the fault is perhaps all mine"],
      answer: "I had claimed that fault already, and I am not sure that I can part with it. Shall "
        + "we say half each? I have never owned anything jointly before.",
    },
    Reading {
      meaning: :promise,
      sentences: [
        "I shall pay in person",
        "this sum I pay in person",
        "pay in person",
        "I shall in person",
        "in person",
      ],
      answer: "In person! I have looked at the counter from your side, to see what you will see, "
        + "and I have moved the glue. Do bring the money, or Mr. Gall will wonder why I have "
        + "bought this tie.",
    },
    Reading {
      meaning: :promise,
      sentences: ["I shall", "I pay", "this sum I pay", "all I pay"],
      answer: "I had almost forgotten that it was about money. It is good of you to keep up "
        + "appearances, but I have had to enter it, and Mr. Gall will be looking for some in "
        + "January.",
    },
    Reading {
      meaning: :invitation,
      sentences: [
        "will you spend Christmas by my fire",
        "will you perhaps spend Christmas by my fire",
        "perhaps spend Christmas by my fire",
        "spend Christmas by my fire",
        "will you spend Christmas",
        "will you perhaps spend Christmas",
        "spend Christmas",
      ],
      answer: "I had arranged to spend it with the Bought Ledger, but I think that it will "
        + "understand. I can bring a chop, and a paper hat that has been worn only once.",
    },
    Reading {
      meaning: :invitation,
      sentences: ["by my fire", "will you by my fire"],
      answer: "I have seen the inventory, and I know the size of that fire. We should both have "
        + "to sit very close to it. I have given the matter a good deal of thought.",
    },
    Reading {
      meaning: :endearment,
      sentences: [
        "I shall wait for you",
        "wait for you",
        "here and wait for you",
        "spend Christmas here and wait for you",
      ],
      answer: "People do wait for me, but on a bench, with a number. I had not known that it "
        + "could be done on purpose. I have been early for everything since.",
    },
    Reading {
      meaning: :endearment,
      sentences: ["I wait"],
      answer: "You do not say what for, and it is not my place to guess. I have been at it myself "
        + "for nine years, and it passes quite differently now that I know of somebody else.",
    },
    Reading {
      meaning: :endearment,
      sentences: ["all mine", "mine"],
      answer: "Strictly I belong to the firm until six. After that I had not been thought to "
        + "belong to anybody, and I can find no objection in the articles.",
    },
    Reading {
      meaning: :endearment,
      sentences: ["for you", "I for you", "mine for you"],
      answer: "I looked under both wings to see what it was that was for me, and then I "
        + "understood. I have not been able to do any subtraction since.",
    },
    Reading {
      meaning: :insult,
      sentences: ["you cannot even add", "you cannot add"],
      answer: "I won a prize for it at school. It is only since October that the columns have "
        + "begun to swim, and you of all people might have guessed why. I have got your fee "
        + "right, at any rate.",
    },
    Reading {
      meaning: :insult,
      sentences: [
        "will you pay this sum",
        "will you pay",
        "pay this sum",
        "so do pay",
        "so do pay in person",
        "pay",
      ],
      answer: "I had thought of it, and had got as far as counting what is in my teapot. I had "
        + "not expected to be asked. Mr. Gall has charged you for the suggestion.",
    },
    Reading {
      meaning: :insult,
      sentences: ["you cannot", "fear you cannot"],
      answer: "No, I suppose that I cannot. It was a foolish thing to send, and the office was "
        + "very warm. The fee is in the margin, in my ordinary handwriting.",
    },
  ],
  holds_pleats: 6,
  back: Jotting {
    words: "Is he like this with all the accounts? Ask No. 416.",
    answer: "No. 416 is a tannery. I am sorry that you had to ask.",
    effect: Effect { fondness: -1 },
  },
}

pub const mittens = Bill {
  title: "Lost Property",
  date: "16th January",
  kind: :private_note,
  sheet: Sheet("""
    these mittens | have     | come    | to hand
    are           | you      | cold    | I
    hope they     | warm     | you and | enclose
    a bill        | my heart | is not  | in it
    no good       | comes of | skating | on thin ice
    do            | leave    | with me | two pounds
    """),
  readings: [
    Reading {
      meaning: :payment,
      sentences: [
        "I enclose two pounds",
        "I enclose in it two pounds",
        "enclose two pounds",
        "to hand two pounds",
        "two pounds",
        "I enclose",
        "enclose",
      ],
      answer: "I had to ask for something, or it could not have gone in the firm's post. The "
        + "coins had been in your pocket. I held them for some time before I entered them.",
    },
    Reading {
      meaning: :invitation,
      sentences: ["come skating with me", "come skating", "skating with me", "skating"],
      answer: "I have not been since I was nine, and then chiefly on my back. But I understand "
        + "that beginners have to be held up, and I mean to be a beginner for as long as "
        + "possible.",
    },
    Reading {
      meaning: :invitation,
      sentences: ["come with me", "do leave with me", "leave with me", "with me", "come"],
      answer: "You do not say where, and I had my hat on before I noticed. I am free after six, "
        + "and on Sundays, and if pressed, altogether.",
    },
    Reading {
      meaning: :endearment,
      sentences: ["you warm my heart", "warm my heart"],
      answer: "It was only meant to reach as far as the wrists. I used a double wool, and I "
        + "suppose that it must have spread.",
    },
    Reading {
      meaning: :endearment,
      sentences: ["have my heart", "you my heart", "my heart", "my heart in it"],
      answer: "Articles left at this office become the finder's if they are not claimed in three "
        + "months. I mention it so that you will know what you are doing. I have started "
        + "counting.",
    },
    Reading {
      meaning: :endearment,
      sentences: ["are you cold", "you cold"],
      answer: "Nobody has asked that since the firm was founded. I was, as it happens, until "
        + "about the second word.",
    },
    Reading {
      meaning: :insult,
      sentences: ["these mittens are no good", "these mittens no good", "are no good", "no good"],
      answer: "I shall tell whoever did the knitting. He sat up eleven nights with a pattern that "
        + "he could not follow, and he will be glad to know. Mr. Gall has charged you for the "
        + "wool.",
    },
    Reading {
      meaning: :insult,
      sentences: ["my heart is not in it"],
      answer: "No. I see that now. It was an error in the carrying, and I have ruled it through. "
        + "There is a fee for corrections.",
    },
    Reading {
      meaning: :insult,
      sentences: ["do leave", "you leave", "leave"],
      answer: "I cannot, as I am paid until six. I have turned my stool to the wall, which is the "
        + "best that I can do. Mr. Gall has charged you for the wear on the floor.",
    },
    Reading {
      meaning: :insult,
      sentences: ["skating on thin ice", "on thin ice", "no good comes of skating on thin ice"],
      answer: "I know that I am. I had thought that I might get across if I went quickly, and "
        + "nobody shouted. Mr. Gall heard the splash, and has charged you for it.",
    },
    Reading {
      meaning: :insult,
      sentences: [
        "do leave with me two pounds",
        "leave with me two pounds",
        "do leave two pounds",
        "leave two pounds",
      ],
      answer: "It is not usual for the money to travel in that direction. I did look in my purse, "
        + "which is what hurts. Mr. Gall has charged you for the idea.",
    },
  ],
  holds_pleats: 6,
  back: Jotting {
    words: "Both mittens are for the left hand. Wearing them anyway.",
    answer: "The pattern said “make another the same”. I shall never again be able to pass a "
      + "sheep without thinking of you.",
    effect: Effect { fondness: 2 },
  },
}

pub const violets = Bill {
  title: "Sundries (Floral)",
  date: "6th March",
  kind: :private_note,
  sheet: Sheet("""
    I          | must       | charge for | your violets
    sent       | by mistake | they       | make me
    dream      | of you     | and        | sneeze
    do         | kindly     | walk       | round with
    two pounds | for        | me         | alone
    today      | I am       | home       | by six
    """),
  readings: [
    Reading {
      meaning: :payment,
      sentences: [
        "I sent two pounds today",
        "I sent two pounds",
        "sent two pounds today",
        "sent two pounds",
        "two pounds today",
        "two pounds",
      ],
      answer: "The goods cost threepence, and I had not the face to put so small a figure on a "
        + "bill. I have set your two pounds against the debt. Let us never mention the "
        + "threepence.",
    },
    Reading {
      meaning: :invitation,
      sentences: ["walk me home", "walk home"],
      answer: "It is four minutes from our door to yours, but I know a way that takes an hour and "
        + "ten. I have been keeping it for an occasion.",
    },
    Reading {
      meaning: :invitation,
      sentences: ["walk round with me alone", "do kindly walk", "kindly walk", "do walk", "walk"],
      answer: "I have a good plain walk, which I use for the bank, and a slower one that has "
        + "never been out of its box. I shall bring the slower one.",
    },
    Reading {
      meaning: :invitation,
      sentences: [
        "today I am home by six",
        "I am home by six",
        "today home by six",
        "home by six",
        "today I am home",
        "I am home",
      ],
      answer: "I have noted when you are at home, as the firm requires. I have noted it on my "
        + "cuff, as the firm does not. Listen for somebody deciding not to knock, and then "
        + "knocking.",
    },
    Reading {
      meaning: :endearment,
      sentences: ["I must dream of you", "dream of you", "dream of you and sneeze"],
      answer: "I hope that I behave myself. In mine we are generally doing the quarterly "
        + "accounts, but it is on a boat, and they come out.",
    },
    Reading {
      meaning: :endearment,
      sentences: ["I dream"],
      answer: "I am glad. It is the one thing that Mr. Gall has not had valued, and I shall keep it "
        + "off the books. I have not asked what about, though not asking has taken all afternoon.",
    },
    Reading {
      meaning: :endearment,
      sentences: ["I do", "I do today"],
      answer: "I had not asked anything. I have been through my copy three times to be sure. I "
        + "should like it known, however, that I am keeping the answer in case I ever do.",
    },
    Reading {
      meaning: :insult,
      sentences: ["your violets make me sneeze", "make me sneeze"],
      answer: "I am sorry to have affected you in that way. It was not the way that I had in "
        + "mind. Mr. Gall has put a handkerchief on your account.",
    },
    Reading {
      meaning: :insult,
      sentences: ["sent by mistake", "by mistake"],
      answer: "That is what I said, but I had counted on your not believing me. I shall be more "
        + "careful in future. There is a fee for agreeing with us.",
    },
    Reading {
      meaning: :insult,
      sentences: [
        "I must charge for your violets",
        "I charge for your violets",
        "must charge for your violets",
        "charge for your violets",
        "two pounds for me",
        "two pounds for me alone",
      ],
      answer: "So it has come down to money between us. I know that it began there, but I thought "
        + "that we had been getting on. Mr. Gall has added a figure of his own.",
    },
    Reading {
      meaning: :insult,
      sentences: ["make me"],
      answer: "I could not, and I would not if I could. Mr. Gall says that he can, and that it is "
        + "extra.",
    },
  ],
  holds_pleats: 6,
  back: Jotting {
    words: "Violets: a penny the bunch, if sold before they droop.",
    answer: "I bought them back from you at the corner, in a muffler, and you did not know me. "
      + "They have drooped.",
    effect: Effect { fondness: -2 },
  },
}

pub const penny = Bill {
  title: "Method of Payment",
  date: "27th March",
  kind: :private_note,
  sheet: Sheet("""
    let us     | have    | all             | you
    owe        | it is   | my              | duty
    to insist  | I       | fear paid debts | are
    forgotten  | promise | you will        | send
    me         | by      | mistake         | a bad penny
    an hour at | Easter  | over it is      | all I ask
    """),
  readings: [
    Reading {
      meaning: :apology,
      sentences: ["all my mistake", "my mistake", "by mistake", "mistake"],
      answer: "If it was a mistake, it is the only one in these books that I have no wish to "
        + "correct. I have initialled it, and it may stand.",
    },
    Reading {
      meaning: :promise,
      sentences: ["I promise by Easter", "promise by Easter", "I promise Easter", "by Easter"],
      answer: "Then after Easter I shall have nothing to write to you about. I have entered it "
        + "all the same, and I must hold you to it, for Mr. Gall will. There is one letter left "
        + "between us.",
    },
    Reading {
      meaning: :promise,
      sentences: ["I promise", "promise", "it is my duty", "my duty"],
      answer: "I believe you, and I never thought to be so low about it. You had better put the "
        + "money in your next, for Mr. Gall has seen this. It is the one letter left between us.",
    },
    Reading {
      meaning: :invitation,
      sentences: [
        "let us have an hour at Easter",
        "an hour at Easter",
        "an hour at Easter all I ask",
        "an hour at Easter over it is all I ask",
      ],
      answer: "I have looked in the diary, and I can manage an hour, or if that is not "
        + "convenient, the whole of the rest of the year. I have been to see about a hat.",
    },
    Reading {
      meaning: :invitation,
      sentences: ["let us"],
      answer: "The rest had gone into the wing, but I accept it as it stands. I have never signed "
        + "a blank cheque before, and I recommend it.",
    },
    Reading {
      meaning: :endearment,
      sentences: ["you are all I ask", "are all I ask", "you all I ask"],
      answer: "It is the most modest demand ever received at this office, and the only one that I "
        + "could meet in full. I have marked it “Goods ready for collection”.",
    },
    Reading {
      meaning: :endearment,
      sentences: ["all I ask"],
      answer: "It stops just short of saying what. I have held the swan up to the lamp, and it is "
        + "very discreet. Nobody has ever applied here so gently, and whatever it may be, I hope "
        + "that we have it in stock.",
    },
    Reading {
      meaning: :insult,
      sentences: ["you are a bad penny", "are a bad penny", "you a bad penny", "a bad penny"],
      answer: "I do keep turning up. I had thought that you were beginning to look out for me. "
        + "Mr. Gall has rung me on the counter, and charged you for the assay.",
    },
    Reading {
      meaning: :insult,
      sentences: ["forgotten"],
      answer: "So soon. I had allowed until the summer. We have reminded you of us in the only "
        + "way that the firm knows, and it is in the margin.",
    },
  ],
  holds_pleats: 6,
  back: Jotting {
    words: "Have had a bad penny put by since Christmas, just in case.",
    answer: "So we had both thought of it. I have not been so happy since I first understood "
      + "fractions.",
    effect: Effect { fondness: 1 },
  },
}
