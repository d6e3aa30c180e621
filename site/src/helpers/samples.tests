// Sample games that several files use. Each is the sentences to send, in order.

// They leave £10, trust 9, fondness 0 and no promise.
pub const good_letters: List<Text> = [
  "I will pay",
  "please accept two pounds enclosed",
  "you will have every penny by Easter",
  "take the spoons and the kettle",
]

// They earn the courtesy by the ledger alone, with £12 and trust 6, since the last is a plea.
pub const vouched_letters: List<Text> =
  ["I am so sorry"] + good_letters[1..3] + ["I have one chair left"]

// These two are new games, which get every courtesy and every private note.
pub const prompt_letters: List<Text> = good_letters + [
  "I will pay on Friday",
  "take two pounds today",
  "I promise you two pounds a week",
  "I have enclosed two pounds",
  "I will pay in full",
  "here is all I have",
]

pub const tender_letters: List<Text> = [
  "I am so sorry",
  "please accept two pounds enclosed",
  "come for a walk on Sunday",
  "I think of you often",
  "I shall wait for you",
  "I enclose two pounds",
  "the swans are my heart for you",
  "walk me home",
  "you are all I ask",
  "I love you",
]

// These three are old games, which end in forgiveness, romance and ruin. Their first four letters
// suit a new game too.
pub const honest_letters: List<Text> = [
  "I will pay",
  "please accept two pounds enclosed",
  "you will have every penny by Easter",
  "take the spoons and the kettle for your tea",
  "I beg your pardon for everything",
  "here is two pounds have mercy",
  "I promise you two pounds a week",
  "I have the money and it is enclosed",
  "I plead guilty to everything at once",
  "forgive the debt",
]

pub const loving_letters: List<Text> = [
  "I will pay",
  "please accept two pounds enclosed",
  "I regret this delay",
  "I have one chair left and you",
  "will you have dinner with me",
  "your letters keep me warm all winter",
  "I promise you two pounds a week",
  "I have the money and it is enclosed",
  "you are the one thing I hope for",
  "I love you still",
]

pub const faithless_letters: List<Text> = [
  "I will pay",
  "this second notice will be ignored",
  "come for a walk on Sunday",
  "I have one chair left",
  "I beg your pardon",
  "your letters make good kindling",
  "I promise you",
  "stay to supper",
  "the law is an ass",
  "I love you",
]

// An old game that comes to the tenth bill with a promise to pay, on which forgiveness hangs.
// Before the oath it has £13, trust 5, fondness 7 and no promise.
pub const sworn_letters: List<Text> = [
  "I will pay",
  "please accept two pounds enclosed",
  "you will have every penny by Easter",
  "I have one chair left",
  "I will settle up with the firm on Monday",
  "your letters keep me warm all winter",
  "the swans are my heart for you",
  "I have the money and it is enclosed",
  "I swear to pay everything",
]
