import ./bill { Bill, Kind }
import ./clerk { Account }
import ./helpers/games { fold_on, new_game }
import ./helpers/released { released_folds }
import ./helpers/samples { tender_letters }
import ./sheet { Fold }
import ./standing { Standing }

test "in any game, the entries in a reply's margin are what changed in the ledger" (
  picks: [(Kind, u8); 10],
) {
  var account = Account {}
  for letter, (kind, pick) in picks {
    bill = bills.chosen(letter, kind)
    folds = released_folds(letter, bill.kind)
    fold = folds[Int(pick) % folds.size]
    exchange = account.receive(letter, bill, fold) else panic("not understood")
    paragraphs = reply_to(exchange).paragraphs
    expect account.standing.after(paragraphs.map(paragraph => paragraph.effect))
      == exchange.after.standing

    // He quotes each promise that the letter keeps, strains or breaks.
    for weighing in exchange.weighings {
      quoted = "“{weighing.promise.words}”"
      expect weighing.verdict == :standing
        or paragraphs.any(paragraph => paragraph.words.contains(quoted))
    }

    account = exchange.after
  }
}

test "his greeting warms with fondness, and not with trust alone" {
  (trust, fondness, greeting) =
    each((9, 1, "Dear Account 417,"), (4, 9, "My dear 417,"), (5, 8, "Dearest 417,"))
  exchange = new_game(["sorry"]).exchanges[0]
  after = Account { standing: Standing { trust, fondness } }
  expect reply_to(Exchange { ..exchange, after }).greeting == greeting
}

// Where the bill can vary, it's the threat.
fn answer_to(bill_number: Int, sentence: Str) -> Text {
  letter = bill_number - 1
  bill = bills.chosen(letter, :threat)
  exchange = Account {}.receive(letter, bill, fold_on(bill, sentence)) else panic("not understood")
  reply_to(exchange).paragraphs[0].words
}

test "a short sentence doesn't get the answer to a longer one" {
  (bill_number, short, long, remark) = each(
    (3, "you will have every penny", "you will have every penny by Easter", "Easter"),
    (3, "by Easter", "every penny by Easter", "penny"),
    (4, "enough", "Mr. Gall can whistle", "whistle"),
    (5, "I will", "I will settle up with the firm on Monday", "Monday"),
    (5, "on Monday at eight", "have dinner on Monday at eight", "dinner"),
    (6, "keep warm", "your letters keep me warm all winter", "letters"),
    (7, "I promise you", "I promise you two pounds a week", "two pounds"),
    (9, "I plead", "I hope for mercy", "So do I"),
  )
  expect answer_to(bill_number, long).contains(remark)
  expect not answer_to(bill_number, short).contains(remark)
}

expect answer_to(3, "you will have every penny by Easter")
  == "Every penny is a great many pennies. I have ringed Easter on the office calendar, though "
    + "something on account before then would help my case with Mr. Gall."

test "an endearment that doesn't name him isn't answered as if it did" {
  (letter, short, long, remark, figures) = each(
    (4, "I wait", "I shall wait for you", "People do wait for me", (14, 4, 7)),
    (7, "I dream", "I must dream of you", "I hope that I behave myself", (14, 4, 10)),
    (8, "all I ask", "you are all I ask", "Goods ready for collection", (15, 5, 10)),
  )
  earlier = tender_letters[..letter]
  unnamed = new_game(earlier + [short]).exchanges[letter]
  named = new_game(earlier + [long]).exchanges[letter]
  expect reply_to(named).paragraphs[0].words.contains(remark)
  expect not reply_to(unnamed).paragraphs[0].words.contains(remark)
  expect unnamed.meaning == :endearment
  now = unnamed.after.standing
  expect (now.debt, now.trust, now.fondness) == figures
}

// Words that are too common to show where he got them.
const small_words =
  "a about all am an and are at be but by cannot do does for gall has have here i "
    + "in is it may me more mr must my no not now of on once one or our out shall so still that the "
    + "them they this to too up us was we were will with would you your"

// The telling words of a text, without their endings, so that "dance" matches "dancing".
fn stems(text: Str) -> List<Text> {
  var letters = ""
  for c in text.lower_ascii().bytes {
    letters.push(if c is 'a'..='z' { c } else { ' ' })
  }

  small = small_words.words().list()
  letters.words().list().filter(word => not small.has(word)).map(stem)
}

fn stem(word: Str) -> Text {
  singular = word.strip_suffix("s") else word
  singular.strip_suffix("ing") else (singular.strip_suffix("e") else singular)
}

// Where he uses a word from a bill on his own account, and not as the player's. Add a phrase only
// after reading its answer against each sentence that gets it.
table his_own_words(title: Str) -> List<Text> {
  "Second Notice"          => ["Two sovereigns", "our notices"]
  "Statement of Charges"   => ["the office calendar", "it has come back", "the end of it", "You do not say"]
  "Inventory of Goods"     => ["a noise like your kettle"]
  "Final Demand"           => ["the part about dinner", "goes to his sister's", "I could call at eight"]
  "Stoppage of Coal"       => ["The coal will be round", "We had run out", "I stop your coal"]
  "Concerning Swans"       => ["what that promise will cost"]
  "Notice of Bailiffs"     => ["I ran after the bailiffs", "so much about the bed", "The bailiffs have been sent", "bailiffs may not", "Whether that is meant for the bailiffs"]
  "Summons to Court"       => ["guilty of anything but being poor", "read out in court"]
  "Closing of the Account" => ["ever being of use"]
  else                     => []
}

test "no answer has a word that was folded away, unless he uses it as his own" {
  bill = bills.all[each(0..bills.all.size)]
  printed = stems(bill.sheet.message(Fold {}))
  var borrowed = List<Text>()
  for solution in bill.solutions() {
    message = bill.sheet.message(solution.fold)
    var answer = bill.reading(solution.fold)?.answer else panic("not understood")
    for phrase in his_own_words(bill.title) { answer = answer.replace(phrase, "") }
    for word in stems(answer) {
      if printed.has(word) and not stems(message).has(word) { borrowed.push("{message}: {word}") }
    }
  }

  expect borrowed == []
}

// He can also lean on words without repeating them. Each remark here needs the words beside it.
const allusions: List<(Text, Text)> = [
  ("How restful that must be", "regret nothing"),
  ("something to stir with", "spoons"),
  ("a pie with me", "dinner"),
  ("We had run out", "mercy"),
  ("if they are fuel", "kindling"),
  ("I was told to burn them", "swans"),
  ("the chair", "one chair"),
  ("my sandwiches", "crust"),
  ("slow eater", "supper"),
  ("I passed on your suggestion", "bailiffs"),
  ("sworn in my turn", "swear"),
  ("So do I", "hope"),
  ("he has heard it before", "the law"),
  ("one under another", "love you"),
  ("what it was about the walk", "a goose"),
  ("a view of Margate", "calendar"),
  ("there is a second sense", "dear"),
  ("they were only steep", "wickedly dear"),
  ("I won a prize for it at school", "add"),
  ("Mr. Gall heard the splash", "thin ice"),
  ("whoever did the knitting", "no good"),
  ("put a handkerchief on your account", "sneeze"),
  ("I do keep turning up", "bad penny"),
]

test "an answer alludes only to words that were sent" {
  (remark, needed) = allusions[each(0..allusions.size)]
  answered = bills.all
    .flat_map(bill => bill.readings)
    .filter(reading => reading.answer.contains(remark))
    .flat_map(reading => reading.sentences)
  expect not answered.is_empty()
  expect answered.filter(sentence => not sentence.contains(needed)) == []
}

fn names_him(sentence: Str) -> Bool { sentence.words().list().any(word => word is "you" | "your") }

// Add a sentence only after reading its answer against it alone. One that begins with a verb, such
// as "are" or "warm", is said to him without the word.
const need_no_you: List<Text> = [
  "the swans are my heart",
  "brighten my whole year",
  "are dear to me",
  "dear to me",
  "dear",
  "warm my heart",
  "have my heart",
  "my heart",
  "my heart in it",
  "are all I ask",
]

test "no endearment that leaves him out shares an answer with one that names him, unless it fits" {
  sharing = bills.all
    .flat_map(bill => bill.readings)
    .filter(
      reading => reading.meaning == :endearment and reading.sentences.any(it => names_him(it))
    )
    .flat_map(reading => reading.sentences)
  expect sharing.filter(sentence => not names_him(sentence) and not need_no_you.has(sentence)) == []
}

// What each bill that may not come is about.
const subjects: List<(Text, Text)> = [
  ("Final Demand", "lawyers dinner"),
  ("Seasonal Thanks", "goose church"),
  ("Our Christmas Hours", "fire"),
  ("Stoppage of Coal", "coal stoppage scuttle"),
  ("A Gift from the Firm", "calendar margate"),
  ("Lost Property", "mittens knitting skating"),
  ("Notice of Bailiffs", "bailiffs calais"),
  ("Debtor of the Quarter", "medal tin"),
  ("Sundries (Floral)", "violets sneeze"),
  ("Summons to Court", "summons court judge"),
  ("Offer of a New Loan", "rates thief"),
  ("Method of Payment", "forgotten"),
]

fn everything_said(bill: Bill) -> Text {
  answers = bill.readings.map(reading => reading.answer).join(" ")
  "{bill.title} {bill.sheet.message(Fold {})} {answers} {bill.back.words} {bill.back.answer}"
}

test "no later bill, and no answer to one, speaks of a bill that may not have come" {
  letter = each(4, 5, 7, 8)
  earlier = bills.chosen(letter, each(Kind.threat, Kind.courtesy, Kind.private_note))
  (title, subject) =
    subjects.first_where(it => it.0 == earlier.title) else panic("it has no subject")
  expect stems(subject).all(word => stems(everything_said(earlier)).has(word))
  for later in letter + 1..10 {
    for kind in Kind.all {
      said = everything_said(bills.chosen(later, kind))
      expect stems(said).filter(word => stems(subject).has(word)) == []
      expect not said.lower_ascii().contains(title.lower_ascii())
    }
  }
}
