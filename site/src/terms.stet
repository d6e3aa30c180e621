// The small print about interest, meanings and promises. It's written out from the clerk's own
// tables, so that it changes when they do.
import ./bill { Meaning }
import ./clerk { interest }
import ./promises { Pledge, Verdict }

pub fn charges() -> Text {
  unusual = Meaning.all.filter(meaning => clerk.effect(meaning).debt != interest)
  exceptions = unusual.map(meaning => "{meaning.label} {charge(clerk.effect(meaning).debt)}")
  "Each letter {charge(interest)} of interest, except that {listed(exceptions, "and")}."
}

fn charge(pounds: Int) -> Text {
  if pounds == 0 { return "adds nothing" }
  if pounds > 0 { "adds £{pounds}" } else { "takes £{pounds.abs()} off" }
}

// What a meaning does to trust and fondness, before any promise is weighed.
pub fn regard(meaning: Meaning) -> Text {
  earned = clerk.effect(meaning)
  changes = [("trust", earned.trust), ("fondness", earned.fondness)].filter_map(
    ((figure, marks)) => change(figure, marks)
  )
  does = if changes.is_empty() {
    "changes neither trust nor fondness"
  } else {
    listed(changes, "and")
  }

  capitalized("{meaning.label} {does}.")
}

fn change(figure: Str, marks: Int) -> Text? {
  if marks == 0 { return none }
  if marks > 0 { "raises {figure} by {marks}" } else { "lowers {figure} by {marks.abs()}" }
}

pub fn binding(pledge: Pledge) -> Text {
  made_by = any_of(Meaning.all.filter(meaning => promises.pledge_made_by(meaning) == pledge))
  "{capitalized(made_by)} binds you {pledge.label}. You keep your word with "
    + "{earning(pledge, :kept)}. You strain it with {earning(pledge, :strained)}, and break it "
    + "with {earning(pledge, :broken)}.{on_last_bill(pledge)}"
}

fn on_last_bill(pledge: Pledge) -> Text {
  straining = Meaning.all.filter(meaning => {
    promises.verdict(pledge, meaning, true) == :strained
      and promises.verdict(pledge, meaning, false) != :strained
  })

  if straining.is_empty() { return "" }
  " On the tenth bill, {any_of(straining)} strains it too, since there's no later letter."
}

fn earning(pledge: Pledge, verdict: Verdict) -> Text {
  any_of(Meaning.all.filter(meaning => promises.verdict(pledge, meaning, false) == verdict))
}

fn any_of(meanings: [Meaning]) -> Text {
  listed(meanings.map(meaning => Text(meaning.label)), "or")
}

fn capitalized(words: Str) -> Text {
  first = words.first_bytes(1)
  first.upper_ascii() + words[first.size..]
}

fn listed(items: [Text], last_joint: Str) -> Text {
  match items {
    [] => "nothing"
    [only] => only
    [.., last] => "{items[..items.size - 1].join(", ")} {last_joint} {last}"
  }
}

expect listed([], "or") == "nothing"
