import ./samples

type Few = Int where 0 <= it <= 3

fn complaint(source: Str) -> Text {
  _ = read(source) catch e { return "{e.reason}" }
  "accepted"
}

fn complaint_after(from: Str, to: Str) -> Text { complaint(samples.bands_json.replace(from, to)) }

test "the pull follows the readings, and is nothing while the band is slack" {
  red = samples.stock().bands[1]
  expect red.pull_kg(0.0) == 0.0 and red.pull_kg(35.0) == 0.0
  expect red.pull_kg(50.0) == 6.0 and red.pull_kg(65.0) == 9.0 and red.pull_kg(130.0) == 19.0
}

test "bands that are used together add up" {
  expect samples.stock().pull_kg([2, 1, 0], 80.0) == 18.0
}

test "a mistake in the file is named" {
  expect complaint_after("red", "Yellow ") == "two bands have the same name"
  expect complaint_after("red", each(" ", `\u001b[31m`)) == "needs a name that can be printed"
  expect complaint_after("red", "червона") == "accepted"
  expect complaint_after(`"pull_kg": 0 `, `"pull_kg": 1 `).starts_with("needs a first reading")
  expect complaint_after("130", each("80", "70")).starts_with("needs readings that get longer")
  expect complaint_after("19", "11").starts_with("needs readings that get longer")
  expect complaint(`{"bands":[{"name":"a","owned":1,"curve":[]}]}`) == "needs two readings or more"
  expect complaint(`{"bands":[]}`) == "accepted"
}

fn complaint_about_names(first: Str, second: Str) -> Text {
  complaint(samples.bands_json.replace("red", first).replace("purple", second))
}

test "a band can't be listed twice by a space or an invisible character in its name" {
  twin = each("light  red", "light\u{a0}red", "light red\u{200b}")
  expect complaint_about_names("light red", twin) == "two bands have the same name"
}

test "a name can't be invisible" {
  expect complaint_after("red", "\u{200b}") == "needs a name that can be printed"
}

// Two ways to type each letter. The second й is a capital И and a breve.
table Letter | plain: Str | other: Str {
  latin      | "a"        | "A"
  i          | "и"        | "И"
  short_i    | "й"        | "И\u{306}"
}

table Filler       | typed: Str {
  nothing          | ""
  space            | " "
  no_break_space   | "\u{a0}"
  thin_space       | "\u{2009}"
  zero_width_space | "\u{200b}"
  soft_hyphen      | "\u{ad}"
  byte_order_mark  | "\u{feff}"
}

fn typed_name(letters: [Letter; 2], styles: [(Filler, Bool, Filler); 2]) -> Text {
  var name = ""
  for at, (before, is_plain, after) in styles {
    name += "{before.typed}{if is_plain { letters[at].plain } else { letters[at].other }}{after.typed}"
  }

  name
}

test "two names clash exactly if they have the same letters" (
  letters: [Letter; 2],
  styles: [[(Filler, Bool, Filler); 2]; 2],
) {
  others = [letters[0], each(Letter.all)]
  expect complaint_about_names(typed_name(letters, styles[0]), typed_name(others, styles[1]))
    == (if letters == others { "two bands have the same name" } else { "accepted" })
}

test "every choice of bands is visited once" (owned: [Few; 3], at_once: Few) {
  stock = Stock {
    bands: List.filled_by(3, i => Band { ..samples.stock().bands[i], owned: owned[i] }),
  }

  var expected = List<Counts>()
  for c in 0..=owned[2] {
    for b in 0..=owned[1] {
      for a in 0..=owned[0] {
        if a + b + c <= at_once { expected.push([a, b, c]) }
      }
    }
  }

  var counts = stock.none_used(), visited: List<Counts> = [counts]
  while stock.next_choice(edit counts, at_once) { visited.push(counts) }
  expect visited == expected
}
