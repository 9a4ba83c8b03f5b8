import ./helpers { id_of, outline_of }

fn count_for(company: Str, holdings: Str) -> Int? {
  outline = outline_of(holdings)
  all(outline, guesses_for(outline, id_of(outline, company)))?.size
}

test "a company's readings vary the guesses in it and above it, and no others" {
  holdings = "ann/bo/cy 10? Top, Top 50 Mid, ann/bo 10? Mid, ann 5? Mid, Mid 50 Sub, ann/bo 5? Sub"
  expect ["Top", "Mid", "Sub"].map(name => count_for(name, holdings)) == [3, 6, 12]
}

test "a company that's only a candidate brings its own guesses along, even round a circle" {
  holdings = "ann/bo 10? Shell, cy/Shell 10? Co, cy/Co 10? Shell"
  expect count_for("Co", holdings) == 8 and count_for("Shell", holdings) == 8
}

test "1,024 readings are listed, and no more" {
  ten = List.filled(10, "ann/bo 1? Co").join(", ")
  expect count_for("Co", ten) == 1024
  expect count_for("Co", List.filled(each(11, 70), "ann/bo 1? Co").join(", ")) is none

  // 5 × 5 × 41 is 1,025.
  crowd = List.filled_by(41, at => "p{at}").join("/")
  expect count_for("Co", "a/b/c/d/e 1? Co, a/b/c/d/e 1? Co, {crowd} 1? Co") is none
}

test "each way of giving out the guesses comes once, starting with the present one" {
  outline = outline_of("ann/bo 10? Co, cy/ann/bo 10? Co")
  company = id_of(outline, "Co")
  readings = all(outline, guesses_for(outline, company)) else panic("there are six")
  holders = readings.map(moves => {
    stakes = outline.after(moves).party(company).register.stakes
    stakes.map(stake => Text(outline.name(stake.owner))).join(" ")
  })

  expect holders == ["ann cy", "bo cy", "ann ann", "bo ann", "ann bo", "bo bo"]
  expect readings.map(moves => moves.size) == [0, 1, 1, 2, 1, 2]
}
