import ./helpers { over }

type Denominator = u64 where it > 0

test "a share can be typed in several ways" {
  expect parse(each("25", "25%", " 25 % ", "25.0", "1/4", "24 2/2", "50/2%")) == over(1, 4)
  expect parse(each("1/3", "33 1/3", "33 1/3%")) == over(1, 3)
  expect parse("33.33") == over(3333, 10_000)
  expect parse(each(".5", "1/2%")) == over(1, 200)
}

test "anything else isn't a share" {
  expect parse(each("", "%", ".", "-5", "1/0", "1/", "1 2", "1,5", "1.2.3", "1e2", "5%%", "½"))
    is none
}

test "a share is written exactly" {
  expect text(over(0, 1)) == "0%" and text(over(1, 1)) == "100%"
  expect text(over(1, 8)) == "12.5%" and text(over(1, 1024)) == "0.09765625%"
  expect text(over(1, 3)) == "33 1/3%" and text(over(1, 300)) == "1/3%"
}

test "only a long figure gets an estimate" {
  expect text_with_estimate(over(2, 3)) == "66 2/3%"
  expect text_with_estimate(over(128, 2187)) == "5 1865/2187% (about 5.85%)"
  expect text_with_estimate(over(1, 1024)) == "0.09765625% (about 0.1%)"
  expect text_with_estimate(over(1, 3_000_000_000)) == "1/30000000% (under 0.01%)"
}

test "what's written reads back the same" (top: u64, bottom: Denominator) {
  expect parse(text(over(top, bottom))) == over(top, bottom)
}
