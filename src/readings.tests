import random
import server/scenarios
import ./command { golden_file, planned, refusal }
import ./helpers { example_readings, example_rules }

fn parsed(text: Str) -> List<ReadingSet> { parse(rules.parse(example_rules), text) }

fn complaint(text: Str) -> Text {
  _ = parsed(text) catch e { return "{e}" }
  "accepted"
}

// What's wrong with the row below a good header.
fn second(row: Str) -> Text {
  complaint("Year,Sunday,Priority,Gospel\n{row}").trim_prefix("readings.csv, row 2: ")
}

test "a table is read as a spreadsheet saves it" {
  sets = parsed(
    "\u{feff}Psalm,SUNDAY,year,Title,Priority,Gospel,\r\n,,,,,,\r\n"
      + "\"Psalm 31:1-5,\n 9\",lent  6,a c,Palm Sunday,2,,\r\n"
  )
  expect sets == [
    ReadingSet {
      row: 3,
      years: [:a, :c],
      slot: :week(Week { season: "Lent", number: 6 }),
      name: "Lent 6",
      title: "Palm Sunday",
      priority: 2,
      readings: [Reading { heading: "Psalm", reference: "Psalm 31:1-5, 9" }],
    },
  ]
}

test "a season's name alone is its first week" {
  set = parsed("Year,Sunday,Priority,Gospel\nABC,trinity sunday,1,John 3")[0]
  expect set.slot == :week(Week { season: "Trinity Sunday", number: 1 })
  expect set.name == "Trinity Sunday"
}

test "a row can be for an occasion, which has no weeks" {
  expect parsed("Year,Sunday,Priority,Gospel\nABC,HARVEST,1,Luke 12")[0].slot
    == :occasion("Harvest")
  expect second("A,Harvest 1,1,Luke 12") == `rules.txt has no Sunday called "Harvest 1"`
}

test "a row that can't be followed is refused" {
  expect second("A,Lent 1,1,Mark 1:1, 5").starts_with("expected 4 cells, not 5")
  expect second("A,Lent 1,1").starts_with("expected 4 cells, not 3")
  expect second("{each("", "D", "all")},Lent 1,1,Mark 1").starts_with("the Year must be")
  expect second("A,{each("", "Lnet 1", "Lent 0", "Lent 54")},1,Mark 1").contains("no Sunday called")
  expect second("A,Lent 1,{each("", "0", "high")},Mark 1").starts_with("the Priority must be")
  expect second("A,Lent 1,1, ") == "this row has no readings"
}

test "a table that can't be followed is refused" {
  expect complaint(each("", "Year,Sunday,Priority")) == "readings.csv: it has no readings"
  expect complaint("Year,Sunday,Gospel").ends_with("columns called Year, Sunday and Priority")
  expect complaint("Year,Sunday,Priority,year").ends_with("row 1: two columns are called year")
  expect complaint("Year,Sunday,Priority,\nA,Lent 1,1,Mark 1").ends_with("with no heading")
  expect complaint("Year,Sunday,Priority\n\"A") == "readings.csv: a quote isn't closed, on line 2"
}

test "an @ marks a part of a continuing passage" {
  expect parse_reading("Gospel", "Mark 1:1-8 [9] @ Mark")
    == Reading { heading: "Gospel", reference: "Mark 1:1-8 [9]", passage: "mark" }
  expect parse_reading("Gospel", each("@Mark", "Mark 1 @", "Mark 1 @a @b")) fails BadLine { .. }
}

test "a colon or the word \"or\" after the @ is refused, whatever the row's year" {
  cell = each(
    "2 Kings 5:1-14 @Elisha OR Psalm 30",
    "Mark 6:14-29 @Mark; 6:30-34",
    "Mark 1 @Mark or John 1 @John",
    "Mark 1 @Mark:",
    "Mark 1 @or",
  )

  expect second("C,Lent 1,1,{cell}").starts_with("the mark goes last in its cell")
}

test "an @ in a title isn't a mark" {
  sets = parsed("Year,Sunday,Priority,Title,Gospel\nB,Lent 1,1,Praise @ 6:30 or so,Mark 1")
  expect sets[0].title == "Praise @ 6:30 or so"
}

// Ways to give one more reading in a cell.
const joins: List<Text> = [
  " or Psalm 30",
  " OR Jude",
  "\u{a0}Or\nPsalm 8",
  " (oR Psalm 1)",
  ",or Psalm 2",
  " and/or Philemon",
  "; 6:30-34",
  " and Ezekiel 2:1-5",
]

const marks: List<Text> = ["Mark", "John 6", "The Word", "Ordinary Time", "Tabor", "Señor", "Oré"]

test "a cell keeps all its readings and its passage if the mark is last, and is otherwise refused" (
  seed: u64,
) {
  var rng = random.new(seed)
  others = rng.sample(joins, rng.below(4))
  (mark, at) = (marks[rng.below(marks.size)], rng.below(others.size + 1))
  cell = "John 6:1-21{others[..at].join("")} @{mark}{others[at..].join("")}"
  text = "Year,Sunday,Priority,Gospel\nB,Lent 1,1,\"{cell}\""
  if at < others.size {
    expect complaint(text).starts_with("readings.csv, row 2: the mark goes last in its cell")
  } else {
    reference = input.tidy("John 6:1-21{others.join("")}")
    expect parsed(text)[0].readings
      == [Reading { heading: "Gospel", reference, passage: input.name_key(mark) }]
  }
}

test "a reading that follows a mark is refused at its row" with scenarios {
  cell = "2 Samuel 5:1-5, 9-10 @Samuel"
  table_text = example_readings.replace(cell, "{cell} or Ezekiel 2:1-5")
  message = "readings.csv, row 38: the mark goes last in its cell, but \"{cell} or Ezekiel 2:1-5\" has more after it"
  expect planned("2027-07", table_text) == refusal(1, message)
}

test "a reading that is joined to a mark by and/or is refused at its row" with scenarios {
  cell = "Mark 4:35-41 @Mark and/or Psalm 107"
  table_text = golden_file("tied_parts.csv").replace("Luke 3:1-9", cell)
  message = "readings.csv, row 4: the mark goes last in its cell, but \"{cell}\" has more after it"
  expect planned("2027-06", table_text) == refusal(1, message)
}
