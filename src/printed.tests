// Compares what the pages print with the model in model.tests, since that's what gets quoted.
import ./findings { Findings }
import ./model { Row, Trail, over, parties, people, standings, trails, units, world }
import ./percent
import ./register { PartyId }
import ./report

fn filings(rows: [Row]) -> List<Row> { rows.filter(row => not row.is_guess) }

fn mark(is_marked: Bool) -> Str {
  if is_marked { " ?" } else { "" }
}

test "the Control line names the topmost controller, and is marked if a guess matters" (seed: u64) {
  (rows, outline) = world(seed)
  findings = Findings(Frozen.of(outline))
  (current, filed) = (standings(rows), standings(filings(rows)))
  others = model.readings(rows).map(reading => standings(reading))
  everyone = List.filled_by(parties, party => party)
  for company in people..parties {
    line = copy report.page_for(findings, PartyId(company))[0].text
    controllers = everyone.filter(head => current[(head, company)] is :controls)
    unresolved = everyone.filter(head => current[(head, company)] is :unresolved)
    elsewhere = others.flat_map(other => everyone.map(head => other[(head, company)]))
    if not controllers.is_empty() {
      tops = controllers.filter(head => {
        head < people or controllers.all(other => current[(other, head)] is not :controls)
      })

      expect tops.size == 1
      expect line == "Control: P{tops[0]}{mark(filed[(tops[0], company)] is not :controls)}"
    } else if unresolved.is_empty() {
      expect line == "Control: nobody known{mark(elsewhere.any(one => one is not :no_majority))}"
    } else {
      // Which of a circle's heads is the topmost is open, and so is a circle that a guess can move.
      is_doubted = unresolved.map(head => filed[(head, company)] is not :unresolved)
      needs_mark = is_doubted.all(one => one) or elsewhere.has(:controls)
      allows_mark = needs_mark or is_doubted.has(true) or model.can_move_a_circle(rows)
      expect line == "Control: unresolved{mark(needs_mark)}"
        or line == "Control: unresolved{mark(allows_mark)}"
    }
  }
}

// The part of the Profits line that a chain's amount goes into.
fn label(trail: Trail) -> Text {
  match trail.recipient {
    :person(person) => "P{Int(person)}"
    :unknown(_) => "unknown"
    :circle(_) => "unresolved"
  }
}

fn amount_where(all: [Trail], counts: fn(Trail) -> Bool) -> Int {
  all.filter(trail => counts(trail)).sum(trail => trail.amount)
}

test "the Profits line has each total, marked if it or a part of it needs a guess" (seed: u64) {
  (rows, outline) = world(seed)
  findings = Findings(Frozen.of(outline))
  for company in people..parties {
    current = trails(rows, company, units, false)
    filed = trails(filings(rows), company, units, false)
    expected = Set.of(current.map(trail => label(trail))).map(name => {
      total = amount_where(current, trail => label(trail) == name)
      is_marked = total != amount_where(filed, trail => label(trail) == name)
        or current.any(trail => label(trail) == name and trail.has_guess)
        or Set.of(current.filter(trail => label(trail) == name).map(trail => trail.recipient))
          .any(part => {
            amount_where(current, trail => trail.recipient == part)
              != amount_where(filed, trail => trail.recipient == part)
          })

      "{name} {percent.text(over(total, units))}{mark(is_marked)}"
    })

    line = copy report.page_for(findings, PartyId(company))[1].text
    expect line.starts_with("Profits: ")
    expect line.trim_prefix("Profits: ").split_text(" · ").map(part => Text(part)).sorted()
      == expected.sorted()
  }
}
