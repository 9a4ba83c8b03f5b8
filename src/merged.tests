// Checks a merge against entering the same holdings with one name from the start.
import random
import ./model { Row, parties, people }
import ./outline { Outline, Refusal }
import ./outline_file
import ./register { Merge, PartyId }

// Enters the rows as a reporter would who knew that `gone` is `kept`.
fn with_one_name(rows: [Row], gone: Int, kept: Int) -> Outline {
  var outline = Outline.new()
  for party in 0..parties {
    _ = outline.add_party("P{party}", if party < people { :person } else { :company })
  }

  outline.remove_party(PartyId(gone))
  ids = List.filled_by(parties, party => PartyId(if party == gone { kept } else { party }))
  for row in rows.sorted_by(one => one.company == gone) {
    holders = (row.rivals + [row.owner]).map(party => ids[party])
    holding = outline.add_holding(holders[0], "P{Int(ids[row.company])}", row.terms())
    for holder in holders[1..] { outline.move_holding(holding, holder) }
  }

  outline
}

test "a merge gives just the outline that one name would have" (seed: u64) {
  (rows, before) = model.world(seed)
  var rng = random.new(seed)
  gone = rng.below(parties)
  for kept in 0..parties {
    if kept == gone { continue }
    var outline = copy before
    merge = Merge { gone: PartyId(gone), kept: PartyId(kept) }
    stakes = rows.filter(row => row.company == gone or row.company == kept)
    fits = stakes.sum(row => row.profits) <= 12 and stakes.sum(row => row.votes) <= 12
    if (gone < people) != (kept < people) or not fits {
      expect outline.merge(merge) fails Refusal { .. }
      expect outline == before
      continue
    }

    outline.merge(merge)
    expected = with_one_name(rows, gone, kept)
    expect outline == expected

    // `==` ignores the order of the parties, which the pages follow. The file has it.
    expect outline_file.encode(outline) == outline_file.encode(expected)
  }
}
