import ./helpers { id_of, outline_of }

// Returns a page with the chains from ann to Z.
fn page_of(holdings: Str, measure: Measure) -> Text {
  network = Network(Frozen.of(outline_of(holdings)))
  (ann, z) = (id_of(network.outline.value, "ann"), id_of(network.outline.value, "Z"))
  var page = Page.new()
  page.add_chains(
    network,
    Start { party: ann, text: "ann" },
    z,
    network.between(ann, z, _ => true),
    measure,
  )
  page.add_sources(network)
  plain_text(page.finish())
}

test "each chain has its product and its guesses, and each source is listed once" {
  expect page_of("ann 60 A, A 50? B, A 1/3 Z, B 10 Z", :profits) == """
        ann → 60% A [1] → 50% B (guess) [2] → 10% Z [3] = 3%
        ann → 60% A [1] → 33 1/3% Z [4] = 20%

    Sources
      [1] ann in A: Filing
      [2] A in B (guess): Filing
      [3] B in Z: Filing
      [4] A in Z: Filing

    """
}

test "a chain of control shows the votes, and doesn't multiply them" {
  expect page_of("ann 10:60 A, A 51 Z", :votes).starts_with("    ann → 60% A [1] → 51% Z [2]\n")
}

test "too many chains are given as their holdings" {
  twenty = "ann 1 A, ".repeat(4) + "A 1 Z, ".repeat(4) + "A 1 Z"
  expect page_of(twenty, :profits).count(" = 0.01%") == 20

  page = page_of("{twenty}, ann 1 Z", :profits)
  expect page.starts_with("    Over 20 chains lead from ann through these holdings:\n")
  expect page.count(" → ") == 10
}
