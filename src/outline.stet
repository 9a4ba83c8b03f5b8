// The people and companies, and every change that a reporter can make to them. A change that's
// refused leaves the outline as it was.
import graph
import ./names { key_of, on_one_line }
import ./percent
import ./register { Merge, Overfull, PartyId, Register, Stake, Terms }

pub type Kind = person | company

// A person's register is always empty.
pub data Party { name: Text, kind: Kind, register: Register }

// A stake, by where it stands in its company's register.
pub data HoldingId { company: PartyId, position: Size }

// Gives a guessed stake to this owner.
pub data Move { holding: HoldingId, owner: PartyId }

pub type Outline {
  pub readonly parties: Map<PartyId, Party> = Map(),
  ids_by_key: Map<Text, PartyId> = Map(),
  next_id: PartyId = 0,
}

// Why a change wasn't made, in words for the reporter.
pub data Refusal { message: Text }

pub fn Outline.new() -> Outline { Outline {} }

pub fn Outline.party(self, id: PartyId) -> read Party {
  @parties.get(id) else panic("an id belongs to a party in this outline")
}

pub fn Outline.name(self, id: PartyId) -> Str { @party(id).name }

pub fn Outline.stake(self, holding: HoldingId) -> read Stake {
  @party(holding.company).register.stakes[holding.position]
}

pub fn Outline.find(self, name: Str) -> PartyId? { @ids_by_key.get(key_of(name)) }

// Returns the parties that have this in their names, in the outline's order.
pub fn Outline.search(self, part: Str) -> List<PartyId> {
  wanted = key_of(part)
  found = Set.of(@ids_by_key.filter_map((key, id) => if key.contains(wanted) { id } else { none }))
  @parties.keys().filter(id => found.has(id))
}

pub fn Outline.add_party(edit self, name: Str, kind: Kind) -> PartyId {
  id = @next_id
  @check_name(id, name)
  @next_id += 1
  @ids_by_key[key_of(name)] = id
  @parties[id] = Party { name: on_one_line(name), kind, register: Register.empty() }
  id
}

pub fn Outline.rename(edit self, id: PartyId, name: Str) {
  @check_name(id, name)
  _ = @ids_by_key.swap_remove(key_of(@name(id)))
  @ids_by_key[key_of(name)] = id
  @parties[id].name = on_one_line(name)
}

fn Outline.check_name(self, id: PartyId, name: Str) {
  if names.is_blank(name) { fail Refusal { message: "A name can't be blank." } }
  if names.is_reserved(name) {
    fail Refusal {
      message: "\"{on_one_line(name)}\" would read as a finding. Try a name such as Unknown buyer.",
    }
  }

  if @find(name) is some(other) and other != id {
    fail Refusal { message: "{@name(other)} is already in the outline." }
  }
}

// Returns the merge that renaming a party calls for, if another has that name. Fails if the two
// can't be merged.
pub fn Outline.merge_for(self, id: PartyId, name: Str) -> Merge? {
  kept = try @find(name)
  if kept == id { return none }
  merge = Merge { gone: id, kept }
  _ = @merged_register(merge)
  merge
}

spec fn Outline.refers_to(self, id: PartyId) -> Bool {
  @parties.has(id) or (any _, named in @ids_by_key { named == id }) or any _, party in @parties {
    any stake in party.register.stakes { stake.has_candidate(id) }
  }
}

// Makes two parties one, as if they had had the same name from the start.
pub fn Outline.merge(edit self, merge: Merge) {
  require merge.gone != merge.kept, @parties.has(merge.gone), @parties.has(merge.kept)

  // It's refused only for a person and a company, or for more than the whole.
  spec gone = (old @parties)[merge.gone]
  spec kept = (old @parties)[merge.kept]
  spec both = kept.register.stakes + gone.register.stakes
  claim fails == (gone.kind != kept.kind or register.is_overfull(both))
  claim if fails { identical(self, old self) }

  // Every other party stays, and every stake keeps its figures, its source and whether it's a
  // guess.
  claim if succeeds {
    every id: PartyId {
      @parties.has(id) == (id != merge.gone and (old @parties).has(id))
    }
  }

  claim if succeeds {
    every id, party in @parties {
      before = (old @parties)[id]
      stakes = if id == merge.kept { both } else { before.register.stakes }
      party.name == before.name
        and party.kind == before.kind
        and party.register.is_merged_from(stakes, merge)
    }
  }

  // Nothing is left that leads to the party that went.
  claim if succeeds { not @refers_to(merge.gone) }

  shareholders = @merged_register(merge)
  @parties[merge.kept].register = shareholders
  @parties.retain((id, _) => id != merge.gone)
  @ids_by_key.retain((_, id) => id != merge.gone)
  for _, edit party in @parties { party.register.hand_over(merge) }
}

// Returns the shareholders of both parties, or fails with the reason that they can't be merged.
fn Outline.merged_register(self, merge: Merge) -> Register {
  gone = @party(merge.gone)
  kept = @party(merge.kept)
  if gone.kind != kept.kind {
    fail Refusal {
      message: "A person and a company can't be merged. {kept.name} is already in the outline.",
    }
  }

  kept.register.joined(gone.register) catch Overfull(measure) {
    fail Refusal {
      message: "Merged, their shareholders would have over 100% of the {measure.name}. Correct or delete a holding first, such as one that's under both names.",
    }
  }
}

// Holdings have to be deleted first, so that none disappears unseen.
pub fn Outline.remove_party(edit self, id: PartyId) {
  is_owner = @parties.any((_, party) => party.register.stakes.any(stake => stake.owner == id))
  if is_owner or not @party(id).register.stakes.is_empty() {
    fail Refusal { message: "{@name(id)} is still part of a holding. Delete that first." }
  }

  _ = @ids_by_key.swap_remove(key_of(@name(id)))
  @parties.retain((other, _) => other != id)
  for _, edit party in @parties {
    for position in 0..party.register.stakes.size { party.register.rule_out(position, id) }
  }
}

// The company is added too, if nobody has its name yet.
pub fn Outline.add_holding(
  edit self,
  owner: PartyId,
  company_name: Str,
  terms: Terms,
) -> HoldingId {
  require @parties.has(owner)

  known = @find(company_name)
  if known is some(id) and @party(id).kind is :person {
    fail Refusal { message: "{@name(id)} is a person, and can't be owned." }
  }

  var shareholders = if known is some(id) { @party(id).register } else { Register.empty() }
  shareholders.add(Stake { owner, terms: checked(terms) }) catch Overfull(measure) {
    fail no_room(shareholders, measure)
  }

  company = known else @add_party(company_name, :company)
  position = shareholders.stakes.size - 1
  @parties[company].register = shareholders
  HoldingId { company, position }
}

// Says that nothing differs from before, unless it's in this company's register.
pub spec fn Outline.is_same_outside(self, before: Outline, company: PartyId) -> Bool {
  @parties.has(company)
    and before.parties.has(company)
    and @parties[company]
      == Party { ..before.parties[company], register: @parties[company].register }
    and every id: PartyId { id == company or @parties.get(id) == before.parties.get(id) }
}

pub fn Outline.amend(edit self, holding: HoldingId, terms: Terms) {
  // Editing, guessing or confirming a stake doesn't move it, or touch any other.
  claim @is_same_outside(old self, holding.company)
  spec before = (old @parties)[holding.company].register
  claim if fails {
    @parties[holding.company].register == before
  } else {
    @parties[holding.company].register.stakes == before.stakes.with_item_at(
      holding.position,
      before.stakes[holding.position].amended(checked(terms)),
    )
  }

  edit shareholders = @parties[holding.company].register
  shareholders.amend(holding.position, checked(terms)) catch Overfull(measure) {
    var others = copy shareholders
    others.remove(holding.position)
    fail no_room(others, measure)
  }
}

fn checked(terms: Terms) -> Terms {
  claim if succeeds { result == Terms { ..terms, source: result.source } }

  if terms.profits.is_zero() and terms.votes().is_zero() {
    fail Refusal { message: "A holding needs some of the profits or some of the votes." }
  }

  source = on_one_line(terms.source)
  if source.is_empty() { fail Refusal { message: "A holding needs a source note." } }
  Terms { ..terms, source }
}

fn no_room(others: Register, measure: Overfull) -> Refusal {
  left = match measure {
    :profits => others.unknown_profits
    :votes => others.unknown_votes
  }

  Refusal {
    message: "That's more than the whole: {percent.text(left)} of the {measure.name} is left.",
  }
}

pub fn Outline.remove_holding(edit self, holding: HoldingId) {
  @parties[holding.company].register.remove(holding.position)
}

pub fn Outline.move_holding(edit self, holding: HoldingId, owner: PartyId) {
  require @parties.has(owner)

  // Only a guess moves, and nothing in the outline changes but who holds it.
  spec before = (old @parties)[holding.company].register
  claim fails == not before.stakes[holding.position].terms.is_guess
  claim @is_same_outside(old self, holding.company)
  claim @parties[holding.company].register.is_reading_of(before, holding.position)
  claim if fails {
    @parties[holding.company].register == before
  } else {
    @parties[holding.company].register.stakes[holding.position].owner == owner
  }

  @parties[holding.company].register.move_to(holding.position, owner) catch _ {
    fail Refusal { message: "Only a guess can be moved, and this stake is from the filings." }
  }
}

// Returns the reading that the moves lead to.
pub fn Outline.after(take self, moves: [Move]) -> Outline {
  for move in moves { @move_holding(move.holding, move.owner) }
  self
}

pub fn Outline.rule_out(edit self, holding: HoldingId, candidate: PartyId) {
  // Ruling a candidate out moves nothing.
  spec before = (old @parties)[holding.company].register
  claim @is_same_outside(old self, holding.company)
  claim @parties[holding.company].register.is_reading_of(before, holding.position)
  claim @parties[holding.company].register.stakes[holding.position].owner
    == before.stakes[holding.position].owner

  @parties[holding.company].register.rule_out(holding.position, candidate)
}

pub spec fn Outline.is_filed_part_of(self, whole: Outline) -> Bool {
  every id: PartyId {
    match (@parties.get(id), whole.parties.get(id)) {
      (some(filed), some(party)) => filed.kind == party.kind
        and filed.register.stakes == party.register.stakes.filter(stake => not stake.terms.is_guess)
      (none, none) => true
      else => false
    }
  }
}

// Returns what the filings say by themselves. Every party keeps its id.
pub fn Outline.without_guesses(self) -> Outline {
  claim result.is_filed_part_of(self)

  var filed = self
  for _, edit party in filed.parties { party.register = party.register.without_guesses() }
  filed
}

// Returns the companies, and everyone who could be above them through any holders or candidates.
pub fn Outline.could_be_above(self, companies: [PartyId]) -> Set<PartyId> {
  graph.reachable(companies, id => @party(id).register.candidates())
}

// Returns just the part of the outline that can bear on the companies. Every party keeps its id.
pub fn Outline.above(self, companies: [PartyId]) -> Outline {
  ids = @could_be_above(companies).keys()
  Outline {
    parties: Map.of(ids, id => (id, @party(id))),
    ids_by_key: Map.of(ids, id => (key_of(@name(id)), id)),
    next_id: @next_id,
  }
}

// Returns the companies that a person could be above, in the outline's order.
pub fn Outline.could_be_below(self, person: PartyId) -> List<PartyId> {
  var held = Map<PartyId, List<PartyId>>()
  for company, party in @parties {
    for holder in party.register.candidates() { held.get_or_insert(holder, []).push(company) }
  }

  below = graph.reachable([person], id => held.get(id) else [])
  @parties.keys().filter(id => id != person and below.has(id))
}
