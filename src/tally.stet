// Accounts for every piece, given the share of production that's checked.
import big { Nat }
import ./fraction { Chance, Fraction, at_most_is_transitive, complement, is_share }

// What becomes of a stretch of production, which is chosen long enough for every count to be whole.
// Removed pieces aren't replaced.
pub type Tally {
  pub readonly produced: Nat,
  pub readonly checked: Nat,
  pub readonly removed: Nat,
  pub readonly shipped: Nat,
  pub readonly escaped: Nat,  // the defects among the pieces that are shipped
}
  claim @produced.value() > 0
  // Pieces shipped and pieces removed account for exactly all production.
  claim @shipped.value() + @removed.value() == @produced.value()
  claim @removed.value() <= @checked.value() <= @produced.value()
  claim @escaped.value() <= @shipped.value()

// Says whether the tally has the defects that this rate makes, each of them either removed or
// counted against the customer, and removes just those that are checked and not overlooked.
pub spec fn is_for(tally: Tally, rate: Chance, overlook: Chance) -> Bool {
  removed = tally.removed.value()
  noticed = overlook.bottom.value() - overlook.top.value()
  is_share(removed + tally.escaped.value(), tally.produced.value(), rate)
    and removed * rate.bottom.value() * overlook.bottom.value()
      == tally.checked.value() * rate.top.value() * noticed
}

// Returns the chance that one check finds a defect. Anything else is a pass, overlooked or not.
pub fn chance_of_finding(rate: Chance, overlook: Chance) -> Chance {
  claim result.top.value() == rate.top.value() * (overlook.bottom.value() - overlook.top.value())
  claim result.bottom.value() == rate.bottom.value() * overlook.bottom.value()

  rate.times(complement(overlook))
}

pub fn Tally.new(checked: Chance, rate: Chance, overlook: Chance) -> Tally {
  claim is_share(result.checked.value(), result.produced.value(), checked)

  claim is_for(result, rate, overlook)

  // However much is checked, the customer gets at least the overlooked share of all defects.
  claim result.escaped.value() * overlook.bottom.value()
    >= (result.removed.value() + result.escaped.value()) * overlook.top.value()

  found = chance_of_finding(rate, overlook)
  good = checked.bottom.mul(complement(rate).top.mul(overlook.bottom))
  unchecked_defects = complement(checked).top.mul(rate.top.mul(overlook.bottom))
  overlooked_defects = checked.top.mul(rate.top.mul(overlook.top))
  escaped = unchecked_defects.add(overlooked_defects)
  Tally {
    produced: checked.bottom.mul(found.bottom),
    checked: checked.top.mul(found.bottom),
    removed: checked.top.mul(found.top),
    shipped: good.add(escaped),
    escaped,
  }
}

pub fn Tally.share(self, pieces: Nat) -> Fraction { Fraction { top: pieces, bottom: @produced } }

// Returns the share of shipped pieces that are defective, or none if nothing is shipped.
pub fn Tally.outgoing(self) -> Fraction? {
  if @shipped.is_zero() { none } else { Fraction { top: @escaped, bottom: @shipped } }
}

pub spec fn is_within(tally: Tally, limit: Chance) -> Bool {
  tally.escaped.value() * limit.bottom.value() <= limit.top.value() * tally.shipped.value()
}

pub fn Tally.meets(self, limit: Chance) -> Bool {
  claim result == is_within(self, limit)

  outgoing = @outgoing() else return true
  outgoing.is_at_most(limit)
}

// No amount of checking meets a limit that the overlooked defects alone would break.
pub proof fn oversight_is_never_forgiven(
  checked: Chance,
  rate: Chance,
  overlook: Chance,
  limit: Chance,
) {
  claim if Tally(checked, rate, overlook).meets(limit) {
    rate.top.value() * overlook.top.value() * limit.bottom.value()
      <= limit.top.value() * rate.bottom.value() * overlook.bottom.value()
  }

  tally = Tally(checked, rate, overlook)
  produced = tally.produced.value()
  escaped = tally.escaped.value()
  made = rate.top.value() * overlook.top.value()
  scale = rate.bottom.value() * overlook.bottom.value()
  prove produced * made <= escaped * scale
  if tally.meets(limit) {
    prove escaped * limit.bottom.value() <= produced * limit.top.value()

    // The overlooked share is at most the escaped share, which is at most the limit.
    at_most_is_transitive(made, scale, escaped, produced, limit.top.value(), limit.bottom.value())
  }
}
