// Gathers the units that one quantity is given. A sum may be given several, as "$500 CAD" is.
import ./meaning { Flaw }
import ./tokens { Token }
import ./units { Unit }

// `second` is a currency that contradicts `unit`.
pub type Naming {
  pub readonly unit: Unit? = none,
  second: Unit? = none,
  // A bare "$" or "dollars" is a US dollar, unless another name says which dollar it is.
  pub readonly is_bare_dollar: Bool = false,
}

pub fn Naming.new() -> Naming { Naming {} }

pub fn Naming.is_money(self) -> Bool { @unit is some(unit) and unit.is_currency }

pub fn Naming.flaw(self) -> Flaw? { Flaw.second_currency(try @second) }

// `written` is the tokens that name the unit.
pub fn Naming.add(edit self, unit: Unit, written: [Token]) {
  // Two different units never pass unnoticed, unless both are dollars.
  claim if (old @unit) is some(first)
      and first != unit
      and not (first.is_dollar() and unit.is_dollar()) {
    @unit == first and @second == unit
  }

  // Nor does a later name hide that.
  claim if (old @second) is not none { @second is not none }

  is_bare = unit == :dollar
    and written.all(token => token.kind == :symbol or token.lower.starts_with("dollar"))
  first = @unit else {
    (@unit, @is_bare_dollar) = (unit, is_bare)
    return
  }

  if first.is_dollar() and unit.is_dollar() and (is_bare or @is_bare_dollar) {
    if not is_bare { (@unit, @is_bare_dollar) = (unit, false) }
  } else if unit != first {
    @second = unit
  }
}
