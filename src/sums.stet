// Calls that give what a quire would: the exact answer, rounded once.

part of posit

// The lengths of the two lists that a dot product was asked for.
pub data LengthMismatch { left: Size, right: Size }

// The sum of an empty list is zero.
pub fn Format.sum(self, terms: [Posit]) -> Posit {
  require every x in terms { x.format == self }

  var quire = Quire(self)
  for x in terms { quire.add(x) }
  quire.to_posit()
}

// Lists of different lengths are refused, whatever they hold.
pub fn Format.dot(self, left: [Posit], right: [Posit]) -> Posit fails LengthMismatch {
  require left.size != right.size
    or every at in 0..left.size { left[at].format == self and right[at].format == self }

  if left.size != right.size { fail LengthMismatch { left: left.size, right: right.size } }

  var quire = Quire(self)
  for at, x in left { quire.add_product(x, right[at]) }
  quire.to_posit()
}

// The fused multiply-add: this times `factor`, plus `addend`.
pub fn Posit.mul_add(self, factor: Posit, addend: Posit) -> Posit {
  require @format == factor.format, @format == addend.format

  var quire = Quire(@format)
  quire.add_product(self, factor)
  quire.add(addend)
  quire.to_posit()
}

pub LengthMismatch is Shown {
  fn text(self) -> Text {
    "a dot product needs lists of one length, not {@left} and {@right}"
  }
}
