// The standard normal quantile, by Wichura's algorithm AS 241 (1988), which is good to about 16
// digits. They're needed, since the scores of neighboring ranks share their first several.

// Returns the value that a standard normal draw is below with this chance, which is more than 0 and
// at most a half. Use symmetry for the rest, since a chance that's near 1 has lost digits.
pub fn lower_quantile(chance: F64) -> F64 {
  offset = chance - 0.5
  if offset >= -0.425 { return offset * middle.at(0.180625 - offset * offset) }
  depth = (-chance.ln()).sqrt()
  if depth <= 5.0 { -near_tail.at(depth - 1.6) } else { -far_tail.at(depth - 5.0) }
}

// A ratio of two polynomials, whose coefficients start with the highest power's.
data Ratio { numerator: [F64; 8], denominator: [F64; 8] }

inline fn Ratio.at(self, x: F64) -> F64 { polynomial(@numerator, x) / polynomial(@denominator, x) }

inline fn polynomial(coefficients: [F64; 8], x: F64) -> F64 {
  var value = 0.0
  for coefficient in coefficients { value = value * x + coefficient }
  value
}

const middle = Ratio {
  numerator: [
    2509.0809287301227, 33430.57558358813, 67265.7709270087, 45921.95393154987, 13731.69376550946,
    1971.5909503065513, 133.14166789178438, 3.3871328727963665,
  ],
  denominator: [
    5226.495278852854, 28729.085735721943, 39307.89580009271, 21213.794301586597, 5394.196021424751,
    687.1870074920579, 42.31333070160091, 1.0,
  ],
}

const near_tail = Ratio {
  numerator: [
    0.0007745450142783414, 0.022723844989269184, 0.2417807251774506, 1.2704582524523684,
    3.6478483247632045, 5.769497221460691, 4.630337846156546, 1.4234371107496835,
  ],
  denominator: [
    1.0507500716444169e-9, 0.0005475938084995345, 0.015198666563616457, 0.14810397642748008,
    0.6897673349851, 1.6763848301838038, 2.053191626637759, 1.0,
  ],
}

const far_tail = Ratio {
  numerator: [
    2.0103343992922881e-7, 2.7115555687434876e-5, 0.0012426609473880784, 0.026532189526576124,
    0.29656057182850487, 1.7848265399172913, 5.463784911164114, 6.657904643501103,
  ],
  denominator: [
    2.0442631033899397e-15, 1.421511758316446e-7, 1.8463183175100548e-5, 0.0007868691311456133,
    0.014875361290850615, 0.1369298809227358, 0.599832206555888, 1.0,
  ],
}
