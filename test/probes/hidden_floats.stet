// No float is named here, but Int.isqrt computes with them. test/integer_only.py has to see that,
// or its finding none in the package would mean nothing.
export fn root(n: Size) -> Int { n.isqrt() }
