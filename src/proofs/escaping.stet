// Why a text can be escaped one character at a time.

part of escaping

// What follows an escaped text can't change how it's read.
proof fn unescaping_joins(left: [u8], right: [u8]) {
  decreases left.size

  claim if unescaped(left) is some(start) and unescaped(right) is some(end) {
    unescaped(left + right) == start + end
  }

  (_, size) = first_character(left) else return
  unescaping_joins(left[size..], right)
}
