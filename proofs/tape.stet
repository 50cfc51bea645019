// Lemmas for the claims in tape.stet.

part of tape

// The other proofs only need these facts about pages, so they can leave the shifts alone.
proof fn pages_cut_the_tape(a: Int, b: Int, shift: PageShift) {
  about page_of(a, shift), page_of(b, shift)
  spec is_same_page = page_of(a, shift) == page_of(b, shift)
  spec place = place_in_page(a, shift) + b - a
  claim 0 <= place_in_page(a, shift) < 1 << shift
  claim if a <= b { page_of(a, shift) <= page_of(b, shift) }
  claim is_same_page == (0 <= place < 1 << shift)
  claim if is_same_page { place_in_page(b, shift) == place }
  claim if is_same_page and a <= Int.max_value() { b <= Int.max_value() }
}
