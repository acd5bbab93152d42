// The versions of the archive's format. Any change to what a model learns needs a new one.
import ./flaws { MaxFlaws }

// `has_buckets` says that the odds of layouts are kept in buckets, and `allows_flaws` that fields
// have models for their flaws. `overpunched` only adds ASCII's signs such as { and J, which earlier
// versions never put in a number, so they can be read by the same models.
//
// No checksum covers `number`. So any two differ in at least two bits, and there's no 3, 5 or 6.
pub table Version | number: u8 | has_buckets: Bool | allows_flaws: Bool {
  original        | 1          | false             | false
  bucketed        | 2          | true              | false
  overpunched     | 4          | true              | false
  with_flaws      | 7          | true              | true
}

// The archive doesn't record `max_flaws` itself, since an expander has no use for it.
pub fn Version.written_for(max_flaws: MaxFlaws) -> Version {
  if max_flaws == 0 { :overpunched } else { :with_flaws }
}
