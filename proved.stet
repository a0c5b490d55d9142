// Laws about the package, which are only here to be proved.

import ./gapsort { Sorter }

// `each_sorted` can't claim this itself, since its caller's closure may allocate.
pub fn reading_never_allocates(edit sorter: Sorter) {
  claim never allocates

  sorter.each_sorted(_ => {})
}
