// Why a run has the same cut chosen for it, whatever the block size.

part of chaincheck

// A search is like itself, so only one cut can be the first that's accepted.
internal proof fn only_one_choice(parameters: [Parameter], targets: Targets, discard: Size) {
  claim if diagnose(parameters, targets, discard) returns report {
    search = search_for(parameters, report.parameters, targets, discard)
    every x: Size? {
      every y: Size? {
        if search.is_first_accepted(x) and search.is_first_accepted(y) { x == y }
      }
    }
  }

  if diagnose(parameters, targets, discard) returns report {
    search = search_for(parameters, report.parameters, targets, discard)
    same_choice(search, search)
  }
}
