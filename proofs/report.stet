// Says exactly what `diagnose` returns. Every rule in proved.stet compares two calls, and rests on
// this.

part of chaincheck

// Each diagnosis is its parameter's own, and any advice but to stop is the search's. The rule that
// the chains agree after a discard only needs the first part. Those about order, blocks and ready
// parameters need both.
spec fn Report.is_exactly_for(
  self,
  parameters: [Parameter],
  targets: Targets,
  discard: Size,
  block_size: BlockSize,
) -> Bool {
  is_one_run(parameters)
    and @parameters.size == parameters.size
    and (every i, parameter in parameters {
      parameter.has_diagnosis(targets, discard, @parameters[i])
    })
    and (@advice is :stop
      or not can_try_cuts(parameters, targets)
      or search_for(parameters, @parameters, targets, discard).leads_to(@advice, block_size))
}

// This is its whole diagnosis, to the last bit.
spec fn Parameter.has_diagnosis(
  self,
  targets: Targets,
  discard: Size,
  diagnosis: Diagnosis,
) -> Bool {
  opaque

  are_chains(@chains)
    and @diagnose(targets, discard) returns _
    and identical(@diagnose(targets, discard), diagnosis)
}
