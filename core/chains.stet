// Joins straight runs of steps into chains, whose inner links need no labels.

import ./wiring { Link, Step }

// Only a step's sole output is joined to another's sole input. FFmpeg allows more, but it gives the
// labeled links the first pads, so `scale,[logo]overlay` would swap overlay's inputs.
internal fn join(take steps: List<Step>) -> List<List<Step>> {
  var chains = List<List<Step>>(), chain_ending_in = Map<Link, Size>()
  for step in take steps {
    continued = if step.inputs is [input] { chain_ending_in.swap_remove(input) } else { none }
    at = continued else chains.size
    if continued is none { chains.push([]) }
    if step.outputs is [output] { chain_ending_in[output] = at }
    chains[at].push(step)
  }

  chains
}
