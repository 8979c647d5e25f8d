// Joins straight runs of steps into chains, whose inner links need no labels.

import ./wiring { Link, Step }

// Only a step's sole output is joined to another's sole input. FFmpeg allows more, but it gives the
// labeled links the first pads, so `scale,[logo]overlay` would swap overlay's inputs.
internal fn join(take steps: List<Step>) -> List<List<Step>> {
  // No step is lost or repeated, and a comma only stands for a link that's really there.
  claim every step: Step {
    result.sum(chain => chain.count_of(step)) == (old steps).count_of(step)
  }

  claim every chain in result { is_straight(chain) }

  var chains = List<List<Step>>(), chain_ending_in = Map<Link, Size>()
  for done, step in take steps {
    invariant every other: Step {
      chains.sum(chain => chain.count_of(other)) == (old steps)[..done].count_of(other)
    }

    invariant every chain in chains { is_straight(chain) }
    invariant every link: Link {
      if chain_ending_in.get(link) is some(end) {
        end < chains.size and chains[end][chains[end].size - 1].outputs == [link]
      }
    }

    continued = if step.inputs is [input] { chain_ending_in.swap_remove(input) } else { none }
    at = continued else chains.size
    if continued is none { chains.push([]) }
    if step.outputs is [output] { chain_ending_in[output] = at }
    chains[at].push(step)
  }

  chains
}

spec fn is_straight(chain: [Step]) -> Bool {
  chain.size > 0 and every at in 1..chain.size {
    chain[at].inputs.size == 1 and chain[at].inputs == chain[at - 1].outputs
  }
}
