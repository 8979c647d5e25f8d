// Joins straight runs of steps into chains, whose inner links need no labels.

import ./wiring { Link, Step, reads, writes }

// Only a step's sole output is joined to another's sole input. FFmpeg allows more, but it gives the
// labeled links the first pads, so `scale,[logo]overlay` would swap overlay's inputs.
internal fn join(take steps: List<Step>) -> List<List<Step>> {
  claim is_joining(result, old steps)

  // A comma hides both ends of a link, or neither.
  claim every link: Link { hides_both_ends(result, old steps, link) }

  var chains = List<List<Step>>(), chain_ending_in = Map<Link, Size>()
  for done, step in take steps {
    invariant every other: Step {
      chains.sum(chain => chain.count_of(other)) == (old steps)[..done].count_of(other)
    }

    invariant every link: Link { hides_both_ends(chains, (old steps)[..done], link) }
    invariant every chain in chains { is_straight(chain) }
    invariant every link: Link {
      if chain_ending_in.get(link) is some(end) {
        end < chains.size and chains[end][chains[end].size - 1].outputs == [link]
      }
    }

    continued = if step.inputs is [input] { chain_ending_in.swap_remove(input) } else { none }
    at = continued else chains.size
    if continued is none { chains.push([]) }
    if step.outputs is [output] { chain_ending_in[output] = at }
    chains[at].push(step)
  }

  chains
}

// No step is lost or repeated, and a comma only stands for a link that's really there.
internal spec fn is_joining(chains: [List<Step>], steps: [Step]) -> Bool {
  (every step: Step {
    chains.sum(chain => chain.count_of(step)) == steps.count_of(step)
  }) and every chain in chains { is_straight(chain) }
}

// The links that lead into a chain and out of it, which are the ones that need labels.
internal spec fn links_in(chain: [Step]) -> [Link] {
  if chain.size == 0 { [] } else { chain[0].inputs }
}

internal spec fn links_out(chain: [Step]) -> [Link] {
  if chain.size == 0 { [] } else { chain[chain.size - 1].outputs }
}

internal spec fn hides_both_ends(chains: [List<Step>], steps: [Step], link: Link) -> Bool {
  hidden_writes = writes(steps, link) - chains.sum(chain => links_out(chain).count_of(link))
  hidden_reads = reads(steps, link) - chains.sum(chain => links_in(chain).count_of(link))
  hidden_writes == hidden_reads >= 0
}

spec fn is_straight(chain: [Step]) -> Bool {
  chain.size > 0 and every at in 1..chain.size {
    chain[at].inputs.size == 1 and chain[at].inputs == chain[at - 1].outputs
  }
}
