// Proves that the matches which are no heavier are just the moves that should stay accepted.
part of acceptance

proof fn pairs_are_as_accepted(pairs: [Pair], accepted: Accepted, earlier: Run, run: Run) {
  require every pair: Pair {
    pairs.has(pair)
      == (is_match(pair, accepted, earlier, run)
        and not takes_more(run, pair.move, earlier, pair.was))
  }

  claim every move: Size {
    (any pair in pairs { pair.move == move })
      == (move < run.findings.size
        and is_allowed(run.findings[move])
        and is_as_accepted(run, move, earlier, accepted))
  }

  prove every pair in pairs {
    is_match(pair, accepted, earlier, run) and not takes_more(run, pair.move, earlier, pair.was)
  }

  prove every pair in pairs { is_as_accepted(run, pair.move, earlier, accepted) }
  prove every was in accepted {
    every move in 0..run.findings.size {
      if is_allowed(run.findings[move])
          and is_same_cut(run, move, earlier, was)
          and not takes_more(run, move, earlier, was) {
        pairs.has(Pair { was, move })
      }
    }
  }
}
