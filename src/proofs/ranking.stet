part of ranking

proof fn order_is_ignored(a: [Standing], b: [Standing], scores: Scores) {
  require is_permutation(a, b)
  claim every standing in a {
    standing.is_beaten(a, scores) == standing.is_beaten(b, scores)
  }

  claim if every standing in b { standing.is_beaten(b, scores) } {
    every standing in a { standing.is_beaten(a, scores) }
  }
}
