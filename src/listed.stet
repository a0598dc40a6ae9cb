// Gives the scorer's answers as lists, for the tests and the benchmarks to compare.
import ./lookahead { Lookahead }
import ./plain
import ./rows { lanes }
import ./scores { Hop, Floats, Scorer, overrun, tile_lags, zeros }
import ./sums

// Returns a row of scores for each lag, from 0 up.
pub simd fn all_scores(edit scorer: Scorer, edit ahead: Lookahead) -> List<Floats> {
  proved require scorer.is_ready()
  claim result.size == scorer.longest_lag + 1
  claim every lag, row in result { (old scorer).batch.has_scores(row, lag) }

  var found = List<Floats>(), squares = zeros, tile_scores = [zeros; tile_lags]
  for tile in 0..scorer.tile_count() {
    invariant found.size == max(scorer.first_lag(tile), 0)

    scorer.score_tile(tile, edit squares, edit tile_scores, edit ahead)
    found.extend(tile_scores[max(-scorer.first_lag(tile), 0)..])
  }

  found
}

// Returns one span's score for each lag from 0 to `span.size - window`.
pub fn differences(span: [i16], window: Size) -> List<Int> {
  require window <= span.size < 1 << 20
  claim same as plain.differences

  var scorer = Scorer.new(window, span.size - window, 0), ahead = Lookahead { samples: [] }
  scorer.load(
    span.list() + List.filled(overrun, 0),
    [Hop { start: 0, head: window, size: window }; lanes],
  )

  found = all_scores(edit scorer, edit ahead)
  prove every lag, row in found { row[0].to_int() == sums.score_of(span, window, lag) } by {
    sums.converts_back(row[0], sums.score_of(span, window, lag))
  }

  found.map(row => row[0].to_int() else panic("a score is finite"))
}
