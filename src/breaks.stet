// Decides which of a stretch's break marks and line breaks end a sentence. That takes three steps,
// which each have a file in breaks/: survey the text, find the candidates, and hold some back.

import ./bracket_pairs { BracketPair, is_single_quote }
import ./brackets { Bracketed, Passage }
import ./footnotes { Prose }
import ./pattern { Pattern, Search, is_word_at }
import ./reading { Reading }
import ./rules { BreakMark, Compiled, CompiledAbbreviation, CompiledException, CompiledItem, Role }
import ./source { placeholder }

part breaks/survey, breaks/candidates, breaks/holds
part breaks/candidate_claims, breaks/decision_claims

// The sentence that began at `sentence_start` ends at the candidate, unless there's a hold.
pub data Decision { candidate: Candidate, sentence_start: Size, hold: Hold? }

// Returns a decision for each sentence end that has more text after it, in order. A line break
// after a mark only has its own if the mark is held, and it isn't held for the same reason.
pub fn Survey.decide(self, compiled: Compiled) -> List<Decision> {
  proved require @is_by(compiled)

  // There's a break if and only if no rule holds it back. So an exception always wins.
  claim @are_right(result, compiled)
  claim every each in result { not @prose.is_footnote_mark(each.candidate.end) }

  var decisions = List<Decision>(), sentence_start = @reading.skip_space(0)
  candidates = @candidates(compiled)
  for done, candidate in candidates {
    invariant every each in decisions {
      candidates[..done].has(each.candidate) and @is_right(each, compiled)
    }

    invariant every earlier in candidates[..done] {
      any each in decisions { @settles(each, earlier, compiled) }
    }

    invariant are_in_order(decisions)
    invariant follow_on(decisions, @reading) and sentence_start == next_start(decisions, @reading)

    // Only the last decision can be at the same place as a candidate that's still to come.
    invariant every j in done..candidates.size {
      every i, each in decisions {
        each.candidate.next <= candidates[j].last
          or (j == done
            and i == decisions.size - 1
            and is_line_break_after(candidates[j], each.candidate))
      }
    }

    if candidate.last < sentence_start { continue }  // The mark before this line break ended it.

    // A mark and its line break are explained once, if they're held for the same reason.
    hold = @hold(candidate, sentence_start, compiled)
    if decisions.last() is some(last)
        and last.candidate.end == candidate.end
        and last.hold == hold {
      continue
    }

    decisions.push(Decision { candidate, sentence_start, hold })
    if hold is none { sentence_start = candidate.next }
  }

  proof line_breaks_are_decided(self, candidates, decisions, compiled)
  decisions
}
