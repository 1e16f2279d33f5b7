// Weighs proposals by what they save and the reading that they lose.

pub data Score { savings: Int, reads_lost: Int }

pub type Standing =
  | gentlest  // It meets the target, and none that does loses less reading.
  | outdone   // Another is better on one count, and no worse on the other.
  | contender

// With no target, `target` is 0 and nothing is called the gentlest.
pub fn standing(score: Score, rivals: [Score], target: Int) -> Standing {
  claim (result is :outdone) == any rival in rivals {
    rival != score and rival.savings >= score.savings and rival.reads_lost <= score.reads_lost
  }

  claim (result is :gentlest)
    == (result is not :outdone and 0 < target <= score.savings and every rival in rivals {
      rival.savings < target or rival.reads_lost >= score.reads_lost
    })

  if rivals.any(rival => outdoes(rival, score)) { return :outdone }
  if target <= 0 or score.savings < target { return :contender }
  has_gentler = rivals.any(rival => rival.savings >= target and rival.reads_lost < score.reads_lost)
  if has_gentler { :contender } else { :gentlest }
}

fn outdoes(rival: Score, score: Score) -> Bool {
  (rival.savings > score.savings and rival.reads_lost <= score.reads_lost)
    or (rival.savings == score.savings and rival.reads_lost < score.reads_lost)
}

test "a tie outdoes nobody, and saving exactly the target meets it" {
  scores = [
    Score { savings: 100, reads_lost: 5 },
    Score { savings: 100, reads_lost: 5 },
    Score { savings: 99, reads_lost: 0 },
    Score { savings: 90, reads_lost: 5 },
    Score { savings: 200, reads_lost: 6 },
  ]

  expect scores.map(score => standing(score, scores, 100))
    == [Standing.gentlest, :gentlest, :contender, :outdone, :contender]
  expect standing(scores[0], scores, 0) is :contender
}
