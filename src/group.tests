import ./legacy { Holding }
import ./samples { sample }

test "the older module gives the percentages, and a company's own shares have no votes" {
  rights = Group.of(sample("P; A: P 48, A 10")).rights[1]
  parents = Holding { holder: 0, part: 48 }
  expect rights.profit
    == Percentages { whole: 100, holdings: [parents, Holding { holder: 1, part: 10 }] }
  expect rights.votes == Percentages { whole: 90, holdings: [parents] }
}
