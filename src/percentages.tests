import json
import ./legacy { Legacy }
import ./samples { sample }

type Slip = whole | part | holder | unlisted | left_out | repeated | own_shares

test "a slip in Python's percentages is noticed" {
  register = sample("P; A: P 48, B 20, A 10; B")
  var rights = Legacy.direct_rights(json.encode(register))
  expect are_right(rights, register) and not are_right(rights[..2], register)
  edit given = if each(true, false) { rights[1].profit } else { rights[1].votes }
  match each(Slip.all) {
    :whole => given.whole += 1
    :part => given.holdings[0].part -= 1
    :holder => given.holdings[0].holder = 2
    :unlisted => given.holdings.push(Holding { holder: 3, part: 1 })
    :left_out => _ = given.holdings.remove(1)
    :repeated => given.holdings.push(Holding { holder: 2, part: 20 })
    :own_shares => (rights[1].profit, rights[1].votes) = (rights[1].votes, rights[1].profit)
  }

  expect not are_right(rights, register)
}
