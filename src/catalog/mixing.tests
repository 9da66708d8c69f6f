import ../catalog { mixing_creams }
import ../drafts { group, offer }
import ../shorthand { second_item }

test "a group can mix if it has two different products, and one offer mixes them all" {
  var draft = mixing_creams()
  expect draft.read().groups[0].range?.terms == second_item(50)

  draft.groups = [each(group("G", ["B", "B"]), group("G", ["B", "A", "C"]))]
  expect draft.read().groups[0].range is none
}

test "a group can't mix under an offer that lacks a product, doesn't mix or hasn't begun" {
  var draft = mixing_creams()
  draft.offers[0] = each(
    offer(["B"], second_item(50), mix: true),
    offer(["A", "B"], second_item(50), mix: false),
    offer(["A", "B"], second_item(50), "2027-01-08", mix: true),
  )

  expect draft.read().groups[0].range is none
}
