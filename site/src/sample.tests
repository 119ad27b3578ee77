import ./search/discovery { sketch }
import ./search/settings { Settings }
import ./sorter { Sorter }
import ./testing/sorted_piles { sorted, sorted_again }

test "the sample's six stock replies are recovered, without the replies that were edited" {
  findings = sorted(pile().replies())
  templates = findings.sorting.templates

  // Seven of the stock replies' 62, 48, 40, 34, 28 and 18 copies were edited.
  expect templates.map(it => it.replies.size) == [60, 47, 38, 32, 28, 18]
  expect sketch(templates[3]) == [
    "<0> <1>,",
    "We've finished reviewing your appeal. The <2>-day suspension for <3> was applied correctly, so it will stay in place until <4>.",
    "[Because this isn't the first penalty on the account, another violation may lead to a permanent ban.]",
    "I know this isn't the answer you were hoping for. You can read our code of conduct in the help center.",
    "<5>,\n<6>\nEmberfall Support",
  ]
  expect templates.map(it => it.fields.values.size) == [8, 9, 7, 7, 8, 7]

  left_over = findings.sorting.leftovers.map(at => findings.sorting.replies[at])
  expect left_over.size == 17
  expect left_over.all(reply => odd_replies.has(reply) or is_edited(reply))
}

test "no setting makes the search propose a template that breaks a rule" {
  set_time_limit(120s)
  var sorter = Sorter.of(replies())
  for settings in [
    Settings { reply_likeness: 0, optional_share: 0, paragraph_likeness: 0, least_replies: 2 },
    Settings { reply_likeness: 10, optional_share: 5, edit_allowance: 0 },
    Settings { reply_likeness: 100, optional_share: 100, paragraph_likeness: 100 },
  ] {
    expect not sorted_again(edit sorter, settings: settings).reasons.values().has(:refused)
  }
}
