// Why a reply is a leftover. The page lists them in this order.
pub type Reason =
  // Its found template went, after losing replies to the lead's own (mine/takings.stet).
  | most_taken
  | too_few_left
  // The search put it in no template (search/discovery.stet).
  | one_off_edit
  | rare_paragraph
  | reordered
  | too_few
  | too_loose
  | unlike
  // Its template broke a rule (sorter.stet), which would be a bug in the search or the matcher.
  | refused
