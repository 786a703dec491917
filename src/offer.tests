test "the first reason to refuse r is the one that's given" {
  (is_cut, is_seen, count, start, refusal) = each<(Bool, Bool, Size, Int?, Refusal?)>(
    (true, false, 1, none, :cut),
    (false, false, 1, none, :unseen),
    (false, true, 1, none, :too_few),
    (false, true, 2, none, :no_slot),
    (false, true, 2, 0, none),
  )
  offered = Offer {
    slot: start.map(at => Slot { start: at, length: 60 }),
    names: List.filled_by(count, nth => "Person {nth}"),
    weeks: 1,
    is_suggested_call: false,
  }

  expect offered.refusal(is_cut, is_seen) == refusal
}
