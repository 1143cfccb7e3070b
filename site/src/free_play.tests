// The outline that another whale would have.
fn latest_attempt(free: FreePlay) -> Whale? { free.after(:adjust(:size, 150)).outline() }

fn held_at_fifty_years() -> FreePlay {
  FreePlay().after(:run_to(full_time)).after(:adjust(:oxygen, 15))
}

test "a held slider's whale is no attempt until it's let go, but the coach's is at once" {
  held = held_at_fifty_years()
  expect latest_attempt(held) == Whale {}
  expect latest_attempt(held.after(:let_go(:oil))) == Whale {}
  expect latest_attempt(held.after(:let_go(:oxygen))) == Whale { oxygen: 15 }
  expect latest_attempt(held.after(:rig(Whale { tonnes: 80 }))) == Whale { tonnes: 80 }
}

test "a slider that's held as a round starts doesn't keep a later whale from being settled on" {
  back = held_at_fifty_years().set_aside()
  expect latest_attempt(back) == Whale {}
  settled = back.after(:adjust(:oil, 70)).after(:let_go(:oil))
  expect latest_attempt(settled) == Whale { oiliness: 70, oxygen: 15 }
}
