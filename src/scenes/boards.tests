// The boards that scenes begin with. Each is made from an empty one.
import ./harness { send }

// Ann's spring is for everyone, and loses 17 customers to Bo's vip.
pub fn create_rivals() {
  expect send("ann", "create spring everyone") == "ok 1"
  expect send("bo", "create vip tier=gold priority=60 days=thu") == "ok 2"
}

// Bo's vip has 250 recipients on Tuesday, and Ann's news wants that day too.
pub fn create_tuesday_rivals() {
  expect send("bo", "create vip days=tue priority=90 tier=silver,gold") == "ok 1"
  expect send("ann", "create news everyone days=tue") == "ok 2"
}

// Ann's sale wants Tuesday and Thursday, and Bo has a campaign on each.
pub fn create_sale_and_rivals() {
  expect send("bo", "create vip days=tue priority=90 tier=silver,gold") == "ok 1"
  expect send("bo", "create north days=thu priority=70 region=north") == "ok 2"
  expect send("ann", "create sale everyone days=tue,thu backup=sat") == "ok 3"
}

// Ann's news is for everyone, and is finalized at revision 2.
pub fn finalize_news(days: Str) {
  expect send("ann", "create news everyone days={days}") == "ok 1"
  expect send("ann", "finalize news 1") == "ok 2"
}
