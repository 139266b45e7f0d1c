fn parsed(text: Str) -> Choices { parse(text.words().list()) }

test "settings and conditions come in any order" {
  choices = parsed("age=30.. days=fri,tue,fri holdout=5 tier=gold priority=0")
  expect choices.days is some([:tue, :fri])
  expect choices.priority == 0 and choices.holdout == 5
  expect choices.audience?.conditions() == "age=30.. tier=gold"
}

expect parsed("priority=7") == Choices { priority: 7 }
expect parsed("priority=1 priority=2") fails :repeated
expect parsed("priority=-1") fails :bad_priority
expect parsed("days=") fails :bad_days
expect parsed("days=mon,someday") fails :bad_days
expect parsed("backup=fri,wed").backup is some([:fri, :wed])
expect parsed("backup=none").backup is some([])
expect parsed("backup=none,fri") fails :bad_days
expect parsed("backup=fri backup=wed") fails :repeated
expect parsed("holdout=0") fails :bad_holdout
expect parsed("holdout=100") fails :bad_holdout
expect parsed("days") fails :bad_condition
