import ./ledger { tally }
import ./samples { one_of_each }

test "the feed at each stage matches the one worked out by hand" {
  ledger = tally(one_of_each(), 80)
  feeds = Stage.all.map(stage => stage.feed(ledger))
  expect feeds.map(feed => feed.tonnes) == [1160, 1100, 1320, 1320, 1220, 1520, 1530, 1510, 1510]
  expect feeds.filter_map(feed => feed.grade()) == [203, 209, 183, 183, 173, 143, 143, 144, 144]
}
