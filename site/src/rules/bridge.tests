import ./ledger { tally }
import ./prices { usual_prices }
import ./samples { one_of_each }

test "the feed at each stage matches the one worked out by hand" {
  ledger = tally(one_of_each(), 80)
  feeds = Stage.all.map(stage => stage.feed(ledger))
  expect feeds.map(feed => feed.tonnes) == [1160, 1100, 1320, 1320, 1220, 1520, 1530, 1510, 1510]
  expect feeds.filter_map(feed => feed.grade()) == [203, 209, 183, 183, 173, 143, 143, 144, 144]
}

test "what the feed earns at each stage matches the sums worked out by hand" {
  stakes = Stakes(one_of_each(), 75, usual_prices)
  expect Stage.all.map(stage => stage.earnings(stakes))
    == [133_920, 132_750, 128_160, 128_160, 107_910, 93_060, 93_105, 93_195, 93_195]
}
