test "a day is 24 hours" (count: i16) { expect days(count).seconds() == Int(count) * 86_400 }
