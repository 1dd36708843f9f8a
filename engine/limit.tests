expect share_room([Request { priority: 0, count: Int.max_value() }], 7) == [7]
