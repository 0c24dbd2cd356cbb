expect one_more(0) == 1
expect one_more(Size.largest() - 1) == 1 << 56
