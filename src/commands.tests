expect parse("look") == :look
expect parse(each("wait", "", " ")) == :wait
expect parse(" ? ") == :help
expect parse("Ask Ada.") == :interview(:ada)
expect parse("ask (Bram+2)") == :interview(:bram)
expect parse("nudge a b") == :merge([:ada, :bram])
expect parse("nudge Ada,Zed and Cleo into Bram!") == :merge([:ada, :zed, :cleo, :bram])
expect parse("nudge ada {each("down", "to the sill", "down to the sill")}") == :send_down(:ada)

expect parse("dance") fails :verb
expect parse([0xff, 0xfe]) fails :verb
expect parse("ask") fails :ask
expect parse("ask adam") fails :ask
expect parse("nudge ada") fails :nudge
expect parse("nudge ada bram nobody") fails :nudge
