# Tubing connectors: check every piece until 100 pass in a row, then one in ten.
overlook 5%
limit    1%
rates    0.2% 0.5% 1% 2% 4%
weights  60   25   10 4  1
cover    0%..5%
pieces   24000

level screening  check all   passes 100
level spot       check 1/10

vary passes 10..500    at screening
vary check  1/2..1/20  at spot
