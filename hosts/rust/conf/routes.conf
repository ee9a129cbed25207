# The longest prefix that matches a path wins.
[route shop]
prefix = /
pool = web
tier = free

[route checkout]
prefix = /checkout
pool = payments
tier = gold
